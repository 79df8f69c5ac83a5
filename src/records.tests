import ./samples { hour, part_named }

test "respelled parts are merged, and put in a sheet's order" {
  parts = ["40x  oil", "40x oil", "\u{feff}20x"].map(name => part_named(:lens, name))
  var records = Records {}
  records.repairs["R1"] = Repair { id: "R1", at: hour(1), parts, is_void: each(false, true) }
  records.respell()
  expect records.repairs["R1"].parts == [part_named(:lens, "20x"), part_named(:lens, "40x oil")]
}
