import ./name_checks { Mention }
import ./samples {
  amend_and_new_parts, amend_only, failed, imaged, new_parts_only, no_permissions, part_named,
  parts_of, passed, repaired,
}

fn batch() -> Batch {
  Batch {
    tests: [passed(1, "aaaa"), failed(5, "aaaa")],
    repairs: [repaired(6, :lamp, "a")],
    sessions: [imaged(2, 3, "aaaa")],
  }
}

fn voided(check: Test) -> Test { Test { ..check, outcome: :void } }

test "handing in the same records again changes nothing" {
  var saved = Records {}
  expect add_batch(edit saved, batch(), no_permissions).tests
    == Tally { new: 2, amended: Map(), already_saved: 0 }
  before = copy saved
  expect add_batch(edit saved, batch(), each(no_permissions, amend_only)).tests
    == Tally { new: 0, amended: Map(), already_saved: 2 }
  expect saved == before
}

test "a saved record is only corrected on request, and the others stay" {
  var saved = Records {}
  _ = add_batch(edit saved, batch(), no_permissions)
  correction = Batch { tests: [voided(failed(5, "aaaa"))] }
  expect add_batch(edit saved, correction, no_permissions) fails :differs_from_saved(
    "test",
    "fail-aaaa-5",
  )
  expect add_batch(edit saved, correction, amend_only).tests == Tally {
    new: 0,
    amended: Map.of([failed(5, "aaaa")], check => (check.id, check)),
    already_saved: 0,
  }

  expect saved.tests.values() == [passed(1, "aaaa"), voided(failed(5, "aaaa"))]
}

test "one run can repeat a record, but can't give two versions of it" {
  var saved = Records {}
  check = passed(1, "aaaa")
  expect add_batch(edit saved, Batch { tests: [check, check] }, no_permissions).tests
    == Tally { new: 1, amended: Map(), already_saved: 0 }
  expect add_batch(
    edit saved,
    Batch { tests: [check, voided(check)] },
    each(no_permissions, amend_only),
  ) fails :given_twice("test", "pass-aaaa-1")
}

test "a void test or a session lets a repair in, until a run corrects it" {
  (check, session) = (voided(passed(1, "aaaa")), imaged(2, 3, "aaaa"))
  (naming, correction) = each(
    (Batch { tests: [check] }, Batch { tests: [Test { ..check, parts: parts_of("baaa") }] }),
    (
      Batch { sessions: [session] },
      Batch { sessions: [Session { ..session, parts: parts_of("baaa") }] },
    ),
  )
  var saved = Records {}
  _ = add_batch(edit saved, naming, no_permissions)
  expect add_batch(
    edit saved,
    Batch { repairs: [repaired(6, :lamp, "a")] },
    no_permissions,
  ).repairs.new == 1

  repairs = [repaired(6, :lamp, "a"), repaired(7, :lamp, "b"), repaired(8, :lamp, "a")]
  part = part_named(:lamp, "a")
  expect add_batch(edit saved, Batch { ..correction, repairs }, amend_only) fails :stray_repair(
    "lamp-a-8",
    part,
  )
}

test "a void repair that would be stray only comes into force on request" {
  var saved = Records {}
  repair = repaired(6, :lamp, "a")
  _ = add_batch(edit saved, Batch { repairs: [Repair { ..repair, is_void: true }] }, no_permissions)
  revival = Batch { repairs: [repair] }
  if each(false, true) {
    expect add_batch(edit saved, revival, amend_and_new_parts).repairs.amended.size == 1
  } else {
    expect add_batch(edit saved, revival, amend_only) fails :stray_repair("lamp-a-6", _)
  }
}

// Returns records in which only one test names the lamp that was repaired.
fn with_repaired_lamp() -> Records {
  var saved = Records {}
  given = Batch { tests: [passed(1, "aaaa")], repairs: [repaired(6, :lamp, "a")] }
  _ = add_batch(edit saved, given, no_permissions)
  saved
}

fn with_other_lamp() -> Test { Test { ..passed(1, "aaaa"), parts: parts_of("baaa") } }

test "a correction only strands a repair on request, and later ones needn't ask again" {
  var saved = with_repaired_lamp()
  repairs = [repaired(6, :lamp, "a")][..each(0, 1)]
  correction = Batch { tests: [with_other_lamp()], repairs }
  expect add_batch(edit saved, correction, amend_only) fails :stray_repair("lamp-a-6", _)

  saved = with_repaired_lamp()
  expect add_batch(edit saved, correction, amend_and_new_parts).tests.amended.size == 1
  later = Batch { tests: [voided(with_other_lamp())], repairs }
  expect add_batch(edit saved, later, amend_only).tests.amended.size == 1
}

test "a repair isn't stranded if it's mended or voided too, or its part is still named" {
  var saved = with_repaired_lamp()
  _ = add_batch(edit saved, Batch { tests: [passed(0, "baaa")] }, new_parts_only)
  (check, repair) = (with_other_lamp(), repaired(6, :lamp, "a"))
  correction = each(
    Batch { tests: [check], repairs: [Repair { ..repair, parts: [part_named(:lamp, "b")] }] },
    Batch { tests: [check], repairs: [Repair { ..repair, is_void: true }] },
    Batch { tests: [check], sessions: [imaged(2, 3, "aaaa")] },
    Batch { tests: [voided(passed(1, "aaaa"))] },
  )
  expect add_batch(edit saved, correction, amend_only).tests.amended.size == 1
}

test "a void record makes no part seen, though a history that has one isn't empty" {
  (check, repair) = (passed(1, "aaaa"), repaired(6, :lamp, "a"))
  var saved = Records {}
  mistake =
    each(Batch { tests: [voided(check)] }, Batch { repairs: [Repair { ..repair, is_void: true }] })
  _ = add_batch(edit saved, mistake, no_permissions)
  mentions = check.parts.map(part => Mention { part, noun: "test", id: check.id })
  expect add_batch(edit saved, Batch { tests: [check] }, amend_only) fails :unseen_parts(mentions)
}

test "a saved repair makes a part seen, and one in the same run doesn't" {
  var saved = with_repaired_lamp()
  (tests, repairs) = ([passed(8, "baaa")], [repaired(7, :lamp, "b")])
  if each(false, true) {
    _ = add_batch(edit saved, Batch { repairs }, new_parts_only)
    expect add_batch(edit saved, Batch { tests }, no_permissions).tests.new == 1
  } else {
    expect add_batch(edit saved, Batch { tests, repairs }, no_permissions) fails :unseen_parts(_)
  }
}
