// Reference slides, as suspects and in the list that `slides` prints.
import server/scenarios { run_command, write_file }
import /src/main { with_tool }
import ./facility {
  differs, output_of, refusal, slide_repair_columns, slide_test_columns, stray_repair, test_columns,
}

const bleached_slide = """
  id,microscope,time,lamp,lens,filter,detector,slide,result
  T1,north,2027-01-04 08:00,led,40x,gfp,camera,beads,pass
  T2,north,2027-01-06 08:00,led,40x,gfp,camera,Beads,fail
  T3,north,2027-01-06 08:10,led,40x,gfp,camera,grid,pass
  """

test "a slide is suspected, ruled out on another microscope and found to have been remade"
    with scenarios {
  with_tool(() => {
    write_file("tests.csv", bleached_slide)
    expect output_of("add --tests tests.csv --sessions between.csv") == """
      Tests: 3 new
      Repairs: 0 new
      Sessions: 1 new

      Microscopes with parts not seen before (1):
        north: lamp led, lens 40x, filter gfp, detector camera

      Slides not seen before (2):
        beads
        grid

      Failed tests, new or changed (1):
        T2 on north at 2027-01-06 08:00: 1 suspect
          slide beads: last known good at 2027-01-04 08:00; not repaired

      Sessions newly cleared (1):
        S1 by Ana on north, 2027-01-05 09:00 to 2027-01-05 11:00

      Wrote 1 message to microscope-history/outbox.

      """
    expect output_of("slides") == "beads\tbad\t2027-01-04 08:00\ngrid\tgood\t2027-01-06 08:10\n"

    south_pass = "T4,south,2027-01-07 08:00,arc,20x,rfp,pmt,beads,pass\n"
    write_file("south.csv", slide_test_columns + south_pass)
    expect output_of("add --tests south.csv --new-parts") == """
      Tests: 1 new
      Repairs: 0 new
      Sessions: 0 new

      Microscopes with parts not seen before (1):
        south: lamp arc, lens 20x, filter rfp, detector pmt

      Failed tests, new or changed (1):
        T2 on north at 2027-01-06 08:00: contradictory
          lamp led, lens 40x, filter gfp, detector camera, slide beads: all passed then or later, with no repair
          look for an unrecorded repair or a fault that comes and goes

      Sessions newly in doubt (1):
        S1 by Ana on north, 2027-01-05 09:00 to 2027-01-05 11:00
          lamp led: used in contradictory test T2
          lens 40x: used in contradictory test T2
          filter gfp: used in contradictory test T2
          detector camera: used in contradictory test T2
          pictures: fin.tif

      Wrote 1 message to microscope-history/outbox.

      """

    write_file("repairs.csv", slide_repair_columns + "R1,,2027-01-06 12:00,,,,,beeds\n")
    expect run_command("add --repairs repairs.csv") == refusal(
      1,
      "repair R1 is of slide beeds, which no test names; check the spelling, or pass --new-parts",
    )

    repairs = "R1,,2027-01-06 12:00,,,,,beads\nR2,south,2027-01-03 12:00,,20x,,,\n"
    write_file("repairs.csv", slide_repair_columns + repairs)
    expect output_of("add --repairs repairs.csv") == """
      Tests: 0 new
      Repairs: 2 new
      Sessions: 0 new

      Failed tests, new or changed (1):
        T2 on north at 2027-01-06 08:00: 1 suspect
          slide beads: last known good at 2027-01-04 08:00; repaired at 2027-01-06 12:00

      Sessions newly cleared (1):
        S1 by Ana on north, 2027-01-05 09:00 to 2027-01-05 11:00

      Wrote 1 message to microscope-history/outbox.

      """

    south_failure = "T5,south,2027-01-07 09:00,arc,20x,rfp,pmt,grid,fail\n"
    write_file("south.csv", slide_test_columns + south_failure)
    expect output_of("add --tests south.csv") == """
      Tests: 1 new
      Repairs: 0 new
      Sessions: 0 new

      Failed tests, new or changed (1):
        T5 on south at 2027-01-07 09:00: 5 suspects
          lamp arc: last known good at 2027-01-07 08:00; not repaired
          lens 20x: last known good at 2027-01-07 08:00; not repaired
          filter rfp: last known good at 2027-01-07 08:00; not repaired
          detector pmt: last known good at 2027-01-07 08:00; not repaired
          slide grid: last known good at 2027-01-06 08:10; not repaired

      Next tests (1):
        south: lamp arc, lens 20x, filter rfp, detector pmt, slide beads
          a pass would rule out lamp arc, lens 20x, filter rfp, detector pmt for T5
          that would leave slide grid

      """

    corrected = (south_pass + south_failure).replace("20x", "25x").replace("fail", "pass")
    write_file("south.csv", slide_test_columns + corrected)
    expect run_command("add --tests south.csv --amend") == stray_repair("R2", "lens 20x on south")
    expect output_of("slides") == "beads\tgood\t2027-01-07 08:00\ngrid\tsuspect\t2027-01-06 08:10\n"
  })
}

test "a slide is only listed once a record that isn't void names it" with scenarios {
  with_tool(() => {
    expect run_command("slides") == refusal(1, "there's no history in microscope-history yet")
    write_file("tests.csv", slide_test_columns + "T1,north,2027-01-04 08:00,a,b,c,d,grid,void")
    expect output_of("add --tests tests.csv") == "Tests: 1 new\nRepairs: 0 new\nSessions: 0 new\n"
    expect output_of("slides") == ""

    write_file("repairs.csv", slide_repair_columns + "R1,,2027-01-06 12:00,,,,,grid")
    expect output_of("add --repairs repairs.csv")
      .ends_with("\nSlides not seen before (1):\n  grid\n")
    expect output_of("slides") == "grid\tuntested\t-\n"
  })
}

test "adding or changing a saved test's slide needs --amend" with scenarios {
  with_tool(() => {
    row = "T1,north,2027-01-04 08:00,led,40x,gfp,camera"
    write_file("tests.csv", "{test_columns}{row},pass")
    _ = output_of("add --tests tests.csv")
    write_file("tests.csv", "{slide_test_columns}{row},,pass")
    expect output_of("add --tests tests.csv").starts_with("Tests: 0 new, 1 already saved\n")
    for slide in ["beads", "grid", ""] {
      write_file("tests.csv", "{slide_test_columns}{row},{slide},pass")
      expect run_command("add --tests tests.csv") == differs("test T1")
      expect output_of("add --tests tests.csv --amend --new-parts")
        .starts_with("Tests: 0 new, 1 amended\n")
    }
  })
}
