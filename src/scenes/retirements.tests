// Parts and slides that are thrown out.
import server/scenarios { run_command, write_file }
import /src/main { with_tool }
import ./facility {
  clearing_run, differs, message, output_of, refusal, retirement_columns, session_between,
  slide_test_columns, stray_repair, test_columns, two_passes,
}

test "a retirement is counted, checked and amended like any repair" with scenarios {
  with_tool(() => {
    _ = output_of(clearing_run)
    write_file("repairs.csv", retirement_columns + "R1,north,2027-01-07 09:00,,40×,,,,yes")
    expect run_command("add --repairs repairs.csv") == stray_repair("R1", "lens 40× on north")

    row = "R1,north,2027-01-07 09:00,,40x,,,"
    write_file("repairs.csv", "{retirement_columns}{row},yes")
    expect output_of("add --repairs repairs.csv")
      == "Tests: 0 new\nRepairs: 1 new\nSessions: 0 new\n"
    expect output_of("add --repairs repairs.csv").contains("Repairs: 0 new, 1 already saved\n")

    write_file("repairs.csv", "{retirement_columns}{row},no")
    expect run_command("add --repairs repairs.csv") == differs("repair R1")
    expect output_of("add --repairs repairs.csv --amend").contains("Repairs: 0 new, 1 amended\n")
  })
}

const three_lenses = """
  id,microscope,time,lamp,lens,filter,detector,slide,result
  T1,north,2027-01-04 08:00,led,63x,gfp,camera,pollen,pass
  T2,north,2027-01-04 08:10,led,40x,gfp,camera,beads,pass
  T3,north,2027-01-04 08:20,led,20x,gfp,camera,grid,pass
  T4,north,2027-01-05 08:00,led,63x,gfp,camera,pollen,pass
  T5,north,2027-01-06 08:00,led,40x,gfp,camera,beads,fail
  """

test "lenses and slides are retired one by one, and a slide is bought again" with scenarios {
  with_tool(() => {
    write_file("tests.csv", three_lenses)
    write_file("sessions.csv", session_between.replace("01-05", "01-04").replace("40x", "63x"))
    expect output_of("add --tests tests.csv --sessions sessions.csv") == """
      Tests: 5 new
      Repairs: 0 new
      Sessions: 1 new

      Microscopes with parts not seen before (1):
        north: lamp led, lens 20x, lens 40x, lens 63x, filter gfp, detector camera

      Slides not seen before (3):
        beads
        grid
        pollen

      Failed tests, new or changed (1):
        T5 on north at 2027-01-06 08:00: 5 suspects
          lamp led: last known good at 2027-01-05 08:00; not repaired
          lens 40x: last known good at 2027-01-04 08:10; not repaired
          filter gfp: last known good at 2027-01-05 08:00; not repaired
          detector camera: last known good at 2027-01-05 08:00; not repaired
          slide beads: last known good at 2027-01-04 08:10; not repaired

      Sessions newly cleared (1):
        S1 by Ana on north, 2027-01-04 09:00 to 2027-01-04 11:00

      Next tests (1):
        north: lamp led, lens 63x, filter gfp, detector camera, slide pollen
          a pass would rule out lamp led, filter gfp, detector camera for T5
          that would leave lens 40x, slide beads

      Wrote 1 message to microscope-history/outbox.

      """

    write_file("repairs.csv", retirement_columns + "R1,north,2027-01-06 09:00,,63x,,,pollen,gone")
    expect run_command("add --repairs repairs.csv")
      == refusal(1, "repairs.csv:2: retire has to be yes, no or blank")

    write_file("repairs.csv", retirement_columns + "R1,north,2027-01-06 09:00,,63x,,,pollen,Yes")
    expect output_of("add --repairs repairs.csv") == """
      Tests: 0 new
      Repairs: 1 new
      Sessions: 0 new

      Next tests (1):
        north: lamp led, lens 20x, filter gfp, detector camera, slide grid
          a pass would rule out lamp led, filter gfp, detector camera for T5
          that would leave lens 40x, slide beads

      """

    expect output_of("slides")
      == "beads\tsuspect\t2027-01-04 08:10\ngrid\tgood\t2027-01-04 08:20\npollen\tretired\t2027-01-05 08:00\n"

    write_file("repairs.csv", retirement_columns + "R2,,2027-01-06 12:00,,,,,beads;grid,yes")
    expect output_of("add --repairs repairs.csv") == """
      Tests: 0 new
      Repairs: 1 new
      Sessions: 0 new

      Failed tests, new or changed (1):
        T5 on north at 2027-01-06 08:00: 5 suspects
          lamp led: last known good at 2027-01-05 08:00; not repaired
          lens 40x: last known good at 2027-01-04 08:10; not repaired
          filter gfp: last known good at 2027-01-05 08:00; not repaired
          detector camera: last known good at 2027-01-05 08:00; not repaired
          slide beads: last known good at 2027-01-04 08:10; retired at 2027-01-06 12:00

      Next tests (1):
        north: lamp led, lens 20x, filter gfp, detector camera
          a pass would rule out lamp led, filter gfp, detector camera for T5
          that would leave lens 40x, slide beads

      """

    write_file("repairs.csv", retirement_columns + "R3,north,2027-01-06 13:00,,20x,,,,yes")
    expect output_of("add --repairs repairs.csv") == """
      Tests: 0 new
      Repairs: 1 new
      Sessions: 0 new

      Next tests (1):
        north: lamp led, lens 40x, filter gfp, detector camera
          a pass would rule out lamp led, lens 40x, filter gfp, detector camera for T5
          that would leave slide beads

      """

    retests = "T6,north,2027-01-07 08:00,led,40x,gfp,camera,beads,pass\n"
      + "T7,north,2027-01-07 08:10,led,40x,gfp,camera,grid,void\n"
    write_file("tests.csv", slide_test_columns + retests)
    expect output_of("add --tests tests.csv") == """
      Tests: 2 new
      Repairs: 0 new
      Sessions: 0 new

      Failed tests, new or changed (1):
        T5 on north at 2027-01-06 08:00: 1 suspect
          slide beads: last known good at 2027-01-04 08:10; retired at 2027-01-06 12:00

      """

    expect output_of("slides")
      == "beads\tgood\t2027-01-07 08:00\ngrid\tretired\t2027-01-04 08:20\npollen\tretired\t2027-01-05 08:00\n"
  })
}

test "a session isn't cleared by retiring a part, nor said to be waiting for its pass"
    with scenarios {
  with_tool(() => {
    write_file("tests.csv", two_passes.replace("06 08:00,led,40x", "06 08:00,led,20x"))
    _ = output_of("add --tests tests.csv --sessions between.csv")
    expect output_of("session S1").contains("lens 40x: waiting for a pass after the session\n")

    write_file("repairs.csv", retirement_columns + "R1,north,2027-01-06 09:00,,40x,,,,yes")
    expect output_of("add --repairs repairs.csv")
      == "Tests: 0 new\nRepairs: 1 new\nSessions: 0 new\n"

    // The pass of another lens with that name says nothing about the one that was thrown out.
    write_file("tests.csv", test_columns + "T3,north,2027-01-07 08:00,led,40x,gfp,camera,pass")
    for command in ["add", "add --tests tests.csv"] {
      _ = output_of(command)
      expect output_of("session S1") == """
        S1 is unverified.
          S1 by Ana on north, 2027-01-05 09:00 to 2027-01-05 11:00
            lens 40x: its repair at 2027-01-06 09:00 leaves no pass on one side of the session
            pictures: fin.tif

        """
    }

    expect message(1) is none
  })
}
