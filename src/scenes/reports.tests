// What `add`, `status`, `session` and `pictures` print.
import server/scenarios { run_command, write_file }
import /src/main { with_tool }
import ./facility {
  first_run, output_of, refusal, retirement_columns, second_run, slide_test_columns, test_columns,
  unverified_run,
}

// In these sheets, the 40x lens is repaired between Ana's two sessions, and then fails.
const lab_tests = """
  id,microscope,time,lamp,lens,filter,detector,result
  T1,north,2027-01-04 08:00,led,40x,gfp,camera,pass
  T2,north,2027-01-04 08:10,led,20x,rfp,camera,pass
  T3,north,2027-01-06 08:00,led,40x,gfp,camera,fail
  T4,north,2027-01-06 08:10,led,20x,gfp,camera,pass
  """

const lab_repairs = """
  id,microscope,time,lamp,lens,filter,detector
  R1,north,2027-01-04 12:00,,40x,,
  """

const lab_sessions = """
  id,microscope,owner,start,end,lamp,lens,filter,detector,pictures
  S1,north,Ana,2027-01-05 09:00,2027-01-05 11:00,led,40x,gfp,camera,fin.tif
  S2,north,Ben,2027-01-05 13:00,2027-01-05 14:00,led,20x,gfp,camera,eye.tif
  S3,north,Ana,2027-01-04 09:00,2027-01-04 10:00,led,40x,rfp;dapi,camera,
  """

// Hands those sheets in to the history in the folder lab, and returns what the run prints.
fn add_to_lab(options: Str = "") -> Text {
  write_file("tests.csv", lab_tests)
  write_file("repairs.csv", lab_repairs)
  write_file("sessions.csv", lab_sessions)
  sheet_options = "--tests tests.csv --repairs repairs.csv --sessions sessions.csv"
  output_of("add --data lab {sheet_options} {options}")
}

test "a dry run prints the real run's report, and starts no history" with scenarios {
  with_tool(() => {
    report = """
      Tests: 4 new
      Repairs: 1 new
      Sessions: 3 new

      Microscopes with parts not seen before (1):
        north: lamp led, lens 20x, lens 40x, filter dapi, filter gfp, filter rfp, detector camera

      Failed tests, new or changed (1):
        T3 on north at 2027-01-06 08:00: 1 suspect
          lens 40x: not known good since its repair at 2027-01-04 12:00; not repaired

      Sessions newly in doubt (1):
        S1 by Ana on north, 2027-01-05 09:00 to 2027-01-05 11:00
          lens 40x: the only suspect in failed test T3
          pictures: fin.tif

      Sessions newly cleared (1):
        S2 by Ben on north, 2027-01-05 13:00 to 2027-01-05 14:00

      """
    expect add_to_lab("--dry-run") == "{report}\nThis was a dry run, so nothing was saved.\n"
    expect run_command("status --data lab") == refusal(1, "there's no history in lab yet")
    expect add_to_lab() == "{report}\nWrote 2 messages to lab/outbox.\n"
  })
}

test "a second run narrows the failure down, and reports only what changed" with scenarios {
  with_tool(() => {
    first = output_of(first_run)
    expect first.contains("T3 on north at 2027-01-06 08:00: 4 suspects\n")
    expect first.contains("Sessions newly in doubt (2):\n")
    expect first.contains(
      "  north: lamp arc, lamp led, lens 20x, lens 40x, filter gfp, filter rfp,"
    )
    expect output_of(second_run) == """
      Tests: 1 new
      Repairs: 0 new
      Sessions: 0 new

      Failed tests, new or changed (1):
        T3 on north at 2027-01-06 08:00: 1 suspect
          lens 40x: last known good at 2027-01-04 08:00; not repaired

      Sessions newly cleared (1):
        S2 by Ben on north, 2027-01-05 13:00 to 2027-01-05 14:00

      Wrote 1 message to microscope-history/outbox.

      """
    expect output_of(first_run)
      == "Tests: 0 new, 3 already saved\nRepairs: 0 new\nSessions: 0 new, 2 already saved\n"
    expect output_of("status") == """
      Sessions: 0 unverified, 1 cleared, 1 in doubt

      Failed tests (1):
        T3 on north at 2027-01-06 08:00: 1 suspect
          lens 40x: last known good at 2027-01-04 08:00; not repaired

      Sessions in doubt (1):
        S1 by Ana on north, 2027-01-05 09:00 to 2027-01-05 11:00
          lens 40x: the only suspect in failed test T3
          pictures: fin1.tif, fin2.tif

      """
  })
}

test "voiding a repair lets a failure reach back to the session before it" with scenarios {
  with_tool(() => {
    _ = add_to_lab()
    voided = """
      id,microscope,time,lamp,lens,filter,detector,void
      R1,north,2027-01-04 12:00,,40x,,,yes
      """
    write_file("repairs.csv", voided)
    expect output_of("add --data lab --repairs repairs.csv --amend") == """
      Tests: 0 new
      Repairs: 0 new, 1 amended
      Sessions: 0 new

      Amended records (1):
        repair R1
          void: was no, now yes

      Failed tests, new or changed (1):
        T3 on north at 2027-01-06 08:00: 1 suspect
          lens 40x: last known good at 2027-01-04 08:00; not repaired

      Sessions newly in doubt (1):
        S3 by Ana on north, 2027-01-04 09:00 to 2027-01-04 10:00
          lens 40x: the only suspect in failed test T3
          filter dapi: no pass before the session
          filter rfp: waiting for a pass after the session

      Wrote 1 message to lab/outbox.

      """
  })
}

test "status and session say what holds each session back" with scenarios {
  with_tool(() => {
    _ = add_to_lab()
    expect output_of("status --data lab") == """
      Sessions: 1 unverified, 1 cleared, 1 in doubt

      Failed tests (1):
        T3 on north at 2027-01-06 08:00: 1 suspect
          lens 40x: not known good since its repair at 2027-01-04 12:00; not repaired

      Sessions in doubt (1):
        S1 by Ana on north, 2027-01-05 09:00 to 2027-01-05 11:00
          lens 40x: the only suspect in failed test T3
          pictures: fin.tif

      Sessions unverified (1):
        S3 by Ana on north, 2027-01-04 09:00 to 2027-01-04 10:00
          lens 40x: its repair at 2027-01-04 12:00 leaves no pass on one side of the session
          filter dapi: no pass before the session
          filter rfp: waiting for a pass after the session

      """
    expect output_of("--data lab session S3") == """
      S3 is unverified.
        S3 by Ana on north, 2027-01-04 09:00 to 2027-01-04 10:00
          lens 40x: its repair at 2027-01-04 12:00 leaves no pass on one side of the session
          filter dapi: no pass before the session
          filter rfp: waiting for a pass after the session

      """
  })
}

test "an owner can look up a session" with scenarios {
  with_tool(() => {
    for command in [first_run, second_run] { _ = output_of(command) }
    expect output_of("session S2").starts_with("S2 is cleared.\n  S2 by Ben on north")
    expect output_of("session S1").contains("lens 40x: the only suspect in failed test T3")
    expect run_command("session S3") == refusal(1, "there's no session S3")
  })
}

test "an owner can list the pictures in doubt" with scenarios {
  with_tool(() => {
    _ = output_of(first_run)
    expect output_of("pictures") == "S1\tAna\tfin1.tif\nS1\tAna\tfin2.tif\nS2\tBen\teye.tif\n"
    expect output_of("pictures --owner ben") == "S2\tBen\teye.tif\n"
    _ = output_of(second_run)
    expect output_of("pictures --owner Ben") == ""
    expect run_command("pictures --owner Bem") == refusal(1, "no session belongs to Bem")
  })
}

test "pictures lists those of every owner that's named, once each" with scenarios {
  with_tool(() => {
    _ = output_of(first_run)
    expect output_of("pictures --owner ben --owner Ana --owner Ben")
      == "S1\tAna\tfin1.tif\nS1\tAna\tfin2.tif\nS2\tBen\teye.tif\n"
    for options in ["--owner Bem --owner Ana", "--owner Ana --owner Bem"] {
      expect run_command("pictures {options}") == refusal(1, "no session belongs to Bem")
    }
  })
}

test "both commands suggest a test, or say that none would help" with scenarios {
  with_tool(() => {
    suggestion = """
      Next tests (1):
        north: lamp led, lens 40x, filter rfp, detector pmt
          a pass would rule out lamp led, lens 40x for T3
          that would leave filter gfp, detector camera
      """
    expect output_of(first_run).contains(suggestion) and output_of("status").contains(suggestion)

    write_file("south.csv", test_columns + "T9,south,2027-01-06 08:00,led,40x,gfp,camera,fail")
    expect output_of("add --tests south.csv --new-parts")
      .contains("  south: no test of the known parts is likely to narrow down T9\n")
  })
}

test "when no test would help, the advice says that the slides are bad, or a suspect is retired"
    with scenarios {
  with_tool(() => {
    _ = output_of(unverified_run)
    rows = """
      T3,north,2027-01-07 09:00,led,40x,gfp,camera,beads,fail
      T4,north,2027-01-07 09:10,led,40x,gfp,camera,,pass
      T5,north,2027-01-07 09:20,led,20x,gfp,camera,,pass
      T6,north,2027-01-07 10:00,led,40x,gfp,camera,,fail
      """
    write_file("tests.csv", slide_test_columns + rows)
    for command in ["add --tests tests.csv --new-parts", "status"] {
      expect output_of(command).contains("""
        Next tests (1):
          north: no test of the known parts is likely to narrow down T6
            the likeliest suspects: lamp led, lens 40x, filter gfp, detector camera
            every slide in use is bad: replace one, and test again
        """)
    }

    write_file("repairs.csv", retirement_columns + "R1,north,2027-01-07 11:00,,20x;40x,,,beads,yes")
    for command in ["add --repairs repairs.csv", "status"] {
      expect output_of(command).contains("""
        Next tests (1):
          north: no test of the known parts is likely to narrow down T6
            the likeliest suspects: lamp led, lens 40x (retired), filter gfp, detector camera
            swap in a spare, or repair one of them, and test again
        """)
    }
  })
}
