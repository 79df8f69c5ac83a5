// Records that are void, or are corrected with `--amend`.
import server/scenarios { run_command, write_file }
import /src/main { with_tool }
import ./facility {
  clearing_run, differs, first_run, first_sessions, message, output_of, test_columns,
  unverified_run,
}

test "a correction that replaces a failure says what it replaced" with scenarios {
  with_tool(() => {
    _ = output_of(unverified_run)
    write_file("tests.csv", test_columns + "T2,north,2027-01-06 08:00,led,40x,gfp,camera,fail")
    _ = output_of("add --tests tests.csv")
    write_file("tests.csv", test_columns + "T2,north,2027-01-07 08:00,led,40x,gfp,camera,pass")
    expect run_command("add --tests tests.csv") == differs("test T2")
    for option in ["--dry-run", ""] {
      expect output_of("add --tests tests.csv --amend {option}").starts_with("""
        Tests: 0 new, 1 amended
        Repairs: 0 new
        Sessions: 0 new

        Amended records (1):
          test T2
            time: was 2027-01-06 08:00, now 2027-01-07 08:00
            result: was fail, now pass

        Sessions newly cleared (1):
        """)
    }
  })
}

test "one run's corrections of a test and two sessions are all listed" with scenarios {
  with_tool(() => {
    write_file("tests.csv", test_columns + "T2,north,2027-01-06 08:00,led,40x,gfp,camera,fail")
    write_file("sessions.csv", first_sessions.replace("20x", "40x"))
    _ = output_of("add --tests one_pass.csv --tests tests.csv --sessions sessions.csv")

    write_file(
      "tests.csv",
      """
        id,microscope,time,lamp,lens,filter,detector,result
        T2,north,2027-01-07 08:00,led,40x,gfp,camera,pass
        """,
    )
    write_file(
      "sessions.csv",
      """
        id,microscope,owner,start,end,lamp,lens,filter,detector,pictures
        S2,north,Ben,2027-01-05 13:00,2027-01-05 14:00,led,40x,gfp,camera,
        S1,north,Ana,2027-01-05 09:00,2027-01-05 11:00,led,40x,gfp,camera,fin1.tif;fin2.tif;tail.tif
        """,
    )
    expect output_of("add --tests tests.csv --sessions sessions.csv --amend") == """
      Tests: 0 new, 1 amended
      Repairs: 0 new
      Sessions: 0 new, 2 amended

      Amended records (3):
        test T2
          time: was 2027-01-06 08:00, now 2027-01-07 08:00
          result: was fail, now pass
        session S1
          pictures: was fin1.tif;fin2.tif, now fin1.tif;fin2.tif;tail.tif
        session S2
          pictures: was eye.tif, now -

      Sessions newly cleared (2):
        S1 by Ana on north, 2027-01-05 09:00 to 2027-01-05 11:00
        S2 by Ben on north, 2027-01-05 13:00 to 2027-01-05 14:00

      Wrote 2 messages to microscope-history/outbox.

      """
  })
}

test "a run reports a session's own change of status, whatever its corrected owner was told"
    with scenarios {
  with_tool(() => {
    _ = output_of("{first_run} --tests second.csv")
    expect newly_after_correction("Ben", "40x").is_empty()
    expect newly_after_correction("Ben", "20x") == ["cleared (1):"]
    expect newly_after_correction("Ana", "40x") == ["in doubt (1):"]
    expect newly_after_correction("Cy", "10x") == ["unverified (1):"]
  })
}

// Corrects S1's owner and lens, and returns how each "Sessions newly" heading ends.
fn newly_after_correction(owner: Str, lens: Str) -> List<Text> {
  write_file("corrected.csv", first_sessions.replace("Ana", owner).replace("40x", lens))
  report = output_of("add --sessions corrected.csv --amend --new-parts")
  report.lines().filter_map(line => Text(try line.strip_prefix("Sessions newly ")))
}

test "a session that stops being cleared is news, even in the run that corrects its owner"
    with scenarios {
  with_tool(() => {
    _ = output_of("{first_run} --tests second.csv")
    write_file("corrected.csv", first_sessions.replace("Ben", "Benn").replace("20x", "10x"))
    _ = output_of("add --sessions corrected.csv --amend --new-parts")
    expect message(3) is some(text)
      and text.starts_with("To: Benn\n")
      and text.contains("S2 was cleared, and is now unverified.")
  })
}

const marked_void = """
  id,microscope,time,lamp,lens,filter,detector,result,void
  T1,north,2027-01-04 08:00,led,40x,gfp,camera,pass,no
  T2,north,2027-01-06 08:00,led,40x,gfp,camera,pass,yes
  T3,north,2027-01-06 09:00,led,40x,gfp,camera,fail,Yes
  """

test "a test with yes under void clears nothing and casts no doubt" with scenarios {
  with_tool(() => {
    write_file("tests.csv", marked_void)
    expect output_of("add --tests tests.csv --sessions between.csv") == """
      Tests: 3 new
      Repairs: 0 new
      Sessions: 1 new

      Microscopes with parts not seen before (1):
        north: lamp led, lens 40x, filter gfp, detector camera

      """
    expect output_of("session S1").starts_with("S1 is unverified.")
  })
}

test "marking a saved test as void needs --amend" with scenarios {
  with_tool(() => {
    _ = output_of(clearing_run)
    write_file("tests.csv", marked_void)
    command = "add --tests tests.csv --sessions between.csv"
    expect run_command(command) == differs("test T2")
    _ = output_of("{command} --amend")
    expect message(2) is some(text) and text.contains("S1 was cleared, and is now unverified.")
  })
}

test "voiding a failure needs --amend, and lifts the doubt that it cast" with scenarios {
  with_tool(() => {
    _ = output_of(first_run)
    expect run_command("add --tests void.csv") == differs("test T3")
    expect output_of("add --tests void.csv --amend").contains("Sessions newly unverified (2)")
  })
}
