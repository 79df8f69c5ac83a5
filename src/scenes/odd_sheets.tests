// Sheets with awkward notes, or of the wrong kind.
import server/scenarios { run_command, write_file }
import /src/main { with_tool }
import ./facility {
  clearing_run, first_sessions, message, output_of, refusal, unverified_run, whole_disk,
}

test "notes with a line break or many commas are read" with scenarios {
  with_tool(() => {
    write_file(
      "tests.csv",
      """
        id,microscope,time,lamp,lens,filter,detector,result,notes
        T1,north,2027-01-04 08:00,led,40x,gfp,camera,pass,"bright,
        and even"
        T2,north,2027-01-06 08:00,led,40x,gfp,camera,fail,"dim, dim, dim, dim, dim, dim, dim, dim, dim"
        """,
    )
    write_file("sessions.csv", first_sessions.replace("20x", "40x"))
    expect output_of("add --tests tests.csv --sessions sessions.csv") == """
      Tests: 2 new
      Repairs: 0 new
      Sessions: 2 new

      Microscopes with parts not seen before (1):
        north: lamp led, lens 40x, filter gfp, detector camera

      Failed tests, new or changed (1):
        T2 on north at 2027-01-06 08:00: 4 suspects
          lamp led: last known good at 2027-01-04 08:00; not repaired
          lens 40x: last known good at 2027-01-04 08:00; not repaired
          filter gfp: last known good at 2027-01-04 08:00; not repaired
          detector camera: last known good at 2027-01-04 08:00; not repaired

      Sessions newly in doubt (2):
        S1 by Ana on north, 2027-01-05 09:00 to 2027-01-05 11:00
          lamp led: a suspect in failed test T2
          lens 40x: a suspect in failed test T2
          filter gfp: a suspect in failed test T2
          detector camera: a suspect in failed test T2
          pictures: fin1.tif, fin2.tif
        S2 by Ben on north, 2027-01-05 13:00 to 2027-01-05 14:00
          lamp led: a suspect in failed test T2
          lens 40x: a suspect in failed test T2
          filter gfp: a suspect in failed test T2
          detector camera: a suspect in failed test T2
          pictures: eye.tif

      Next tests (1):
        north: no test of the known parts is likely to narrow down T2
          the likeliest suspects: lamp led, lens 40x, filter gfp, detector camera
          swap in a spare, or repair one of them, and test again

      Wrote 2 messages to microscope-history/outbox.

      """
  })
}

test "a sheet in which ditto marks would swallow a failure is refused" with scenarios {
  with_tool(() => {
    _ = output_of(unverified_run)
    sheet = """
      id,microscope,time,lamp,lens,filter,detector,result,notes
      T2,north,2027-01-04 09:00,led,40x,gfp,camera,pass,weekly
      T3,north,2027-01-04 10:00,led,40x,gfp,camera,pass,"
      T4,north,2027-01-06 09:00,led,40x,gfp,camera,fail,"
      T5,north,2027-01-07 09:00,led,40x,gfp,camera,pass,
      """
    write_file("tests.csv", sheet)
    before = whole_disk()
    expect run_command("add --tests tests.csv") == refusal(
      1,
      "tests.csv:3: a quote here seems to swallow another row; "
        + "remove any ditto marks, or keep the note on one line",
    )
    expect whole_disk() == before
  })
}

test "a sheet of tests isn't taken for repairs, whatever the options" with scenarios {
  with_tool(() => {
    _ = output_of(clearing_run)
    for options in ["", "--new-parts", "--amend", "--dry-run"] {
      expect run_command("add --repairs two_passes.csv {options}")
        == refusal(1, "two_passes.csv:1: the column called result belongs in another kind of sheet")
    }

    expect output_of("session S1").starts_with("S1 is cleared.") and message(2) is none
  })
}
