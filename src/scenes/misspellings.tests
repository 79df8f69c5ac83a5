// Names that look misspelled are refused, unless a run has `--new-parts`.
import server/scenarios { read_file, run_command, write_file }
import /src/main { with_tool }
import ./facility {
  clearing_run, first_run, history_file, message, output_of, repair_columns, session_between,
  slide_test_columns, stray_repair, two_passes, unseen_names, unverified_run, whole_disk,
}

test "a misspelled failure is refused, so the next pass can't clear the session" with scenarios {
  with_tool(() => {
    _ = output_of(unverified_run)
    write_file("tests.csv", two_passes + "\nT3,north,2027-01-05 10:00,led,40×,gfp,camera,fail")
    before = whole_disk()
    for option in ["", "--amend", "--dry-run"] {
      expect run_command("add --tests tests.csv {option}")
        == unseen_names("lens 40× on north (test T3)")
    }

    expect whole_disk() == before
  })
}

test "each unseen name is given once, with a record, and --new-parts lets them in" with scenarios {
  with_tool(() => {
    command = "add --tests tests.csv --sessions sessions.csv"
    _ = output_of(unverified_run)
    rows = "T2,north,2027-01-06 08:00,led,20x,gfp,camera,beads,pass\n"
      + "T3,north,2027-01-06 09:00,arc,20x,gfp,camera,beads,fail\n"
      + "T4,north,2027-01-06 10:00,led,63x,gfp,camera,grid,void\n"
    write_file("tests.csv", slide_test_columns + rows)
    write_file("sessions.csv", session_between.replace("gfp", `"gfp, rfp"`))
    expect run_command("{command} --amend") == unseen_names(
      "lens 20x on north (test T2), slide beads (test T2), lamp arc on north (test T3), "
        + "filter gfp, rfp on north (session S1)"
    )

    _ = output_of("{command} --amend --new-parts")
    expect output_of(command).starts_with("Tests: 0 new, 3 already saved\n")
  })
}

test "any names may start a history that was saved with no records" with scenarios {
  with_tool(() => {
    _ = output_of("add")
    expect output_of(clearing_run).contains("Sessions newly cleared (1):")
  })
}

test "a misspelled repair is refused, so no session is cleared across it" with scenarios {
  (row, part) = each(
    ("R1,north,2027-01-05 15:00,,40×,,", "lens 40× on north"),
    (`R1,north,2027-01-05 15:00,,,"gfp, rfp",`, "filter gfp, rfp on north"),
    ("R1,nort,2027-01-05 15:00,,40x,,", "lens 40x on nort"),
    ("R1,north,2027-01-05 15:00,led,,40x,", "filter 40x on north"),
  )
  with_tool(() => {
    write_file("repairs.csv", repair_columns + row)
    for option in ["", "--amend", "--dry-run"] {
      expect run_command("{clearing_run} --repairs repairs.csv {option}")
        == stray_repair("R1", part)
    }

    expect read_file(history_file) is none and message(1) is none
  })
}

test "--new-parts lets in one run's repairs, and a growing sheet doesn't need it again"
    with scenarios {
  with_tool(() => {
    var sheet = repair_columns + "R1,north,2027-01-05 15:00,,40x,,\n"
    write_file("repairs.csv", sheet)
    expect output_of("{clearing_run} --repairs repairs.csv") == """
      Tests: 2 new
      Repairs: 1 new
      Sessions: 1 new

      Microscopes with parts not seen before (1):
        north: lamp led, lens 40x, filter gfp, detector camera

      """

    write_file("repairs.csv", repair_columns + `R1,north,2027-01-05 15:00,,,"gfp, rfp",`)
    expect run_command("add --repairs repairs.csv --amend --dry-run")
      == stray_repair("R1", "filter gfp, rfp on north")

    sheet += "R2,north,2027-01-06 15:00,,63x,,\n"
    write_file("repairs.csv", sheet)
    expect output_of("add --repairs repairs.csv --new-parts --dry-run").contains("north: lens 63x")
    expect output_of("add --repairs repairs.csv --new-parts") == """
      Tests: 0 new
      Repairs: 1 new, 1 already saved
      Sessions: 0 new

      Microscopes with parts not seen before (1):
        north: lens 63x

      """

    write_file("repairs.csv", sheet + "R3,north,2027-01-07 09:00,,63x,,\n")
    expect run_command("add --repairs repairs.csv") == stray_repair("R3", "lens 63x on north")

    write_file(
      "repairs.csv",
      """
        id,microscope,time,lamp,lens,filter,detector,void
        R1,north,2027-01-05 15:00,,40x,,,
        R2,north,2027-01-06 15:00,,63x,,,no
        R3,north,2027-01-07 09:00,,63x,,,yes
        """,
    )
    expect output_of("add --repairs repairs.csv")
      == "Tests: 0 new\nRepairs: 1 new, 2 already saved\nSessions: 0 new\n"
  })
}

test "a session isn't cleared across a repair that shared its misspelling" with scenarios {
  with_tool(() => {
    command = "add --tests two_passes.csv --sessions sessions.csv"
    write_file("sessions.csv", session_between.replace("40x", "40×"))
    write_file("repairs.csv", repair_columns + "R1,north,2027-01-05 15:00,,40×,,")
    _ = output_of("{command} --repairs repairs.csv")

    write_file("sessions.csv", session_between)
    before = whole_disk()
    for option in ["", "--dry-run"] {
      expect run_command("{command} --amend {option}") == stray_repair("R1", "lens 40× on north")
    }

    expect whole_disk() == before
    write_file("repairs.csv", repair_columns + "R1,north,2027-01-05 15:00,,40x,,")
    _ = output_of("{command} --repairs repairs.csv --amend")
    expect output_of("session S1").starts_with("S1 is unverified.")
  })
}

test "a repair stops a clearing, even if an invisible character was pasted with the part's name"
    with scenarios {
  with_tool(() => {
    write_file(
      "repairs.csv",
      "id,microscope,time,lamp,lens,filter,detector\nR1,north,2027-01-05 18:00,,20x\u{200b},,",
    )
    _ = output_of("{first_run} --tests second.csv --repairs repairs.csv")
    expect output_of("session S2").starts_with("S2 is unverified.")
  })
}
