// Histories that are missing, damaged or from an earlier version.
import server/scenarios { read_file, run_command, write_file }
import /src/main { with_tool }
import ./facility { first_run, history_file, message, output_of, refusal, second_run }

test "a missing history or sheet is reported" with scenarios {
  with_tool(() => {
    expect run_command("--data lab status") == refusal(1, "there's no history in lab yet")
    expect run_command("add --tests x") == refusal(2, "\"x\": no such file or folder")
  })
}

test "a damaged history is reported, and left alone" with scenarios {
  with_tool(() => {
    _ = output_of("{first_run} --data lab")
    write_file("lab/history.json", "[")
    result = run_command("{second_run} --data lab")
    expect result.exit_code == 2 and result.stderr.starts_with("doubt: history.json is damaged: ")
    expect read_file("lab/history.json") == "["
  })
}

test "a saved test whose parts aren't one combination counts as damage" with scenarios {
  with_tool(() => {
    _ = output_of(first_run)
    saved = read_file(history_file) else panic("it was saved")
    damage = each(`"south","kind":"detector"`, `"north","kind":"lens"`)
    write_file(history_file, saved.replace(`"north","kind":"detector"`, damage))
    expect run_command("status").stderr.starts_with("doubt: history.json is damaged: ")
  })
}

test "a history from before names were made plain is read with plain names" with scenarios {
  with_tool(() => {
    _ = output_of("{first_run} --tests second.csv")
    saved = read_file(history_file) else panic("it was saved")
    pasted = saved.replace("north", "north\u{200b}").replace("40x", "\u{feff}40x")
    write_file(history_file, pasted)
    expect output_of(first_run)
      == "Tests: 0 new, 3 already saved\nRepairs: 0 new\nSessions: 0 new, 2 already saved\n"
    expect read_file(history_file) == saved
  })
}

// The last version without slides saved this, and printed the status that's expected below.
const history_before_slides: [u8] = embed "../../test/history-before-slides.json"

test "a history from before slides has the same statuses, report and suggestion" with scenarios {
  with_tool(() => {
    write_file(history_file, history_before_slides)
    expect output_of("status") == """
      Sessions: 0 unverified, 0 cleared, 1 in doubt

      Failed tests (1):
        T3 on north at 2027-01-06 08:00: 4 suspects
          lamp led: last known good at 2027-01-04 08:00; not repaired
          lens 40x: last known good at 2027-01-04 08:00; repaired at 2027-01-06 14:00
          filter gfp: last known good at 2027-01-04 08:00; not repaired
          detector camera: last known good at 2027-01-04 08:00; not repaired

      Sessions in doubt (1):
        S1 by Ana on north, 2027-01-05 09:00 to 2027-01-05 11:00
          lamp led: a suspect in failed test T3
          lens 40x: a suspect in failed test T3
          filter gfp: a suspect in failed test T3
          detector camera: a suspect in failed test T3
          pictures: fin-1.tif, fin-2.tif

      Next tests (1):
        north: lamp led, lens 20x, filter gfp, detector pmt
          a pass would rule out lamp led, filter gfp for T3
          that would leave lens 40x, detector camera

      """
    expect output_of("slides") == ""
    _ = output_of("add")
    expect read_file(history_file)
      == history_before_slides.utf8_lossy().replace(`,"is_void":false`, "")
    expect message(each(1, 2)) is none
  })
}

// The last version without retirements saved this, and printed what's expected below.
const history_before_retirements: [u8] = embed "../../test/history-before-retirements.json"

test "in a history from before retirements, a repaired slide is still suggested" with scenarios {
  with_tool(() => {
    write_file(history_file, history_before_retirements)
    expect output_of("status") == """
      Sessions: 0 unverified, 0 cleared, 0 in doubt

      Failed tests (1):
        T2 on north at 2027-01-06 08:00: 5 suspects
          lamp led: last known good at 2027-01-04 08:00; not repaired
          lens 40x: last known good at 2027-01-04 08:00; not repaired
          filter gfp: last known good at 2027-01-04 08:00; not repaired
          detector camera: last known good at 2027-01-04 08:00; not repaired
          slide beads: last known good at 2027-01-04 08:00; repaired at 2027-01-06 12:00

      Next tests (1):
        north: lamp led, lens 40x, filter gfp, detector camera, slide beads
          a pass would rule out lamp led, lens 40x, filter gfp, detector camera for T2
          that would leave slide beads

      """
    expect output_of("slides") == "beads\tuntested\t2027-01-04 08:00\n"
  })
}
