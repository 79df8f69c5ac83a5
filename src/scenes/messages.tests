// Each owner's message reaches the outbox once.
import server/scenarios { run_command, write_file }
import /src/main { with_tool }
import ./facility {
  clearing_run, first_run, history_file, message, output_of, remove_file, repair_columns,
  second_run, stray_repair,
}

test "each owner gets a message for a change, and none comes back once it's sent" with scenarios {
  with_tool(() => {
    _ = output_of(first_run)
    expect message(1) is some(first) and first.starts_with("To: Ana\n")
    expect message(2) is some(second) and second.contains("S2 was unverified, and is now in doubt.")
    for number in 1..=2 { remove_file("microscope-history/outbox/00000{number}.txt") }
    for command in [first_run, second_run, second_run] { _ = output_of(command) }
    expect message(each(1, 2, 4)) is none
    expect message(3) == """
      To: Ben
      Subject: 1 session has changed status

      S2 was in doubt, and is now cleared. Every part passed before and after it.
        S2 by Ben on north, 2027-01-05 13:00 to 2027-01-05 14:00
          pictures: eye.tif

      """
  })
}

test "an older history doesn't overwrite messages that are still waiting" with scenarios {
  with_tool(() => {
    _ = output_of(first_run)
    waiting = message(1)
    remove_file(history_file)
    _ = output_of("{first_run} --tests second.csv")
    expect message(1) == waiting and message(4) is not none
  })
}

test "a stray file that leaves no number for a message is reported" with scenarios {
  with_tool(() => {
    _ = output_of(first_run)
    stray = "microscope-history/outbox/72057594037927936.txt"
    write_file(stray, "")
    result = run_command(second_run)
    expect result.exit_code == 2 and result.stderr.contains(stray)
    remove_file(stray)
    _ = output_of(second_run)
    expect message(3) is some(text) and text.starts_with("To: Ben\n")
  })
}

test "the drafts of a run that saved nothing are never released" with scenarios {
  with_tool(() => {
    _ = output_of(first_run)
    for number in 3..=4 {
      write_file("microscope-history/outbox/.00000{number}.draft", "stale")
    }

    _ = output_of(second_run)
    _ = output_of("add --tests void.csv --amend")
    expect message(each(3, 4)) is some(text) and text.starts_with("To: ")
  })
}

test "a refused run leaves the messages of one that was cut short to the next" with scenarios {
  with_tool(() => {
    _ = output_of(clearing_run)
    text = message(1) else panic("Ana was told")
    remove_file("microscope-history/outbox/000001.txt")
    write_file("microscope-history/outbox/.000001.draft", text)

    write_file("repairs.csv", repair_columns + "R1,north,2027-01-05 15:00,,40×,,")
    expect run_command("add --repairs repairs.csv") == stray_repair("R1", "lens 40× on north")
    expect message(1) is none
    _ = output_of(clearing_run)
    expect message(1) == text
  })
}
