// A run saves all of its records or none, and never loses its report.
import server/scenarios {
  check_all_or_nothing, check_concurrent, read_file, run_command, start_command, write_file,
}
import /src/main { with_tool }
import ./facility {
  differs, first_run, history_file, message, output_of, refusal, repair_columns, second_run,
  stray_repair, test_columns, whole_disk,
}

test "a dry run saves nothing, whether it's the first run or a later one" with scenarios {
  with_tool(() => {
    expect output_of("{first_run} --dry-run").contains("Sessions newly in doubt (2)")
    expect read_file(history_file) is none and message(1) is none
    _ = output_of(first_run)
    saved = read_file(history_file)
    expect output_of("{second_run} --dry-run").contains("Sessions newly cleared (1)")
    expect read_file(history_file) == saved
  })
}

test "a run that's refused for one sheet saves none of the others" with scenarios {
  with_tool(() => {
    _ = output_of(first_run)
    saved = read_file(history_file)
    write_file("bad.csv", test_columns + "T9,north,soon,led,40x,gfp,camera,pass")
    expect run_command("{second_run} --tests bad.csv")
      == refusal(1, "bad.csv:2: the time has to look like 2027-01-04 09:30")
    expect run_command("{second_run} --tests void.csv") == differs("test T3")
    expect run_command("{first_run} --tests void.csv --amend")
      == refusal(1, "test T3 is given in two different ways")
    expect read_file(history_file) == saved
  })
}

test "an id that's given in two ways, or a missing sheet, stops the whole run" with scenarios {
  with_tool(() => {
    _ = output_of("{first_run} --data lab")
    saved = read_file("lab/history.json")
    row = "T5,north,2027-01-07 08:00,led,20x,rfp,camera"
    write_file("more.csv", "{test_columns}{row},pass\n{row},fail\n")
    expect run_command("add --data lab --tests more.csv --amend")
      == refusal(1, "test T5 is given in two different ways")

    write_file("more.csv", "{test_columns}{row},pass\n")
    expect run_command("add --data lab --tests more.csv --repairs missing.csv")
      == refusal(2, "\"missing.csv\": no such file or folder")
    expect read_file("lab/history.json") == saved
  })
}

test "a first run that's refused leaves no folder behind" with scenarios {
  with_tool(() => {
    write_file("repairs.csv", repair_columns + "R1,north,2027-01-05 15:00,,40x,,")
    before = whole_disk()
    expect run_command("add --repairs repairs.csv") == stray_repair("R1", "lens 40x on north")
    expect whole_disk() == before
  })
}

test "whatever fails in the first run, it saves all or nothing and tells each owner once"
    with scenarios {
  with_tool(() => check_all_or_nothing(first_run, reads: ["status"]))
}

test "whatever fails in a later run, it saves all or nothing and tells each owner once"
    with scenarios {
  with_tool(() => {
    _ = output_of(first_run)
    check_all_or_nothing(second_run, reads: ["status"])
  })
}

test "if a report can't be printed, running the command again prints it" with scenarios {
  with_tool(() => {
    unheard = start_command(first_run)
    unheard.close_output()
    exit_code = unheard.wait_for_exit(10s)
    expect output_of(first_run).contains("Sessions newly in doubt (2):")
    expect exit_code == 3
  })
}

test "whatever fails, the changes are reported by that run or by its repeat" with scenarios {
  with_tool(() => {
    var printed = ""
    simulate(() => { printed = run_command(first_run).stdout })
    printed += output_of(first_run)
    expect printed.contains("Sessions newly in doubt (2):")
  })
}

test "two runs at once act as if one ran after the other" with scenarios {
  with_tool(() => check_concurrent(first_run, each(first_run, second_run, "status")))
}
