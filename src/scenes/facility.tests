// The facility that the scenes in this folder share, with its sheets and the helpers that run the
// tool. Each scene runs the real main on a simulated machine, by `with_tool` in main.tests.
import server/scenarios { CommandResult, main_host, read_file, run_command, write_file }

pub const history_file = "microscope-history/history.json"

const first_columns = "id,microscope,time,lamp,lens,filter,detector"
pub const test_columns: Text = "{first_columns},result\n"
pub const slide_test_columns: Text = "{first_columns},slide,result\n"
pub const repair_columns: Text = "{first_columns}\n"
pub const slide_repair_columns: Text = "{first_columns},slide\n"
pub const retirement_columns: Text = "{first_columns},slide,retire\n"

pub const first_tests = """
  id,microscope,time,lamp,lens,filter,detector,result
  T1,north,2027-01-04 08:00,led,40x,gfp,camera,pass
  T2,north,2027-01-04 08:00,arc,20x,rfp,pmt,pass
  T3,north,2027-01-06 08:00,led,40x,gfp,camera,fail
  """

pub const first_sessions = """
  id,microscope,owner,start,end,lamp,lens,filter,detector,pictures
  S1,north,Ana,2027-01-05 09:00,2027-01-05 11:00,led,40x,gfp,camera,fin1.tif;fin2.tif
  S2,north,Ben,2027-01-05 13:00,2027-01-05 14:00,led,20x,gfp,camera,eye.tif
  """

const one_pass = """
  id,microscope,time,lamp,lens,filter,detector,result
  T1,north,2027-01-04 08:00,led,40x,gfp,camera,pass
  """

pub const two_passes = """
  id,microscope,time,lamp,lens,filter,detector,result
  T1,north,2027-01-04 08:00,led,40x,gfp,camera,pass
  T2,north,2027-01-06 08:00,led,40x,gfp,camera,pass
  """

pub const session_between = """
  id,microscope,owner,start,end,lamp,lens,filter,detector,pictures
  S1,north,Ana,2027-01-05 09:00,2027-01-05 11:00,led,40x,gfp,camera,fin.tif
  """

// T3 fails with four suspects, which puts Ana's session and Ben's in doubt.
pub const first_run = "add --tests first.csv --sessions first_sessions.csv"

// After `first_run`, this leaves the 40x lens as the only suspect, and clears Ben's session.
pub const second_run = "add --tests second.csv"

// These two start a history with Ana's session alone, and no failure.
pub const clearing_run = "add --tests two_passes.csv --sessions between.csv"
pub const unverified_run = "add --tests one_pass.csv --sessions between.csv"

// No scene overwrites these. It gives its own sheets other names, such as tests.csv.
pub fn write_usual_sheets() {
  write_file("first.csv", first_tests)
  write_file("first_sessions.csv", first_sessions)
  write_file("second.csv", test_columns + "T4,north,2027-01-06 09:00,led,20x,gfp,camera,pass")
  write_file("void.csv", test_columns + "T3,north,2027-01-06 08:00,led,40x,gfp,camera,void")
  write_file("one_pass.csv", one_pass)
  write_file("two_passes.csv", two_passes)
  write_file("between.csv", session_between)
}

// Runs a command that has to succeed, and returns what it prints.
pub fn output_of(command: Str) -> Text {
  result = run_command(command)
  expect (result.exit_code, result.stderr) == (0, "")
  result.stdout
}

pub fn refusal(exit_code: Int, message: Str) -> CommandResult {
  CommandResult { exit_code, stderr: "doubt: {message}\n" }
}

pub fn differs(record: Str) -> CommandResult {
  refusal(
    1,
    "{record} differs from the saved one; to correct that, pass --amend; "
      + "a different record needs a new id",
  )
}

pub fn stray_repair(repair: Str, part: Str) -> CommandResult {
  refusal(
    1,
    "repair {repair} is of {part}, which no test or session names; "
      + "check the spelling, or pass --new-parts",
  )
}

pub fn unseen_names(names: Str) -> CommandResult {
  refusal(1, "no saved record names {names}; check the spelling, or pass --new-parts")
}

pub fn message(number: Int) -> Text? {
  read_file("microscope-history/outbox/{number.zero_pad(6)}.txt")
}

pub fn remove_file(path: Str) {
  main_host().edit_disk(disk => { _ = disk.files.swap_remove(path) })
}

// Returns every file with its contents, and every folder.
pub fn whole_disk() -> (Map<Text, List<u8>>, Map<Text, Bool>) {
  main_host().edit_disk(disk => (copy disk.files, copy disk.folders))
}
