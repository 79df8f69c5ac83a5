// The command line: reads the sheets and the history, and prints the reports.
import cli
import io
import system
import zone
import ./findings { Findings }
import ./history { Damaged, History, Turn }
import ./intake { Conflict, Permissions }
import ./name_checks { BadName }
import ./names { plain_name }
import ./outbox
import ./records { Batch, Part, Records, Session }
import ./reports
import ./sheets { BadSheet }
import ./update

// Narrows failed microscope tests down to parts, and says which sessions' pictures are in doubt.
data Options {
  folder: cli.File?,  // the folder that holds the history (default: microscope-history)
  command: Command,
}

type Command =
  | add(Add)            // add CSV sheets to the history, and report what changed
  | status              // list every failed test, and every session that isn't cleared
  | session(id: Text)   // show one session's status, and the reasons for it
  | pictures(Pictures)  // list the pictures in doubt, one on each line
  | slides              // list each reference slide, with its state and its latest pass

data Add {
  tests: List<cli.File>,    // id, microscope, time, lamp, lens, filter, detector, [slide], result
  repairs: List<cli.File>,  // id, microscope, time, lamp, lens, filter, detector, [slide], [retire]
  // id, microscope, owner, start, end, lamp, lens, filter, detector, pictures
  sessions: List<cli.File>,
  amend: Bool,      // let a row replace the saved record that has its id
  new_parts: Bool,  // accept parts and slides that the history doesn't know yet
  dry_run: Bool,    // print the report, but save nothing
}

data Pictures {
  owners: List<Text>,  // only this person's
}

Options is cli.Cli { folder as "--data DIR", command as "COMMAND" }

Add is cli.Cli {
  tests as "--tests FILE", repairs as "--repairs FILE", sessions as "--sessions FILE"
}

Pictures is cli.Cli { owners as "--owner NAME" }

// The input was understood, and is wrong.
type Refused { message: Text }

// A run's report couldn't be printed, so the run wasn't saved.
type Unreported { cause: io.Error }

// Only these two functions change anything on disk, so a command that calls neither only reads.
claim never uses files except [files.read, history.wait_for_turn, history.commit]

// Whatever the command, a history is only saved as `update.apply` left it, and only after the
// messages that go with it have been drafted.
claim before history.save(_, now) {
  last update.apply returned updated
    and identical(now.records, updated.change.history.records)
    and identical(now.told, updated.change.history.told)
    and last outbox.draft(_, _, messages) returned number
    and messages == updated.change.messages
    and number == now.last_message
}

// A later run can't say what this one changed, so nothing is saved until its report is out.
claim before history.save(_, _) {
  last update.apply returned updated
    and last io.write_stdout(printed) returned _
    and printed == updated.report.bytes
}

// A refused run writes, releases and removes no file.
claim before io.save(_, _, _) { last update.apply returned _ }
claim before io.rename(_, _, _) { last update.apply returned _ }
claim before io.remove(_, _) { last update.apply returned _ }

// The first `never uses files` claim allows anything inside its two functions. This one leaves them
// no other way to change a file, such as appending to it, which the three claims above would miss.
claim never uses files except [
  files.read,
  io.save,
  io.rename,
  io.remove,
  io.make_folders,
  io.lock,
  io.sync,
]

// A run starts from the history that it loaded, or from an empty one if none is saved.
claim before update.apply(was, _, _) {
  last history.load returned loaded and identical(was, loaded else History.new())
}

// The drafts are only ever settled by the number that the saved history has.
claim before outbox.settle(_, number) {
  if history.save called {
    last history.save(_, saved) returned _ and number == saved.last_message
  } else {
    last history.load returned loaded and number == (loaded?.last_message else 0)
  }
}

fn main() -> u8 {
  options = cli.read<Options>("doubt") catch e { return cli.report(e) }
  folder: Path = if options.folder is some(named) { named.path() } else { "microscope-history" }
  report = run(folder, options.command) catch e {
    return match e {
      Refused(refused) => complain(1, refused.message)
      Conflict(conflict) => complain(1, conflict.message())
      BadName(bad_name) => complain(1, bad_name.message())
      Damaged(damaged) => complain(2, "history.json is damaged: {damaged.reason}")
      Unreported(lost) => complain(3, "nothing was saved, since the report was lost: {lost.cause}")
      io.Error(reason) => complain(2, "{reason}")
      zone.UnknownZone(reason) => complain(2, "{reason}")
    }
  }

  io.with_stdout(print => print(report)) catch e { return complain(3, "the report was lost: {e}") }
  0
}

fn complain(exit_code: u8, message: Str) -> u8 {
  io.report(exit_code, "doubt: {system.unquoted_line(message)}")
}

// Returns what's left to print. `add` prints its report itself, before it saves.
fn run(folder: Path, command: Command) -> Text {
  claim if command is not :add(_) {
    history.wait_for_turn never called and history.commit never called
  }

  match command {
    :add(options) => add(folder, options)
    :status => inspect(folder, (records, findings) => reports.status(records, findings))
    :session(id) => inspect(folder, (records, findings) => {
      session = records.sessions.get(id) else fail Refused { message: "there's no session {id}" }
      reports.one_session(session, findings)
    })
    :pictures(options) => inspect(folder, (records, findings) => {
      reports.pictures_in_doubt(sessions_of(options.owners, records), findings)
    })
    :slides => inspect(folder, (records, findings) => reports.slide_states(records, findings))
  }
}

// If no owner is named, that's everyone's sessions.
fn sessions_of(owners: [Text], records: Records) -> List<Session> {
  sessions = records.sessions.values()
  if owners.is_empty() { return sessions }

  wanted = Set.of(owners.map(name => plain_name(name)))
  theirs = sessions.filter(session => wanted.has(session.plain_owner()))
  found = Set.of(theirs.map(session => session.plain_owner()))

  // An empty list for a misspelled name would read as good news.
  if owners.first_where(name => not found.has(plain_name(name))) is some(stranger) {
    fail Refused { message: "no session belongs to {stranger}" }
  }

  theirs
}

fn inspect<E>(folder: Path, report: fn(Records, Findings) -> Text fails E) -> Text {
  // The commands that only look go by every saved test and repair.
  claim before Findings.of(tests, repairs) {
    last history.load returned loaded
      and loaded is some(saved)
      and tests == saved.records.tests.values()
      and repairs == saved.records.repairs.values()
  }

  saved = history.load(folder) else fail Refused { message: "there's no history in {folder} yet" }
  (tests, repairs) = (saved.records.tests.values(), saved.records.repairs.values())
  report(saved.records, Findings.of(tests, repairs))
}

fn add(folder: Path, options: Add) -> Text {
  claim if options.dry_run {
    history.wait_for_turn never called and history.commit never called
  }

  claim if succeeds and not options.dry_run { history.commit returned _ }
  claim before history.load(_) { options.dry_run or io.lock returned _ }
  claim before update.apply(_, _, given) {
    given.may_amend == options.amend and given.may_add_parts == options.new_parts
  }

  claim before intake.add_batch(_, _, given) {
    given.may_amend == options.amend and given.may_add_parts == options.new_parts
  }

  batch = read_batch(options)
  permissions = Permissions { may_amend: options.amend, may_add_parts: options.new_parts }
  turn_to_save = if options.dry_run { none } else { take_turn(folder, batch, permissions) }
  updated = update.apply(history.load(folder) else History.new(), batch, permissions)
  turn = turn_to_save else return "{updated.report}\nThis was a dry run, so nothing was saved.\n"

  io.write_stdout(updated.report) catch cause { fail Unreported { cause } }
  message_count = updated.change.messages.size
  history.commit(turn, updated.change)
  if message_count == 0 { return "" }
  "\nWrote {message_count.with_noun("message", "messages")} to {folder}/outbox.\n"
}

fn take_turn(folder: Path, batch: Batch, permissions: Permissions) -> Turn {
  // A turn makes the folder, and a first run that's refused mustn't leave one behind.
  if not io.exists(folder) { intake.check_first_batch(batch, permissions) }
  history.wait_for_turn(folder)
}

fn read_batch(options: Add) -> Batch {
  clock = zone.local(system.time_zone()).to_local(Clock.now())
  now = clock.date.at(clock.time)
  Batch {
    tests: read_sheets(options.tests, text => sheets.read_tests(text, now)),
    repairs: read_sheets(options.repairs, text => sheets.read_repairs(text, now)),
    sessions: read_sheets(options.sessions, text => sheets.read_sessions(text, now)),
  }
}

fn read_sheets<T: Owned>(files: [cli.File], read: fn(Str) -> List<T> fails BadSheet) -> List<T> {
  files.flat_map(file => {
    text = io.read_text(file.path())
    read(text) catch bad {
      fail Refused { message: "{file.text()}:{bad.line}: {bad.problem}" }
    }
  })
}
