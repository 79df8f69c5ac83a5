// One run of `add`, apart from its reading and saving.
import ./findings { Findings }
import ./history { Change, History }
import ./intake { Batch }
import ./messages
import ./reports

pub data Update { change: Change, report: Text }

pub fn apply(take history: History, batch: Batch, may_amend: Bool) -> Update {
  known_parts = history.records.parts()
  (old_tests, old_repairs) = (history.records.tests.values(), history.records.repairs.values())
  before = Findings.of(old_tests, old_repairs)

  tallies = intake.add_batch(edit history.records, batch, may_amend)
  (tests, repairs) = (history.records.tests.values(), history.records.repairs.values())
  findings = Findings.of(tests, repairs)
  notices = history.told.catch_up(history.records.sessions, findings)

  parts = history.records.parts()
  report = reports.intake_summary(tallies)
    + reports.new_parts(known_parts, parts)
    + reports.changed_failures(before, findings)
    + reports.changed_sessions(notices, history.records.sessions, findings)
    + reports.next_tests(parts, findings)
  letters = messages.compose(notices, history.records.sessions, findings)
  Update { change: Change { history, messages: letters }, report }
}
