// One run of `add`, apart from its reading and saving.
import ./amendments
import ./definitions { is_doubted, is_vouched_for }
import ./findings { Findings, Status }
import ./history { Change, History }
import ./intake {
  Permissions, holds_batch, is_acceptable, keeps_all, leaves_the_rest, notes_every_change,
}
import ./messages { tells }
import ./name_checks { adds_no_stray_repair, brings_in_no_part, strands_no_repair }
import ./notices { Notice, Subject, is_news }
import ./records { Batch }
import ./reports

// The change's messages are `notices`, put into words.
pub data Update { change: Change, notices: List<Notice>, report: Text }

// What each owner was told last is what the rules say of all the records, old and new.
spec fn is_up_to_date(history: History) -> Bool {
  (tests, repairs) = (history.records.tests.values(), history.records.repairs.values())
  every session_id, session in history.records.sessions {
    told = history.told.last(Subject { session_id, owner: session.owner })
    has_doubt = any part in session.parts { is_doubted(tests, repairs, part, session) }
    is_covered = every part in session.parts { is_vouched_for(tests, repairs, part, session) }
    (told is :in_doubt) == has_doubt and (told is :cleared) == (is_covered and not has_doubt)
  }
}

// The session's status, as whoever owns it in that history has been told.
spec fn told_of(history: History, session_id: Text) -> Status {
  session = history.records.sessions.get(session_id) else return :unverified
  history.told.last(Subject { session_id, owner: session.owner })
}

pub fn apply(take history: History, batch: Batch, permissions: Permissions) -> Update {
  // A run is only refused for a conflict or a bad name. Otherwise it adds just what it was given.
  claim succeeds == is_acceptable(old history.records, batch, permissions)
  claim if succeeds { holds_batch(result.change.history.records, batch) }
  claim if succeeds {
    leaves_the_rest(old history.records, result.change.history.records, batch)
  }

  claim if succeeds and not permissions.may_amend {
    keeps_all(old history.records, result.change.history.records)
  }

  claim if succeeds and not permissions.may_add_parts {
    adds_no_stray_repair(old history.records, result.change.history.records)
      and strands_no_repair(old history.records, result.change.history.records)
  }

  claim if succeeds and not permissions.may_add_parts {
    brings_in_no_part(old history.records, result.change.history.records)
  }

  // The list of amended records is made from every change to a saved record.
  claim before amendments.report(noted, now) { notes_every_change(old history.records, now, noted) }

  claim if succeeds {
    last amendments.report(_, now) returned _ and identical(now, result.change.history.records)
  }

  // The notices take each owner from what they were told before the run to the present status.
  claim if succeeds { is_up_to_date(result.change.history) }
  claim if succeeds {
    is_news(
      old history.told,
      result.change.history.told,
      (old history.told).by_session(old history.records.sessions),
      result.change.history.records.sessions,
      result.notices,
    )
  }

  // No session changes status in silence, whatever else the run corrects.
  claim if succeeds {
    every session_id, _ in result.change.history.records.sessions {
      (was, now) = (told_of(old history, session_id), told_of(result.change.history, session_id))
      was == now or any notice in result.notices {
        notice.subject.session_id == session_id and notice.was == was and notice.now == now
      }
    }
  }

  claim if succeeds {
    every notice in result.notices {
      any message in result.change.messages { tells(message, notice) }
    }
  }

  claim if succeeds {
    result.change.messages.size == result.notices.group_by(notice => notice.subject.owner).size
  }

  seen_before = history.records.parts()
  (old_tests, old_repairs) = (history.records.tests.values(), history.records.repairs.values())
  before = Findings.of(old_tests, old_repairs)
  old_statuses = history.told.by_session(history.records.sessions)

  tallies = intake.add_batch(edit history.records, batch, permissions)
  (tests, repairs) = (history.records.tests.values(), history.records.repairs.values())
  findings = Findings.of(tests, repairs)
  news = history.told.catch_up(old_statuses, history.records.sessions, findings)
  statuses = history.told.by_session(history.records.sessions)

  seen = history.records.parts()
  report = reports.intake_summary(tallies)
    + amendments.report(tallies, history.records)
    + reports.new_parts(seen_before, seen)
    + reports.changed_failures(before, findings)
    + reports.changed_sessions(old_statuses, statuses, history.records.sessions, findings)
    + reports.next_tests(seen, history.records.sessions, findings)
  letters = messages.compose(news, history.records.sessions, findings)
  Update { change: Change { history, messages: letters }, notices: news, report }
}
