// Works out what owners have to be told, from what they were told last.
import json { Json }
import ./findings { Findings, Status }
import ./records { Session }

// The owner is included, so that if a session's owner is corrected, the right person hears too.
pub data Subject { session_id: Text, owner: Text }

pub data Notice { subject: Subject, was: Status, now: Status }

pub type Told { statuses: Map<Subject, Status> = Map() }

pub Told is Json

pub fn Told.new() -> Told { Told {} }

// Every session starts out unverified, which isn't news.
pub fn Told.last(self, subject: Subject) -> Status { @statuses.get(subject) else :unverified }

// Returns what each session's present owner was told last. Between runs, that's its status.
pub fn Told.by_session(self, sessions: Map<Text, Session>) -> Map<Text, Status> {
  claim every session_id: Text {
    result.get(session_id) == sessions.get(session_id)
      .map(session => @last(Subject { session_id, owner: session.owner }))
  }

  var statuses = Map<Text, Status>()
  for session_id, session in sessions {
    statuses[session_id] = @last(Subject { session_id, owner: session.owner })
  }

  statuses
}

pub spec fn is_on_record(sessions: Map<Text, Session>, subject: Subject) -> Bool {
  sessions.get(subject.session_id) is some(session) and session.owner == subject.owner
}

// A present owner has exactly one notice if the session's status differs from what it was `before`,
// or from what they were told last. There's no other, and what anyone else was told stays as it
// was.
pub spec fn is_news(
  was: Told,
  now: Told,
  before: Map<Text, Status>,
  sessions: Map<Text, Session>,
  notices: [Notice],
) -> Bool {
  is_once_each = every subject: Subject {
    has_changed = is_on_record(sessions, subject)
      and now.last(subject) != (before.get(subject.session_id) else :unverified)
    notices.count(notice => notice.subject == subject)
      == if has_changed or now.last(subject) != was.last(subject) { 1 } else { 0 }
  }

  is_once_each and every notice in notices {
    is_on_record(sessions, notice.subject) and is_accurate(was, now, before, notice)
  }
}

// It gives the session's own change, or if there's none, what its new owner has missed.
spec fn is_accurate(was: Told, now: Told, before: Map<Text, Status>, notice: Notice) -> Bool {
  previous = before.get(notice.subject.session_id) else :unverified
  notice.now == now.last(notice.subject)
    and notice.was == if previous != notice.now { previous } else { was.last(notice.subject) }
}

// `before` has each session's status from before the run, when it may have had another owner.
pub fn Told.catch_up(
  edit self,
  before: Map<Text, Status>,
  sessions: Map<Text, Session>,
  findings: Findings,
) -> List<Notice> {
  // Every owner is up to date afterward.
  claim every session_id, session in sessions {
    @last(Subject { session_id, owner: session.owner }) == findings.status(session)
  }

  claim is_news(old self, self, before, sessions, result)

  var notices = List<Notice>()
  for session_id, session in sessions {
    // No session comes up twice, so no later step disturbs a notice that's already made.
    invariant every notice in notices { not _rest.has(notice.subject.session_id) }
    invariant every notice in notices {
      is_on_record(sessions, notice.subject) and is_accurate(old self, self, before, notice)
    }

    invariant every subject: Subject {
      has_changed = is_on_record(sessions, subject)
        and not _rest.has(subject.session_id)
        and @last(subject) != (before.get(subject.session_id) else :unverified)
      notices.count(notice => notice.subject == subject)
        == if has_changed or @last(subject) != (old self).last(subject) { 1 } else { 0 }
    }

    subject = Subject { session_id, owner: session.owner }
    (previous, now) = (before.get(session_id) else :unverified, findings.status(session))
    was = if previous != now { previous } else { @last(subject) }
    if now == was { continue }
    @statuses[subject] = now
    notices.push(Notice { subject, was, now })
  }

  notices
}
