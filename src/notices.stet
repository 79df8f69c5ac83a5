// Works out what owners have to be told, from what they were told last.
import json { Json }
import ./findings { Findings, Status }
import ./records { Session }

// The owner is included, so that if a session's owner is corrected, the right person hears too.
pub data Subject { session_id: Text, owner: Text }

pub data Notice { subject: Subject, was: Status, now: Status }

pub type Told { statuses: Map<Subject, Status> = Map() }

pub Told is Json

pub fn Told.new() -> Told { Told {} }

// Every session starts out unverified, which isn't news.
pub fn Told.last(self, subject: Subject) -> Status { @statuses.get(subject) else :unverified }

// Returns what each session's present owner was told last. Between runs, that's its status.
pub fn Told.by_session(self, sessions: Map<Text, Session>) -> Map<Text, Status> {
  var statuses = Map<Text, Status>()
  for session_id, session in sessions {
    statuses[session_id] = @last(Subject { session_id, owner: session.owner })
  }

  statuses
}

pub spec fn is_on_record(sessions: Map<Text, Session>, subject: Subject) -> Bool {
  sessions.get(subject.session_id) is some(session) and session.owner == subject.owner
}

// There's exactly one notice for each change, and none without a change. Each is for the present
// owner of a session on record, so what anyone else was told stays as it was.
pub spec fn is_news(was: Told, now: Told, sessions: Map<Text, Session>, notices: [Notice]) -> Bool {
  is_once_each = every subject: Subject {
    notices.count(notice => notice.subject == subject)
      == if now.last(subject) == was.last(subject) { 0 } else { 1 }
  }

  is_once_each and every notice in notices {
    is_on_record(sessions, notice.subject)
      and notice.was == was.last(notice.subject)
      and notice.now == now.last(notice.subject)
  }
}

pub fn Told.catch_up(edit self, sessions: Map<Text, Session>, findings: Findings) -> List<Notice> {
  // Every owner is up to date afterward.
  claim every session_id, session in sessions {
    @last(Subject { session_id, owner: session.owner }) == findings.status(session)
  }

  claim is_news(old self, self, sessions, result)

  var notices = List<Notice>()
  for session_id, session in sessions {
    // No session comes up twice, so no later step disturbs a notice that's already made.
    invariant every notice in notices { not _rest.has(notice.subject.session_id) }
    invariant is_news(old self, self, sessions, notices)

    subject = Subject { session_id, owner: session.owner }
    (was, now) = (@last(subject), findings.status(session))
    if now == was { continue }
    @statuses[subject] = now
    notices.push(Notice { subject, was, now })
  }

  notices
}
