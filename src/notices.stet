// Works out what owners have to be told, from what they were told last.
import json { Json }
import ./findings { Findings, Status }
import ./records { Session }

// The owner is included, so that if a session's owner is corrected, the right person hears too.
pub data Subject { session_id: Text, owner: Text }

pub data Notice { subject: Subject, was: Status, now: Status }

pub type Told { statuses: Map<Subject, Status> = Map() }

pub Told is Json

pub fn Told.new() -> Told { Told {} }

// Every session starts out unverified, which isn't news.
pub fn Told.last(self, subject: Subject) -> Status { @statuses.get(subject) else :unverified }

pub fn Told.catch_up(edit self, sessions: Map<Text, Session>, findings: Findings) -> List<Notice> {
  // Every owner is up to date afterward.
  claim every session_id, session in sessions {
    @last(Subject { session_id, owner: session.owner }) == findings.status(session)
  }

  // There's exactly one notice for each change, and none without a change.
  claim every subject: Subject {
    result.count(notice => notice.subject == subject)
      == if @last(subject) == (old self).last(subject) { 0 } else { 1 }
  }

  claim every notice in result {
    notice.was == (old self).last(notice.subject) and notice.now == @last(notice.subject)
  }

  var notices = List<Notice>()
  for session_id, session in sessions {
    subject = Subject { session_id, owner: session.owner }
    (was, now) = (@last(subject), findings.status(session))
    if now == was { continue }
    @statuses[subject] = now
    notices.push(Notice { subject, was, now })
  }

  notices
}
