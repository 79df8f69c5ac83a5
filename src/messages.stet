// Words a run's notices as one message for each owner.
import ./findings { Findings, Status }
import ./notices { Notice }
import ./records { Session }
import ./wording { session_entry }

pub fn compose(notices: [Notice], sessions: Map<Text, Session>, findings: Findings) -> List<Text> {
  notices.group_by(notice => notice.subject.owner).map((owner, own) => {
    count = own.size.with_noun("session has", "sessions have")
    var message = "To: {owner}\nSubject: {count} changed status\n"
    for notice in own {
      id = notice.subject.session_id
      message += "\n{id} was {notice.was.label}, and is now {notice.now.label}. {advice(notice.now)}\n"
      message += session_entry(sessions[id], findings)
    }

    message
  })
}

table advice(status: Status) -> Str {
  :cleared    => "Every part passed before and after it."
  :in_doubt   => "Don't rely on its pictures."
  :unverified => "No failed test points to it, but the passes don't cover it."
}
