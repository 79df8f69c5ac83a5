// Words a run's notices as one message for each owner.
import ./findings { Findings, Status }
import ./notices { Notice, is_on_record }
import ./records { Session }
import ./wording { session_entry }

pub fn compose(notices: [Notice], sessions: Map<Text, Session>, findings: Findings) -> List<Text> {
  proved require every notice in notices { is_on_record(sessions, notice.subject) }

  // Each notice is in a message to its owner, and there are only as many messages as owners.
  claim every notice in notices {
    any message in result { tells(message, notice) }
  }

  claim result.size == notices.group_by(notice => notice.subject.owner).size

  notices
    .group_by(notice => notice.subject.owner)
    .map((owner, own) => message_to(owner, own, sessions, findings))
}

pub spec fn tells(message: Str, notice: Notice) -> Bool {
  message.starts_with("To: {notice.subject.owner}\n")
    and message.contains(
      "\n{notice.subject.session_id} was {notice.was.label}, and is now {notice.now.label}. "
    )
}

fn message_to(
  owner: Str,
  notices: [Notice],
  sessions: Map<Text, Session>,
  findings: Findings,
) -> Text {
  // Nobody gets an empty message, or hears about someone else's session.
  proved require notices.size > 0
  proved require every notice in notices {
    notice.subject.owner == owner and is_on_record(sessions, notice.subject)
  }

  claim every notice in notices { tells(result, notice) }

  count = notices.size.with_noun("session has", "sessions have")
  var message = "To: {owner}\nSubject: {count} changed status\n"
  for done, notice in notices {
    invariant every earlier in notices[..done] { tells(message, earlier) }

    id = notice.subject.session_id
    message += "\n{id} was {notice.was.label}, and is now {notice.now.label}. {advice(notice.now)}\n"
    message += session_entry(sessions[id], findings)
  }

  message
}

table advice(status: Status) -> Str {
  :cleared    => "Every part passed before and after it."
  :in_doubt   => "Don't rely on its pictures."
  :unverified => "No failed test points to it, but the passes don't cover it."
}
