// Puts failed tests and sessions into words, for reports and for owners' messages.
import ./evidence { Failure, Suspect }
import ./findings { Findings }
import ./records { Part, Session }
import ./wall_clock

// Returns a heading with its entries below it, or nothing if there are no entries.
pub fn section(heading: Str, entries: [Text]) -> Text {
  if entries.is_empty() { return "" }
  "\n{heading} ({entries.size}):\n{entries.join("")}"
}

// Returns one entry of a section: a title, and then a line for each detail.
pub fn entry(title: Str, details: [Text]) -> Text {
  "  {title}\n{details.map(detail => "    {detail}\n").join("")}"
}

pub fn labels(parts: [Part]) -> Text { parts.map(part => part.label()).join(", ") }

pub fn failure_entry(failure: Failure) -> Text {
  check = failure.check
  title = "{check.id} on {check.microscope()} at {wall_clock.format(check.at)}"
  if failure.is_contradictory() {
    unrecorded_slide = if check.parts.any(part => part.is_slide()) { "" } else { "a bad slide, " }
    return entry("{title}: contradictory", [
      "{labels(check.parts)}: all passed then or later, with no repair",
      "look for {unrecorded_slide}an unrecorded repair or a fault that comes and goes",
    ])
  }

  count = failure.suspects.size.with_noun("suspect", "suspects")
  entry("{title}: {count}", failure.suspects.map(suspect => suspect_line(suspect)))
}

fn suspect_line(suspect: Suspect) -> Text {
  onset = match (suspect.last_pass, suspect.last_repair) {
    (some(passed), repaired) if repaired is not some(at) or at < passed =>
      "last known good at {wall_clock.format(passed)}"
    (_, some(repaired)) => "not known good since its repair at {wall_clock.format(repaired)}"
    else => "no earlier pass"
  }

  fate = if suspect.was_retired { "retired" } else { "repaired" }
  ending = suspect.next_repair.map(at => "{fate} at {wall_clock.format(at)}") else "not repaired"
  "{suspect.part.label()}: {onset}; {ending}"
}

// Says what keeps the session from being cleared, and lists its pictures.
pub fn session_entry(session: Session, findings: Findings) -> Text {
  var details = session.parts.filter_map(part => obstacle(part, session, findings))
  if not session.pictures.is_empty() { details.push("pictures: {session.pictures.join(", ")}") }
  entry(session_title(session), details)
}

pub fn session_title(session: Session) -> Text {
  period = "{wall_clock.format(session.start)} to {wall_clock.format(session.end)}"
  "{session.id} by {session.owner} on {session.microscope()}, {period}"
}

fn obstacle(part: Part, session: Session, findings: Findings) -> Text? {
  reason: Text = match findings.standing(part, session) {
    :vouched_for => return none
    :awaiting_test => "waiting for a pass after the session"
    :no_earlier_pass => "no pass before the session"
    :repaired_since_pass(at) =>
      "its repair at {wall_clock.format(at)} leaves no pass on one side of the session"
    :doubted(failed) => {
      failure = findings.failure_blaming(part, failed)
      role = match failure.suspects.size {
        0 => "used in contradictory test"
        1 => "the only suspect in failed test"
        else => "a suspect in failed test"
      }

      "{role} {failure.check.id}"
    }
  }

  "{part.label()}: {reason}"
}
