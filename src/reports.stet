// What each command prints.
import ./findings { Findings, Status }
import ./intake { Tallies, Tally }
import ./planner { Advice, Plan }
import ./records { Part, Records, Session }
import ./retirements { retired_parts }
import ./slides
import ./wall_clock
import ./wording { entry, failure_entry, labels, section, session_entry, session_title }

pub fn status(records: Records, findings: Findings) -> Text {
  sessions = records.sessions.values().sorted_by(session => (session.start, session.id[..]))
  by_status = sessions.group_by(session => findings.status(session))
  counts = Status.all.map(status => "{by_status.get(status)?.size else 0} {status.label}")
  var text = "Sessions: {counts.join(", ")}\n"
  text += section("Failed tests", findings.failures.map(failure => failure_entry(failure)))
  for status in [Status.in_doubt, Status.unverified] {
    listed = by_status.get(status) else continue
    entries = listed.map(session => session_entry(session, findings))
    text += section("Sessions {status.label}", entries)
  }

  text + next_tests(records.parts(), records.sessions, findings)
}

pub fn one_session(session: Session, findings: Findings) -> Text {
  "{session.id} is {findings.status(session).label}.\n{session_entry(session, findings)}"
}

// Each line has a session, its owner and a picture, with tabs between them.
pub fn pictures_in_doubt(sessions: [Session], findings: Findings) -> Text {
  sessions
    .filter(session => findings.status(session) is :in_doubt)
    .sorted_by(session => (session.start, session.id[..]))
    .flat_map(
      session => session.pictures.map(picture => "{session.id}\t{session.owner}\t{picture}\n")
    )
    .join("")
}

// Each line has a slide, its state and its latest pass, with tabs between them.
pub fn slide_states(records: Records, findings: Findings) -> Text {
  seen = records.parts().keys().filter(part => part.is_slide()).sorted_by(slide => slide.name[..])
  states = slides.states(seen, findings)
  var text = ""
  for index, slide in seen {
    latest_pass = findings.evidence.pass_times.last(slide).map(at => wall_clock.format(at)) else "-"
    text += "{slide.name}\t{states[index].name}\t{latest_pass}\n"
  }

  text
}

pub fn next_tests(parts: Set<Part>, sessions: Map<Text, Session>, findings: Findings) -> Text {
  all_advice = planner.advise(findings, parts.keys(), sessions)

  // Only an entry with no test needs these, so most reports needn't work them out.
  is_stuck = all_advice.any(advice => advice.plan is none)
  retired = if is_stuck { retired_parts(findings.evidence, sessions) } else { Set<Part>() }
  needs_a_slide =
    is_stuck and slides.are_all_in_use_bad(parts.keys().filter(part => part.is_slide()), findings)
  section("Next tests", all_advice.map(advice => match advice.plan {
    some(plan) => plan_entry(advice, plan)
    none => no_test_entry(advice, retired, needs_a_slide)
  }))
}

fn no_test_entry(advice: Advice, retired: Set<Part>, needs_a_slide: Bool) -> Text {
  check = advice.failure.check
  suspects = advice.likeliest.map(part => if retired.has(part) {
    "{part.label()} (retired)"
  } else {
    part.label()
  })

  remedy = if needs_a_slide {
    "every slide in use is bad: replace one, and test again"
  } else {
    "swap in a spare, or repair one of them, and test again"
  }

  entry("{check.microscope()}: no test of the known parts is likely to narrow down {check.id}", [
    "the likeliest suspects: {suspects.join(", ")}",
    remedy,
  ])
}

fn plan_entry(advice: Advice, plan: Plan) -> Text {
  check = advice.failure.check
  left =
    advice.failure.suspects.map(suspect => suspect.part).filter(part => not plan.on_trial.has(part))
  entry("{check.microscope()}: {labels(plan.combination)}", [
    "a pass would rule out {labels(plan.on_trial)} for {check.id}",
    "that would leave {labels(left)}",
  ])
}

pub fn intake_summary(tallies: Tallies) -> Text {
  tally_line("Tests", tallies.tests)
    + tally_line("Repairs", tallies.repairs)
    + tally_line("Sessions", tallies.sessions)
}

fn tally_line<T>(heading: Str, tally: Tally<T>) -> Text {
  amended = if tally.amended.size > 0 { ", {tally.amended.size} amended" } else { "" }
  repeated = if tally.already_saved > 0 { ", {tally.already_saved} already saved" } else { "" }
  "{heading}: {tally.new} new{amended}{repeated}\n"
}

// A misspelled name would hide a repair or a failure from the real part, and shows up here.
pub fn new_parts(seen_before: Set<Part>, seen: Set<Part>) -> Text {
  parts = seen.difference(seen_before)
    .keys()
    .sorted_by(part => (part.microscope[..], Int(part.kind), part.name[..]))
  entries = parts
    .filter(part => not part.is_slide())
    .group_by(part => part.microscope)
    .map((microscope, own) => entry("{microscope}: {labels(own)}", []))
  slides = parts.filter(part => part.is_slide()).map(slide => entry(slide.name, []))
  section("Microscopes with parts not seen before", entries)
    + section("Slides not seen before", slides)
}

pub fn changed_failures(before: Findings, now: Findings) -> Text {
  earlier = Map.of(before.failures, failure => (failure.check.id, failure))
  changed = now.failures.filter(failure => earlier.get(failure.check.id) != failure)
  section("Failed tests, new or changed", changed.map(failure => failure_entry(failure)))
}

// This can't go by the notices, since a corrected owner starts from what they were told themselves.
pub fn changed_sessions(
  was: Map<Text, Status>,
  now: Map<Text, Status>,
  sessions: Map<Text, Session>,
  findings: Findings,
) -> Text {
  changed = now.keys().filter(id => now[id] != (was.get(id) else :unverified))
  var text = ""
  for status in [Status.in_doubt, Status.unverified, Status.cleared] {
    entries = changed.filter(id => now[id] == status).map(id => {
      session = sessions[id]
      if status is :cleared {
        entry(session_title(session), [])
      } else {
        session_entry(session, findings)
      }
    })

    text += section("Sessions newly {status.label}", entries)
  }

  text
}
