// What the commands should print and send, worked out from the slow model alone. The reports leave
// out the suggested tests, since several may be equally good.
import ./model { Model, Run }
import ./records { Part, Repair, Session, Test }
import ./samples { hour }

pub fn without_suggestions(report: Str) -> Text {
  (start, some(rest)) = report.cut_text("\nNext tests (") else return report
  start + (rest.cut_text("\n\n").1.map(end => "\n{end}") else "")
}

pub fn run_report(before: Model, run: Run, now: Model) -> Text {
  var text = tally("Tests", before.tests, run.tests, now.tests)
    + tally("Repairs", before.repairs, run.repairs, now.repairs)
    + tally("Sessions", before.sessions, run.sessions, now.sessions)
    + listing("Amended records", amended_records(before, now))
    + listing("Microscopes with parts not seen before", new_parts(before, now))
    + listing("Slides not seen before", new_slides(before, now))
  changed = now.failed_tests().filter(
    check => not before.tests.has(check)
      or dated_suspects(before, check) != dated_suspects(now, check)
  )
  text += listing("Failed tests, new or changed", changed.map(check => failed_test(now, check)))
  for status in ["in doubt", "unverified", "cleared"] {
    entries = now.sessions
      .filter(
        session => now.status(session) == status and status_by_id(before, session.id) != status
      )
      .map(session => if status == "cleared" { title(session) } else { described(now, session) })
    text += listing("Sessions newly {status}", entries)
  }

  text
}

pub fn messages(before: Model, now: Model) -> List<Text> {
  news = now.sessions.filter(session => outdated(before, now, session).size > 0)
  Set.of(news.map(session => session.owner)).keys().map(owner => {
    own = news.filter(session => session.owner == owner)
    count = if own.size == 1 { "1 session has" } else { "{own.size} sessions have" }
    changes = own.map(session => {
      (was, status) = (outdated(before, now, session)[0], now.status(session))
      "\n{session.id} was {was}, and is now {status}. {meaning(status)}\n" + described(now, session)
    })

    "To: {owner}\nSubject: {count} changed status\n{changes.join("")}"
  })
}

pub fn status(model: Model) -> Text {
  [unverified, cleared, in_doubt] = ["unverified", "cleared", "in doubt"].map(
    wanted => with_status(model, wanted)
  ) else panic("there are three")
  "Sessions: {unverified.size} unverified, {cleared.size} cleared, {in_doubt.size} in doubt\n"
    + listing("Failed tests", model.failed_tests().map(check => failed_test(model, check)))
    + listing("Sessions in doubt", in_doubt.map(session => described(model, session)))
    + listing("Sessions unverified", unverified.map(session => described(model, session)))
}

pub fn one_session(model: Model, session: Session) -> Text {
  "{session.id} is {model.status(session)}.\n{described(model, session)}"
}

pub fn pictures(model: Model, owners: [Text] = []) -> Text {
  var text = ""
  for session in with_status(model, "in doubt") {
    if not owners.is_empty() and not owners.any(name => owns(name, session)) { continue }
    for picture in session.pictures { text += "{session.id}\t{session.owner}\t{picture}\n" }
  }

  text
}

pub fn owns(name: Str, session: Session) -> Bool {
  name.lower_ascii() == session.owner.lower_ascii()
}

pub fn slides(model: Model) -> Text {
  var text = ""
  for slide in model.slides() {
    passed = model.passes(slide).max().map(at => clock(at)) else "-"
    text += "{slide.name}\t{model.slide_state(slide)}\t{passed}\n"
  }

  text
}

pub fn suggestion(model: Model, check: Test, combination: [Part]?) -> Text {
  start = "  {check.parts[0].microscope}: "
  parts = combination
    else return "{start}no test of the known parts is likely to narrow down {check.id}\n"
      + way_out(model, check)

  left = model.after_passing(parts).suspects(check)
  ruled_out = model.suspects(check).filter(part => not left.has(part))
  "{start}{names(parts)}\n    a pass would rule out {names(ruled_out)} for {check.id}\n"
    + "    that would leave {names(left)}\n"
}

fn way_out(model: Model, check: Test) -> Text {
  suspects = model.likeliest(check)
    .map(part => if model.is_retired(part) { "{names([part])} (retired)" } else { names([part]) })
  states = model.slides().map(slide => model.slide_state(slide))
  remedy = if states.has("bad") and states.all(state => state is "bad" | "retired") {
    "every slide in use is bad: replace one"
  } else {
    "swap in a spare, or repair one of them"
  }

  "    the likeliest suspects: {suspects.join(", ")}\n    {remedy}, and test again\n"
}

// The random histories keep to whole hours of one day.
pub fn clock(at: Moment) -> Text {
  "2027-01-01 {((at - hour(0)).seconds() / 3600).zero_pad(2)}:00"
}

pub fn listing(heading: Str, entries: [Text]) -> Text {
  if entries.is_empty() { "" } else { "\n{heading} ({entries.size}):\n{entries.join("")}" }
}

fn names(parts: [Part]) -> Text { parts.map(part => "{part.kind.name} {part.name}").join(", ") }

fn tally<T: Equal + Copy>(heading: Str, saved: [T], given: [T], now: [T]) -> Text {
  var text = "{heading}: {now.size - saved.size} new"
  (amended, known) =
    (saved.count(record => not now.has(record)), saved.count(record => given.has(record)))
  if amended > 0 { text += ", {amended} amended" }
  if known > 0 { text += ", {known} already saved" }
  "{text}\n"
}

// This goes by the two histories alone, so no change escapes it, whatever made that change.
pub fn amended_records(before: Model, now: Model) -> List<Text> {
  amended("test", before.tests, now.tests, check => test_row(check))
    + amended("repair", before.repairs, now.repairs, repair => repair_row(repair))
    + amended("session", before.sessions, now.sessions, session => session_row(session))
}

const amendable_columns =
  "microscope owner time start end lamp lens filter detector slide result void retire pictures"

// Each column has its values, and one that's blank is left out.
type Row = Map<Text, List<Text>>

fn amended<T: Equal + Copy>(noun: Str, saved: [T], now: [T], row_of: fn(T) -> Row) -> List<Text> {
  old_rows = saved.filter(record => not now.has(record)).map(record => row_of(record))
  old_rows.sorted_by(row => row["id"]).map(was => {
    row = now.map(record => row_of(record)).first_where(other => other["id"] == was["id"])
      else panic("no record is removed")
    var text = "  {noun} {was["id"][0]}\n"
    for column in amendable_columns.words() {
      if was.get(column) == row.get(column) { continue }
      (from, to) = (was.get(column)?.join(";") else "-", row.get(column)?.join(";") else "-")
      text += "    {column}: was {from}, now {to}\n"
    }

    text
  })
}

fn row_with(id: Str, parts: [Part]) -> Row {
  var row = Row()
  row["id"] = [id]
  for part in parts {
    row.get_or_insert(part.kind.name, []).push(part.name)
    if part.kind is not :slide { row["microscope"] = [part.microscope] }
  }

  row
}

fn test_row(check: Test) -> Row {
  var row = row_with(check.id, check.parts)
  row["time"] = [clock(check.at)]
  row["result"] = [check.outcome.name]
  row
}

fn repair_row(repair: Repair) -> Row {
  var row = row_with(repair.id, repair.parts)
  row["time"] = [clock(repair.at)]
  row["void"] = [if repair.is_void { "yes" } else { "no" }]
  row["retire"] = [if repair.is_retirement { "yes" } else { "no" }]
  row
}

fn session_row(session: Session) -> Row {
  var row = row_with(session.id, session.parts)
  row["owner"] = [session.owner]
  row["start"] = [clock(session.start)]
  row["end"] = [clock(session.end)]
  for picture in session.pictures { row.get_or_insert("pictures", []).push(picture) }
  row
}

fn new_parts(before: Model, now: Model) -> List<Text> {
  seen = before.parts()
  unseen =
    now.parts().filter(part => not seen.has(part)).sorted_by(part => (Int(part.kind), part.name))
  ["north", "south"].filter_map(microscope => {
    own = unseen.filter(part => part.microscope == microscope)
    if own.is_empty() { none } else { "  {microscope}: {names(own)}\n" }
  })
}

fn new_slides(before: Model, now: Model) -> List<Text> {
  seen = before.slides()
  now.slides().filter(slide => not seen.has(slide)).map(slide => "  {slide.name}\n")
}

data Dated {
  part: Part,
  passed: Moment?,
  repaired_before: Moment?,
  repaired_since: Moment?,
  is_retirement: Bool,
}

fn dated_suspects(model: Model, check: Test) -> List<Dated> {
  model.suspects(check).map(part => Dated {
    part,
    passed: model.passes(part).filter(at => at < check.at).max(),
    repaired_before: model.mends(part).filter(at => at < check.at).max(),
    repaired_since: model.mends(part).filter(at => at >= check.at).min(),
    is_retirement: model.retirements(part)
      .any(at => at >= check.at and not model.mends(part).any(earlier => check.at <= earlier < at)),
  })
}

fn failed_test(model: Model, check: Test) -> Text {
  suspects = dated_suspects(model, check)
  var text = "  {check.id} on {check.parts[0].microscope} at {clock(check.at)}: "
  if suspects.is_empty() {
    causes = if check.parts.size == 5 {
      "an unrecorded repair"
    } else {
      "a bad slide, an unrecorded repair"
    }

    return "{text}contradictory\n    {names(check.parts)}: all passed then or later, with no repair\n"
      + "    look for {causes} or a fault that comes and goes\n"
  }

  text += if suspects.size == 1 { "1 suspect\n" } else { "{suspects.size} suspects\n" }
  for suspect in suspects {
    var onset = "no earlier pass", ending = "not repaired"
    if suspect.passed is some(at) { onset = "last known good at {clock(at)}" }
    if suspect.repaired_before is some(at) and (suspect.passed else at) <= at {
      onset = "not known good since its repair at {clock(at)}"
    }

    if suspect.repaired_since is some(at) {
      ending = if suspect.is_retirement {
        "retired at {clock(at)}"
      } else {
        "repaired at {clock(at)}"
      }
    }

    text += "    {names([suspect.part])}: {onset}; {ending}\n"
  }

  text
}

fn status_by_id(model: Model, id: Str) -> Text {
  session = model.sessions.first_where(saved => saved.id == id) else return "unverified"
  model.status(session)
}

// Of the session's last status and the last that its owner heard, returns those that no longer
// hold.
fn outdated(before: Model, now: Model, session: Session) -> List<Text> {
  [status_by_id(before, session.id), before.last_heard(session)].filter(
    status => status != now.status(session)
  )
}

fn with_status(model: Model, wanted: Str) -> List<Session> {
  model.sessions
    .filter(session => model.status(session) == wanted)
    .sorted_by(session => (session.start, session.id))
}

table meaning(status: Str) -> Str {
  "cleared"  => "Every part passed before and after it."
  "in doubt" => "Don't rely on its pictures."
  else       => "No failed test points to it, but the passes don't cover it."
}

fn title(session: Session) -> Text {
  "  {session.id} by {session.owner} on {session.parts[0].microscope}, "
    + "{clock(session.start)} to {clock(session.end)}\n"
}

fn described(model: Model, session: Session) -> Text {
  var text = title(session)
  for part in session.parts {
    if (doubt(model, part, session) else gap(model, part, session)) is some(reason) {
      text += "    {names([part])}: {reason}\n"
    }
  }

  if not session.pictures.is_empty() { text += "    pictures: {session.pictures.join(", ")}\n" }
  text
}

// Names the last failure up to the session's start, or else the first one after that.
fn doubt(model: Model, part: Part, session: Session) -> Text? {
  check = try model.doubts(part, session).min_by(
    check => (check.at > session.start, (check.at - session.start).seconds().abs(), check.id)
  )
  match model.suspects(check) {
    [] => "used in contradictory test {check.id}"
    [_] => "the only suspect in failed test {check.id}"
    else => "a suspect in failed test {check.id}"
  }
}

// Says why the part's passes don't cover the session.
fn gap(model: Model, part: Part, session: Session) -> Text? {
  if model.is_covered(part, session) { return none }
  passed = model.passes(part).filter(at => at <= session.start).max()
    else return "no pass before the session"
  repaired = model.mends(part).filter(at => at >= passed).min()
    else return "waiting for a pass after the session"
  "its repair at {clock(repaired)} leaves no pass on one side of the session"
}
