// A slow, plain model of the rules, which keeps its own records and shares no logic with the
// program.
import ./records { Part, Repair, Session, Test, microscope_kinds }
import ./samples { hour }

// What one run of `add` is given.
pub data Run {
  tests: List<Test> = [],
  repairs: List<Repair> = [],
  sessions: List<Session> = [],
  may_amend: Bool = true,
  may_add_parts: Bool = true,
}

pub data Model {
  tests: List<Test> = [],
  repairs: List<Repair> = [],
  sessions: List<Session> = [],
  heard: Map<(Text, Text), Text> = Map(),  // The last status that each owner had of each session.
}

// Returns none if the run is refused.
pub fn Model.after(self, run: Run) -> Model? {
  if not run.may_add_parts and not @unseen_names(run).is_empty() { return none }
  @after_ignoring_unseen_names(run)
}

pub fn Model.after_ignoring_unseen_names(self, run: Run) -> Model? {
  var next = Model {
    tests: try merged(@tests, run.tests, run.may_amend, check => check.id),
    repairs: try merged(@repairs, run.repairs, run.may_amend, repair => repair.id),
    sessions: try merged(@sessions, run.sessions, run.may_amend, session => session.id),
    heard: @heard,
  }

  named = next.named()
  for repair in run.repairs {
    is_let_off = run.may_add_parts or repair.is_void or @repairs.has(repair)
    if not is_let_off and repair.parts.any(part => not named.has(part)) { return none }
  }

  if not run.may_add_parts and @strands_a_repair(next) { return none }

  for session in copy next.sessions {
    next.heard[(session.owner, session.id)] = next.status(session)
  }

  next
}

fn Model.named(self) -> List<Part> {
  @tests.flat_map(check => check.parts) + @sessions.flat_map(session => session.parts)
}

pub fn Model.strands_a_repair(self, next: Model) -> Bool {
  (before, now) = (@named(), next.named())
  next.repairs.any(
    repair => not repair.is_void
      and repair.parts.any(part => before.has(part) and not now.has(part))
  )
}

// Returns each name that the run's new or amended tests and sessions would bring in, with the
// record that has it.
pub fn Model.unseen_names(self, run: Run) -> List<(Part, Text)> {
  if @tests.size + @repairs.size + @sessions.size == 0 { return [] }
  tested = run.tests
    .filter(check => check.outcome is not :void and not @tests.has(check))
    .flat_map(check => check.parts.map(part => (part, "test {check.id}")))
  used = run.sessions
    .filter(session => not @sessions.has(session))
    .flat_map(session => session.parts.map(part => (part, "session {session.id}")))
  seen = @parts()
  (tested + used).filter(((part, _)) => not seen.has(part))
}

fn merged<T: Equal + Copy + Owned>(
  saved: [T],
  given: [T],
  may_amend: Bool,
  id_of: fn(T) -> Text,
) -> List<T>? {
  var records = copy saved
  for record in given {
    rivals = if may_amend { copy given } else { given + saved }
    if rivals.any(other => id_of(other) == id_of(record) and other != record) { return none }
    match records.find_where(other => id_of(other) == id_of(record)) {
      some(at) => records[at] = record
      none => records.push(record)
    }
  }

  records
}

pub fn Model.last_heard(self, session: Session) -> Text {
  Text(@heard.get((session.owner, session.id)) else "unverified")
}

pub fn Model.parts(self) -> List<Part> {
  named = @tests.filter(check => check.outcome is not :void).flat_map(check => check.parts)
    + @repairs.filter(repair => not repair.is_void).flat_map(repair => repair.parts)
    + @sessions.flat_map(session => session.parts)
  Set.of(named).keys()
}

pub fn Model.slides(self) -> List<Part> {
  @parts().filter(part => part.kind is :slide).sorted_by(slide => slide.name)
}

pub fn Model.failed_tests(self) -> List<Test> {
  @tests.filter(check => check.outcome is :fail).sorted_by(check => (check.at, check.id))
}

pub fn Model.passes(self, part: Part) -> List<Moment> {
  @tests.filter(check => check.outcome is :pass and check.parts.has(part)).map(check => check.at)
}

pub fn Model.mends(self, part: Part) -> List<Moment> {
  @repairs.filter(repair => not repair.is_void and repair.parts.has(part)).map(repair => repair.at)
}

pub fn Model.retirements(self, part: Part) -> List<Moment> {
  @repairs
    .filter(repair => repair.is_retirement and not repair.is_void and repair.parts.has(part))
    .map(repair => repair.at)
}

pub fn Model.is_retired(self, part: Part) -> Bool {
  uses = @tests.filter(check => check.outcome is not :void).map(check => (check.at, check.parts))
    + @sessions.map(session => (session.start, session.parts))
    + @repairs
      .filter(repair => not repair.is_void and not repair.is_retirement)
      .map(repair => (repair.at, repair.parts))
  @retirements(part).any(retired => not uses.any(((at, parts)) => at > retired and parts.has(part)))
}

fn Model.is_untouched(self, part: Part, from: Moment, until: Moment) -> Bool {
  not @mends(part).any(at => from <= at <= until)
}

pub fn Model.suspects(self, check: Test) -> List<Part> {
  check.parts.filter(
    part => not @passes(part).any(at => at >= check.at and @is_untouched(part, check.at, at))
  )
}

// Returns the failed tests that put the session in doubt through this part.
pub fn Model.doubts(self, part: Part, session: Session) -> List<Test> {
  @tests.filter(check => check.outcome is :fail and check.parts.has(part)).filter(check => {
    suspects = @suspects(check)
    is_apart = (@passes(part) + @mends(part)).any(
      at => session.end <= at < check.at or check.at < at <= session.start
    )
    (suspects.is_empty() or suspects.has(part)) and not is_apart
  })
}

pub fn Model.is_covered(self, part: Part, session: Session) -> Bool {
  passes = @passes(part)
  passes.any(before => passes.any(after => {
    before <= session.start and session.end <= after and @is_untouched(part, before, after)
  }))
}

pub fn Model.status(self, session: Session) -> Text {
  if session.parts.any(part => not @doubts(part, session).is_empty()) { return "in doubt" }
  if session.parts.all(part => @is_covered(part, session)) { "cleared" } else { "unverified" }
}

pub fn Model.slide_state(self, slide: Part) -> Text {
  if @is_retired(slide) { return "retired" }
  unrepaired = @failed_tests().filter(check => @mends(slide).all(at => at < check.at))
  if unrepaired.any(check => @suspects(check) == [slide]) { return "bad" }
  if unrepaired.any(check => @suspects(check).has(slide)) { return "suspect" }
  if @passes(slide).any(passed => @mends(slide).all(at => at < passed)) {
    "good"
  } else {
    "untested"
  }
}

// Returns the model as it would be if this combination passed tomorrow.
pub fn Model.after_passing(self, combination: [Part]) -> Model {
  Model {
    ..self,
    tests: @tests + [Test { id: "next", at: hour(24), parts: combination, outcome: :pass }],
  }
}

// Returns every test that could be made of the microscope's known parts that aren't retired. If
// there's such a slide, each ends with one.
pub fn Model.combinations(self, microscope: Str) -> List<List<Part>> {
  known = @parts().filter(part => part.microscope == microscope and not @is_retired(part))
  var found: List<List<Part>> = [[]]
  for kind in microscope_kinds {
    found =
      found.flat_map(start => known.filter(part => part.kind == kind).map(part => start + [part]))
  }

  slides = @slides().filter(slide => not @is_retired(slide))
  if slides.is_empty() { return found }
  found.flat_map(start => slides.map(slide => start + [slide]))
}

// A pass wouldn't leave any failed test without its last suspect.
pub fn Model.could_pass(self, combination: [Part]) -> Bool {
  after = @after_passing(combination)
  @failed_tests().all(check => after.suspects(check).is_empty() == @suspects(check).is_empty())
}

// It has several suspects, and a pass could still rule one of them out.
pub fn Model.is_open(self, check: Test) -> Bool {
  count = @suspects(check).size
  count > 1 and @after_passing(check.parts).suspects(check).size < count
}

// Returns the suspects of which a single fault would explain the most failures.
pub fn Model.likeliest(self, check: Test) -> List<Part> {
  suspects = @suspects(check)
  most = suspects.map(part => @failures_explained(part, check)).max()
  suspects.filter(part => @failures_explained(part, check) == most)
}

fn Model.failures_explained(self, part: Part, check: Test) -> Int {
  @tests.count(other => {
    other.outcome is :fail
      and other.parts.has(part)
      and @suspects(other).has(part)
      and @mends(part).all(at => (at >= other.at) == (at >= check.at))
  })
}
