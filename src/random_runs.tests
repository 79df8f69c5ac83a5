// Random histories, as the runs that would build them. Records come in any order of time, and with
// two parts of each kind and a few hours, they often overlap and tie.
import random { Rng }
import ./model { Model, Run }
import ./model_texts { amended_records }
import ./records { Kind, Outcome, Part, Repair, Session, Test, microscope_kinds, slide_named }
import ./samples { hour, imaged, repaired, retired, tested }

pub type Hour = Int where 0 <= it <= 7
pub type Combination = Int where 0 <= it <= 15
pub type Length = Int where 1 <= it <= 3

pub type Step =
  | pass(Hour, Combination)
  | pass_everything(Hour)
  | fail(Hour, Combination)
  | void_failure(Hour, Combination)
  | repair(Hour, Kind)
  | retire(Hour, Kind, is_spare: Bool)
  | session(Hour, Length, Combination)

pub type Steps = List<Step> where it.size <= 16

// Gives the combination as the samples write it, from "aaaa" for 0 to "bbbb" for 15.
fn spelled(combination: Combination) -> Text {
  (combination + 16).to_radix(2, 5)[1..].replace("0", "a").replace("1", "b")
}

// One owner on one microscope, a step in each run. If these fail, they shrink to a short example.
pub fn simple_runs(steps: [Step]) -> List<Run> { steps.map(step => run_of(step)) }

fn run_of(step: Step) -> Run {
  match step {
    :pass(at, used) => Run { tests: [tested(at, spelled(used), :pass)] }
    :pass_everything(at) => Run { tests: [tested(at, "aaaa", :pass), tested(at, "bbbb", :pass)] }
    :fail(at, used) => Run { tests: [tested(at, spelled(used), :fail)] }
    :void_failure(at, used) => Run {
      tests: [Test { ..tested(at, spelled(used), :fail), outcome: :void }],
    }
    :repair(at, kind) => Run { repairs: [repaired(at, kind, "a")] }
    :retire(at, kind, is_spare) => Run {
      repairs: [retired(at, kind, if is_spare { "b" } else { "a" })],
    }
    :session(at, length, used) => Run { sessions: [imaged(at, at + length, spelled(used))] }
  }
}

// Two of them differ only in case, and one's name begins another's.
pub const owners: List<Text> = ["Ana", "ana", "Anabel", "Ben"]

// Several owners on two microscopes whose parts have the same names. A run mixes new, repeated and
// corrected records of every kind, and some runs have to be refused. Half of the histories have
// slides, which travel between the microscopes, and which some tests leave out. Half have
// retirements.
pub fn busy_runs(seed: u64) -> List<Run> {
  var dice = Dice {
    rng: random.new(seed),
    trouble: if seed % 2 == 0 { 0.2 } else { 0.7 },
    has_slides: seed % 4 >= 2,
    has_retirements: seed % 8 >= 4,
  }

  var saved = Model {}, runs = List<Run>()
  for _ in 0..10 {
    run = dice.run(saved)
    if saved.after(run) is some(next) { saved = next }
    runs.push(run)
  }

  for repair in dice.rng.sample(saved.repairs, 1) {
    runs.push(Run { ..renaming(repair.parts[0], saved), may_add_parts: dice.rng.chance(0.3) })
  }

  runs
}

// Corrects the part's name in every test and session, but not in its repairs.
fn renaming(wrong: Part, saved: Model) -> Run {
  Run {
    tests: saved.tests.map(check => Test { ..check, parts: renamed(wrong, check.parts) }),
    sessions: saved.sessions.map(used => Session { ..used, parts: renamed(wrong, used.parts) }),
  }
}

fn renamed(wrong: Part, parts: [Part]) -> List<Part> {
  parts.map(part => if part == wrong { Part { ..part, name: "{part.name}2" } } else { part })
}

type Dice {
  rng: Rng,
  trouble: F64,  // How likely a new test is not to pass.
  has_slides: Bool,
  has_retirements: Bool,
}

fn Dice.run(edit self, saved: Model) -> Run {
  var run = Run { may_amend: @rng.chance(0.7), may_add_parts: @rng.chance(0.5) }

  // Each kind is numbered from 0, so a test, a repair and a session may have the same id.
  var checks = List.filled_by(@rng.below(4), _ => @check(""))
  if @rng.chance(0.5) { checks += @clean_round() }
  for count, check in checks {
    run.tests.push(Test { ..check, id: "{saved.tests.size + count}" })
  }

  for count in 0..@pick([0, 0, 1, 2]) { run.repairs.push(@repair("{saved.repairs.size + count}")) }
  for count in 0..@rng.below(3) { run.sessions.push(@session("{saved.sessions.size + count}")) }

  odds_of_change = if run.may_amend { 0.6 } else { 0.15 }

  // A failed test is often the one that's corrected, or few sessions in doubt would be cleared.
  failures = saved.tests.filter(check => check.outcome is :fail)
  candidates = if failures.is_empty() or @rng.chance(0.5) { saved.tests } else { failures }
  for check in @rng.sample(candidates, 1) {
    run.tests.push(if @rng.chance(odds_of_change) { @corrected_test(check) } else { check })
  }

  for repair in @rng.sample(saved.repairs, 1) {
    run.repairs.push(if @rng.chance(odds_of_change) { @corrected_repair(repair) } else { repair })
  }

  // Likewise a cleared session, or few would stop being cleared.
  cleared = saved.sessions.filter(session => saved.last_heard(session) == "cleared")
  sessions = if cleared.is_empty() or @rng.chance(0.5) { saved.sessions } else { cleared }
  for session in @rng.sample(sessions, 1) {
    for _ in 0..@pick([1, 1, 1, 1, 1, 2]) {
      run.sessions.push(
        if @rng.chance(odds_of_change) { @corrected_session(session) } else { session }
      )
    }
  }

  // Most new names are meant, or few histories would grow.
  if not saved.unseen_names(run).is_empty() and @rng.chance(0.6) { run.may_add_parts = true }
  run
}

fn Dice.pick<T: Copy>(edit self, choices: [T]) -> T { choices[@rng.below(choices.size)] }

fn Dice.time(edit self) -> Moment { hour(@rng.below(10)) }

fn Dice.combination(edit self) -> List<Part> {
  microscope = Text(@pick(["north", "north", "south"]))
  microscope_kinds.map(kind => Part { microscope, kind, name: @pick(["a", "b"]) })
}

fn Dice.combination_to_test(edit self) -> List<Part> {
  var parts = @combination()
  if @has_slides and @rng.chance(0.8) { parts.push(slide_named(@pick(["a", "b", "d"]))) }
  parts
}

fn spare_for(part: Part) -> Part {
  Part { ..part, name: if part.name == "a" { "b" } else { "a" } }
}

// Every part of a microscope passes, often first or last thing, or few sessions would be cleared.
fn Dice.clean_round(edit self) -> List<Test> {
  at = if @rng.chance(0.5) { hour(@pick([0, 11])) } else { @time() }
  check = Test { id: "", at, parts: @combination_to_test(), outcome: :pass }
  [check, Test { ..check, parts: check.parts.map(part => spare_for(part)) }]
}

fn Dice.check(edit self, id: Str) -> Test {
  outcome = if @rng.chance(@trouble) { @pick([Outcome.fail, :fail, :void]) } else { Outcome.pass }
  Test { id, at: @time(), parts: @combination_to_test(), outcome }
}

fn Dice.repair(edit self, id: Str) -> Repair {
  var parts = @rng.sample(@combination_to_test(), @pick([1, 1, 2]))
  if @rng.chance(0.25) { parts[0].name = "c" }  // No test or session names this one.
  parts.sort_by(part => Int(part.kind))
  is_retirement = @has_retirements and @rng.chance(0.6)

  // Many come last thing, or few parts would stay retired.
  at = if is_retirement and @rng.chance(0.5) { hour(11) } else { @time() }
  Repair { id, at, parts, is_void: @rng.chance(0.2), is_retirement }
}

fn Dice.session(edit self, id: Str) -> Session {
  start = @time()
  var parts = @combination()
  if @rng.chance(0.4) { parts.push(spare_for(@pick(parts))) }
  Session {
    id,
    owner: @pick(owners),
    start,
    end: start + 1h * @pick([1, 1, 2, 3]),
    parts: parts.sorted_by(part => (Int(part.kind), part.name)),
    pictures: ["fin", "eye"][..@rng.below(3)].map(subject => "{subject}-{id}.tif"),
  }
}

fn Dice.corrected_test(edit self, check: Test) -> Test {
  if @rng.chance(0.5) { Test { ..check, outcome: @pick(Outcome.all) } } else { @check(check.id) }
}

fn Dice.corrected_repair(edit self, repair: Repair) -> Repair {
  if @rng.chance(0.3) { return @repair(repair.id) }
  if @has_retirements and @rng.chance(0.5) {
    Repair { ..repair, is_retirement: not repair.is_retirement }
  } else {
    Repair { ..repair, is_void: not repair.is_void }
  }
}

fn Dice.corrected_session(edit self, session: Session) -> Session {
  if @rng.chance(0.5) { Session { ..session, owner: @pick(owners) } } else { @session(session.id) }
}

test "the busy runs amend every column of every kind of record" {
  var columns = Map<Text, Set<Text>>()
  for seed in 0..100 {
    var saved = Model {}
    for run in busy_runs(u64(seed)) {
      now = saved.after(run) else continue
      for entry in amended_records(saved, now) {
        [title, ..] = entry.words().list() else panic("an entry has a title")
        changed = entry.lines()[1..].map(line => Text(line.trim().cut(':').0))
        columns.get_or_insert(title, Set()).extend(changed)
      }

      saved = now
    }
  }

  (noun, own_columns) = each(
    ("test", "time slide result"),
    ("repair", "time slide void retire"),
    ("session", "owner start end pictures"),
  )
  expected = "microscope lamp lens filter detector {own_columns}"
  expect columns[noun] == Set.of(expected.words().map(column => Text(column)))
}

test "the busy runs reach each case that they're meant to" {
  var reached = Map<Text, Int>()
  for seed in 0..100 {
    var saved = Model {}
    for run in busy_runs(u64(seed)) {
      for name in cases_in(saved, run) { reached.increment(name) }
      if saved.after(run) is some(next) { saved = next }
    }
  }

  expect reached.keys().filter(name => reached[name] >= 15).sorted() == [
    "a contradictory test",
    "a contradictory test with a slide",
    "a part that came back",
    "a repair of a new part",
    "a retired part where a test is wanted",
    "a slide that's bad",
    "a slide that's good",
    "a slide that's retired",
    "a slide that's suspect",
    "a slide that's untested",
    "a stranded repair",
    "a suspect that was retired",
    "a void repair",
    "an unseen name in a session",
    "an unseen name in a test",
    "cleared to in doubt",
    "cleared to unverified",
    "cleared with two parts of a kind",
    "failures on both microscopes",
    "in doubt to cleared",
    "in doubt to unverified",
    "news for several owners",
    "refused with --amend",
    "refused without --amend",
    "refused without --new-parts",
    "unverified to cleared",
    "unverified to in doubt",
  ]
}

// A case's name, and whether a run reaches it.
type Case = (Text, Bool)

fn cases_in(saved: Model, run: Run) -> List<Text> {
  var cases = intake_cases(saved, run)
  if saved.after(run) is some(now) {
    cases += session_cases(saved, now) + failure_cases(now) + part_cases(now)
  }

  cases.filter(((_, is_reached)) => is_reached).map(((name, _)) => name)
}

fn intake_cases(saved: Model, run: Run) -> List<Case> {
  with_new_parts = saved.after(Run { ..run, may_add_parts: true })
  has_conflict = with_new_parts is none
  needs_new_parts = not has_conflict and saved.after(Run { ..run, may_add_parts: false }) is none
  has_bad_name = needs_new_parts and not run.may_add_parts
  is_accepted = not has_conflict and not has_bad_name
  unseen_in = saved.unseen_names(run).map(((_, record)) => Text(record.cut(' ').0))
  [
    ("refused with --amend", has_conflict and run.may_amend),
    ("refused without --amend", has_conflict and not run.may_amend),
    ("refused without --new-parts", has_bad_name),
    ("an unseen name in a test", has_bad_name and unseen_in.has("test")),
    ("an unseen name in a session", has_bad_name and unseen_in.has("session")),
    ("a stranded repair", with_new_parts is some(next) and saved.strands_a_repair(next)),
    ("a repair of a new part", is_accepted and needs_new_parts and unseen_in.is_empty()),
    ("a void repair", is_accepted and run.repairs.any(repair => repair.is_void)),
  ]
}

fn session_cases(saved: Model, now: Model) -> List<Case> {
  changed = now.sessions.filter(session => saved.last_heard(session) != now.status(session))
  cleared = changed.filter(session => now.status(session) == "cleared")
  changed.map(session => ("{saved.last_heard(session)} to {now.status(session)}", true)) + [
    ("news for several owners", Set.of(changed.map(session => session.owner)).size > 1),
    ("cleared with two parts of a kind", cleared.any(session => session.parts.size > 4)),
  ]
}

fn failure_cases(now: Model) -> List<Case> {
  failed = now.failed_tests()
  contradictory = failed.filter(check => now.suspects(check).is_empty())
  microscopes = Set.of(failed.map(check => check.parts[0].microscope))
  has_retired_suspect = failed.any(
    check => now.suspects(check).any(part => now.retirements(part).any(at => at >= check.at))
  )
  [
    ("a contradictory test", not contradictory.is_empty()),
    ("a contradictory test with a slide", contradictory.any(check => check.parts.size == 5)),
    ("failures on both microscopes", microscopes.size > 1),
    ("a suspect that was retired", has_retired_suspect),
  ]
}

fn part_cases(now: Model) -> List<Case> {
  wanted =
    now.failed_tests().filter(check => now.is_open(check)).map(check => check.parts[0].microscope)
  ever_retired = now.parts().filter(part => not now.retirements(part).is_empty())
  still_retired = ever_retired.filter(part => now.is_retired(part))
  is_missed = still_retired.any(part => wanted.has(part.microscope))
  now.slides().map(slide => ("a slide that's {now.slide_state(slide)}", true)) + [
    ("a part that came back", still_retired.size < ever_retired.size),
    ("a retired part where a test is wanted", is_missed),
  ]
}
