// Suggests the test that would best separate each microscope's remaining suspects.
//
// One fault is likelier than several, so a failed test's likeliest suspects are those that would
// explain the most failures. The best test uses half of them, which halves them whatever its
// result.
import ./definitions { is_retired, is_ruled_out }
import ./evidence { Failure, Suspect, is_diagnosis }
import ./findings { Findings }
import ./records { Kind, Part, Repair, Session, Test, microscope_kinds }
import ./retirements { retired_parts }

pub data Advice {
  failure: Failure,
  likeliest: List<Part>,
  plan: Plan?,  // None if no combination of the parts in use would help.
}

pub data Plan {
  combination: List<Part>,
  on_trial: List<Part>,  // The failure's suspects that a pass would rule out.
  merit: Merit,
}

// Compared field by field, and greater is better.
pub data Merit {
  split: Int,  // How many of the likeliest suspects are on the smaller side.
  // Less than 0 if the other parts are suspects elsewhere, and could muddle the result.
  trust: Int,
  tried: Int,  // How many suspects are on trial.
}

pub Merit is Ordered

// The parts on trial are just the unrepaired suspects that the test uses. That's at least one
// suspect, and not all of them.
spec fn separates(plan: Plan, failure: Failure) -> Bool {
  plan.on_trial.size > 0
    and (every part in plan.on_trial {
      any suspect in failure.suspects { suspect.part == part }
    })
    and (any suspect in failure.suspects { not plan.on_trial.has(suspect.part) })
    and every suspect in failure.suspects {
      plan.on_trial.has(suspect.part)
        == (suspect.next_repair is none and plan.combination.has(suspect.part))
    }
}

// If the test is run after all that's on record, its pass rules out just the suspects on trial.
pub proof fn a_pass_rules_out_what_it_says(
  tests: [Test],
  repairs: [Repair],
  failure: Failure,
  plan: Plan,
  next: Test,
) {
  require is_diagnosis(tests, repairs, failure) and separates(plan, failure)
  require next.parts == plan.combination and next.outcome is :pass
  require next.at >= failure.check.at and every repair in repairs { repair.at <= next.at }

  claim every suspect in failure.suspects {
    is_ruled_out(tests + [next], repairs, suspect.part, failure.check.at)
      == plan.on_trial.has(suspect.part)
  }
}

// Returns advice for each microscope that has a failure left to narrow down.
pub fn advise(
  findings: Findings,
  seen_parts: [Part],
  sessions: Map<Text, Session>,
) -> List<Advice> {
  claim every advice in result {
    findings.failures.has(advice.failure)
      and (advice.plan is not some(plan) or separates(plan, advice.failure))
  }

  // Nobody is asked to test with anything that's retired.
  claim every advice in result {
    advice.plan is not some(plan) or every part in plan.combination {
      not is_retired(findings.evidence.tests, findings.evidence.repairs, sessions, part)
    }
  }

  // A suspect is only put on trial if it's had no repair since, so only spares could be retired.
  prove every failure in findings.failures {
    every suspect in failure.suspects {
      if is_testable(suspect) {
        not is_retired(findings.evidence.tests, findings.evidence.repairs, sessions, suspect.part)
      }
    }
  }

  retired = retired_parts(findings.evidence, sessions)
  planner = Planner.of(findings, seen_parts.filter(part => not retired.has(part)))

  // A test uses one part of each kind, so any set of its suspects fits into one combination.
  prove every failure in findings.failures { has_one_of_a_kind(failure) }

  open = findings.failures
    .filter(failure => is_open(failure))
    .group_by(failure => Text(failure.check.microscope()))
  prove every _, failures in open {
    every failure in failures { findings.failures.has(failure) }
  }

  all_advice = open.filter_map((_, failures) => planner.best_advice(failures))
  prove every advice in all_advice {
    findings.failures.has(advice.failure)
      and (advice.plan is not some(plan) or planner.can_supply(plan, advice.failure))
  }

  prove every part: Part {
    if planner.has_spare(part) { not retired.has(part) }
  }

  prove every advice in all_advice {
    advice.plan is not some(plan) or every part in plan.combination { not retired.has(part) }
  }

  all_advice
}

spec fn has_one_of_a_kind(failure: Failure) -> Bool {
  every one in failure.suspects {
    every other in failure.suspects { one.part.kind != other.part.kind or one == other }
  }
}

fn merit_of(advice: Advice) -> Merit {
  advice.plan?.merit else Merit { split: 0, trust: 0, tried: 0 }
}

// Once a suspect has been repaired, no test can say what state it was in.
fn is_testable(suspect: Suspect) -> Bool { suspect.next_repair is none }

fn is_open(failure: Failure) -> Bool {
  failure.suspects.size > 1 and failure.suspects.any(suspect => is_testable(suspect))
}

type Planner {
  // How many failures each suspect would explain. A part counts afresh after each repair.
  explained: Map<(Part, Moment?), Int>,
  // Sets of parts, in order of kind, of which at least one is known to be broken still.
  bound_to_fail: Set<List<Part>>,
  // The parts in use, by microscope and kind: the least suspected first, and then the latest to
  // pass.
  stock: Map<(Text, Kind), List<Part>>,
}

fn Planner.of(findings: Findings, usable_parts: [Part]) -> Planner {
  claim every part: Part {
    if result.has_spare(part) { usable_parts.has(part) }
  }

  var planner = Planner { explained: Map(), bound_to_fail: Set(), stock: Map() }
  for failure in findings.failures {
    for suspect in failure.suspects {
      planner.explained.increment((suspect.part, suspect.next_repair))
    }

    if not failure.is_contradictory() and failure.suspects.all(suspect => is_testable(suspect)) {
      planner.bound_to_fail.add(failure.suspects.map(suspect => suspect.part))
    }
  }

  by_preference = usable_parts.sorted_by(part => {
    last_pass = findings.evidence.pass_times.last(part)
    (planner.suspicion(part), last_pass is none, -(last_pass?.ms() else 0), part.name[..])
  })

  planner.stock = by_preference.group_by(part => (part.microscope, part.kind))
  prove every _, spares in planner.stock {
    every part in spares { by_preference.has(part) }
  }

  planner
}

spec fn Planner.has_spare(self, part: Part) -> Bool {
  any _, spares in @stock { spares.has(part) }
}

spec fn Planner.can_supply(self, plan: Plan, failure: Failure) -> Bool {
  every part in plan.combination {
    @has_spare(part)
      or any suspect in failure.suspects { suspect.part == part and is_testable(suspect) }
  }
}

// A slide belongs to no microscope, and any of them can use it.
fn Planner.spares(self, microscope: Str, kind: Kind) -> [Part] {
  home = if kind is :slide { "" } else { microscope }
  @stock.get((home, kind)) else []
}

fn Planner.suspicion(self, part: Part) -> Int { @explained.get((part, none)) else 0 }

fn Planner.best_advice(self, failures: [Failure]) -> Advice? {
  proved require every failure in failures { has_one_of_a_kind(failure) }
  claim if result is some(advice) {
    failures.has(advice.failure)
      and (advice.plan is not some(plan) or separates(plan, advice.failure))
      and (advice.plan is not some(plan) or @can_supply(plan, advice.failure))
  }

  failures
    .map(failure => @consider(failure))
    .max_by(advice => (advice.plan is not none, merit_of(advice), advice.failure.check.at))
}

// Tries putting each set of the failure's suspects on trial, and keeps the best plan.
fn Planner.consider(self, failure: Failure) -> Advice {
  proved require has_one_of_a_kind(failure)

  claim result.failure == failure
  claim if result.plan is some(plan) { separates(plan, failure) and @can_supply(plan, failure) }

  likeliest = @likeliest_suspects(failure)
  testable = failure.suspects.filter(suspect => is_testable(suspect)).map(suspect => suspect.part)
  plans = subsets(testable).filter_map(on_trial => {
    // A test of all the likeliest suspects would probably just fail again.
    if on_trial.is_empty() or likeliest.all(part => on_trial.has(part)) { return none }

    trial = Trial { microscope: failure.check.microscope(), on_trial, testable }
    if @is_hopeless(trial) { return none }
    combination = try @complete([], trial)
    plan = Plan { combination, on_trial, merit: @merit(combination, on_trial, likeliest) }
    prove every part in on_trial { testable.has(part) and plan.combination.has(part) }
    prove separates(plan, failure)
    prove @can_supply(plan, failure)
    plan
  })

  prove every plan in plans { separates(plan, failure) }
  Advice { failure, likeliest, plan: plans.max_by(plan => plan.merit) }
}

fn Planner.likeliest_suspects(self, failure: Failure) -> List<Part> {
  claim every part in result {
    any suspect in failure.suspects { suspect.part == part }
  }

  counts = failure.suspects.map(suspect => @explained[(suspect.part, suspect.next_repair)])
  var likeliest = List<Part>()
  for at, suspect in failure.suspects {
    if counts[at] == counts.max() { likeliest.push(suspect.part) }
  }

  likeliest
}

fn Planner.merit(self, combination: [Part], on_trial: [Part], likeliest: [Part]) -> Merit {
  inside = likeliest.count(part => on_trial.has(part))
  others = combination.filter(part => not on_trial.has(part))
  Merit {
    split: min(inside, likeliest.size - inside),
    trust: -others.sum(part => @suspicion(part)),
    tried: on_trial.size,
  }
}

// What a search looks for: a test on this microscope that could pass, and whose only parts from
// `testable` are those on trial.
type Trial { microscope: Str, on_trial: [Part], testable: [Part] }

// This only saves time. It spots two dead ends that `complete` would reach again for every
// combination of the earlier kinds: a kind whose parts are all retired, and no slide that would do.
fn Planner.is_hopeless(self, trial: Trial) -> Bool {
  Trial { microscope, on_trial, testable } = trial
  if microscope_kinds.any(kind => @spares(microscope, kind).is_empty()) { return true }
  if on_trial.any(part => part.is_slide()) { return @has_to_fail(on_trial) }

  slides = @spares(microscope, :slide)
  not slides.is_empty()
    and slides.all(slide => testable.has(slide) or @has_to_fail(on_trial + [slide]))
}

// The parts have to be in order of kind.
fn Planner.has_to_fail(self, parts: [Part]) -> Bool {
  subsets(parts).any(subset => @bound_to_fail.has(subset))
}

// Extends `chosen`, a kind at a time, to the first test that fits the trial.
fn Planner.complete(self, chosen: [Part], trial: Trial) -> List<Part>? {
  proved require every one in trial.on_trial {
    every other in trial.on_trial { one.kind != other.kind or one == other }
  }

  claim if result is some(combination) {
    (every part in chosen { combination.has(part) })
      and (every part in trial.on_trial { Int(part.kind) < chosen.size or combination.has(part) })
      and every part in combination {
        chosen.has(part) or trial.on_trial.has(part) or not trial.testable.has(part)
      }
  }

  claim if result is some(combination) {
    every part in combination {
      chosen.has(part) or trial.on_trial.has(part) or @has_spare(part)
    }
  }

  if @has_to_fail(chosen) { return none }
  kind = Kind.all.get(chosen.size) else return chosen
  if trial.on_trial.first_where(part => part.kind == kind) is some(suspect) {
    return @complete(chosen + [suspect], trial)
  }

  // Until a slide has been seen, or if all are retired, tests are suggested without one.
  spares = @spares(trial.microscope, kind)
  if kind is :slide and spares.is_empty() { return chosen }

  for spare in spares {
    if trial.testable.has(spare) { continue }
    if @complete(chosen + [spare], trial) is some(combination) { return combination }
  }

  none
}

// Each subset keeps the order of `parts`.
fn subsets(parts: [Part]) -> List<List<Part>> {
  claim every subset in result {
    every part in subset { parts.has(part) }
  }

  var found: List<List<Part>> = [[]]
  for part in parts { found += found.map(subset => subset + [part]) }
  found
}
