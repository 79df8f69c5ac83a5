// Suggests the test that would best separate each microscope's remaining suspects.
//
// One fault is likelier than several, so a failed test's likeliest suspects are those that would
// explain the most failures. The best test uses half of them, which halves them whatever its
// result.
import ./evidence { Failure, Suspect }
import ./findings { Findings }
import ./records { Kind, Part }

pub data Advice {
  failure: Failure,
  likeliest: List<Part>,
  plan: Plan?,  // None if no combination of the known parts would help.
}

pub data Plan {
  combination: List<Part>,
  on_trial: List<Part>,  // The failure's suspects that a pass would rule out.
  merit: Merit,
}

// Compared field by field, and greater is better.
pub data Merit {
  split: Int,  // How many of the likeliest suspects are on the smaller side.
  // Less than 0 if the other parts are suspects elsewhere, and could muddle the result.
  trust: Int,
  tried: Int,  // How many suspects are on trial.
}

pub Merit is Ordered

// Returns advice for each microscope that has a failure left to narrow down.
pub fn advise(findings: Findings, known_parts: [Part]) -> List<Advice> {
  planner = Planner.of(findings, known_parts)
  findings.failures
    .filter(failure => is_open(failure))
    .group_by(failure => Text(failure.check.microscope()))
    .filter_map((_, failures) => {
      failures
        .map(failure => planner.advise(failure))
        .max_by(advice => (advice.plan is not none, merit_of(advice), advice.failure.check.at))
    })
}

fn merit_of(advice: Advice) -> Merit {
  advice.plan?.merit else Merit { split: 0, trust: 0, tried: 0 }
}

// Once a suspect has been repaired, no test can say what state it was in.
fn is_testable(suspect: Suspect) -> Bool { suspect.next_repair is none }

fn is_open(failure: Failure) -> Bool {
  failure.suspects.size > 1 and failure.suspects.any(suspect => is_testable(suspect))
}

type Planner {
  // How many failures each suspect would explain. A part counts afresh after each repair.
  explained: Map<(Part, Moment?), Int>,
  // Sets of parts, in order of kind, of which at least one is known to be broken still.
  bound_to_fail: Set<List<Part>>,
  // Each microscope's parts of each kind: the least suspected first, and then the latest to pass.
  stock: Map<(Text, Kind), List<Part>>,
}

fn Planner.of(findings: Findings, known_parts: [Part]) -> Planner {
  var planner = Planner { explained: Map(), bound_to_fail: Set(), stock: Map() }
  for failure in findings.failures {
    for suspect in failure.suspects {
      planner.explained.increment((suspect.part, suspect.next_repair))
    }

    if not failure.is_contradictory() and failure.suspects.all(suspect => is_testable(suspect)) {
      planner.bound_to_fail.add(failure.suspects.map(suspect => suspect.part))
    }
  }

  by_preference = known_parts.sorted_by(part => {
    last_pass = findings.evidence.pass_times.last(part)
    (planner.suspicion(part), last_pass is none, -(last_pass?.ms() else 0), part.name[..])
  })

  planner.stock = by_preference.group_by(part => (part.microscope, part.kind))
  planner
}

fn Planner.suspicion(self, part: Part) -> Int { @explained.get((part, none)) else 0 }

fn Planner.advise(self, failure: Failure) -> Advice {
  counts = failure.suspects.map(suspect => @explained[(suspect.part, suspect.next_repair)])
  var likeliest = List<Part>()
  for at, suspect in failure.suspects {
    if counts[at] == counts.max() { likeliest.push(suspect.part) }
  }

  testable = failure.suspects.filter(suspect => is_testable(suspect)).map(suspect => suspect.part)
  plans = subsets(testable).filter_map(on_trial => {
    // A test of all the likeliest suspects would probably just fail again.
    inside = likeliest.count(part => on_trial.has(part))
    if on_trial.is_empty() or inside == likeliest.size { return none }

    combination = try @complete([], on_trial, testable)
    others = combination.filter(part => not on_trial.has(part))
    merit = Merit {
      split: min(inside, likeliest.size - inside),
      trust: -others.sum(part => @suspicion(part)),
      tried: on_trial.size,
    }

    Plan { combination, on_trial, merit }
  })

  Advice { failure, likeliest, plan: plans.max_by(plan => plan.merit) }
}

// Extends `chosen`, a kind at a time, to a test that could pass and whose only parts from
// `testable` are those on trial.
fn Planner.complete(self, chosen: [Part], on_trial: [Part], testable: [Part]) -> List<Part>? {
  if subsets(chosen).any(parts => @bound_to_fail.has(parts)) { return none }
  kind = Kind.all.get(chosen.size) else return chosen
  if on_trial.first_where(part => part.kind == kind) is some(suspect) {
    return @complete(chosen + [suspect], on_trial, testable)
  }

  for spare in @stock[(on_trial[0].microscope, kind)] {
    if testable.has(spare) { continue }
    if @complete(chosen + [spare], on_trial, testable) is some(combination) { return combination }
  }

  none
}

// Each subset keeps the order of `parts`.
fn subsets(parts: [Part]) -> List<List<Part>> {
  var found: List<List<Part>> = [[]]
  for part in parts { found += found.map(subset => subset + [part]) }
  found
}
