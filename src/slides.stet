// Decides which reference slides can still be trusted.
import ./definitions {
  Fault, is_possible, is_retired, is_ruled_out, passed_at, repaired_at, spoils_test,
}
import ./evidence { Failure }
import ./findings { Findings }
import ./records { Part, Repair, Test }
import ./retirements { retired_parts }

pub type State = retired | bad | suspect | good | untested

// Returns each slide's state, in the same order.
pub fn states(slides: [Part], findings: Findings) -> List<State> {
  spec tests = findings.evidence.tests
  spec repairs = findings.evidence.repairs
  claim result.size == slides.size
  claim every index, slide in slides { result[index] == state_of(tests, repairs, slide) }

  retired = retired_parts(findings.evidence, sessions: Map())  // Sessions use no slide.
  bad = unrepaired_culprits(findings)
  suspected = unrepaired_suspects(findings)
  slides.map(slide => {
    if retired.has(slide) { return State.retired }
    if bad.has(slide) { return State.bad }
    if suspected.has(slide) { return State.suspect }
    passed = findings.evidence.pass_times.last(slide) else return State.untested
    if findings.evidence.repair_times.first_from(slide, passed) is none { :good } else { :untested }
  })
}

pub fn are_all_in_use_bad(slides: [Part], findings: Findings) -> Bool {
  spec tests = findings.evidence.tests
  spec repairs = findings.evidence.repairs
  claim result
    == ((any slide in slides { state_of(tests, repairs, slide) is :bad })
      and every slide in slides { state_of(tests, repairs, slide) is :bad | :retired })

  found = states(slides, findings)
  found.has(:bad) and found.all(state => state is :bad | :retired)
}

fn unrepaired_suspects(findings: Findings) -> Set<Part> {
  spec tests = findings.evidence.tests
  spec repairs = findings.evidence.repairs
  claim every part: Part {
    result.has(part) == any check in tests {
      check.outcome is :fail and is_unrepaired_suspect(tests, repairs, check, part)
    }
  }

  proof failures_accuse_as_defined(findings)
  parts_where(findings.failures, (failure, part) => still_accuses(failure, part))
}

// A culprit is the only suspect of a failure.
fn unrepaired_culprits(findings: Findings) -> Set<Part> {
  spec tests = findings.evidence.tests
  spec repairs = findings.evidence.repairs
  claim every part: Part {
    result.has(part) == any check in tests {
      check.outcome is :fail and is_unrepaired_culprit(tests, repairs, check, part)
    }
  }

  proof failures_accuse_as_defined(findings)
  parts_where(findings.failures, (failure, part) => still_convicts(failure, part))
}

fn parts_where(failures: [Failure], is_wanted: fn(Failure, Part) -> Bool) -> Set<Part> {
  Set.of(failures.flat_map(failure => failure.check.parts.filter(part => is_wanted(failure, part))))
}

fn still_accuses(failure: Failure, part: Part) -> Bool {
  failure.suspects.any(suspect => suspect.part == part and suspect.next_repair is none)
}

fn still_convicts(failure: Failure, part: Part) -> Bool {
  still_accuses(failure, part) and failure.suspects.all(suspect => suspect.part == part)
}

proof fn failures_accuse_as_defined(findings: Findings) {
  spec tests = findings.evidence.tests
  spec repairs = findings.evidence.repairs
  claim every failure in findings.failures {
    every part: Part {
      still_accuses(failure, part) == is_unrepaired_suspect(tests, repairs, failure.check, part)
        and still_convicts(failure, part)
          == is_unrepaired_culprit(tests, repairs, failure.check, part)
    }
  }
}

spec fn state_of(tests: [Test], repairs: [Repair], slide: Part) -> State {
  if is_retired(tests, repairs, Map(), slide) { return :retired }

  is_bad = any check in tests {
    check.outcome is :fail and is_unrepaired_culprit(tests, repairs, check, slide)
  }

  is_suspect = any check in tests {
    check.outcome is :fail and is_unrepaired_suspect(tests, repairs, check, slide)
  }

  is_good = any at: Moment {
    passed_at(tests, slide, at) and not is_repaired_since(repairs, slide, at)
  }

  if is_bad { :bad } else if is_suspect { :suspect } else if is_good { :good } else { :untested }
}

spec fn is_repaired_since(repairs: [Repair], part: Part, from: Moment) -> Bool {
  any at: Moment { repaired_at(repairs, part, at) and at >= from }
}

spec fn is_unrepaired_suspect(tests: [Test], repairs: [Repair], check: Test, part: Part) -> Bool {
  check.parts.has(part)
    and not is_ruled_out(tests, repairs, part, check.at)
    and not is_repaired_since(repairs, part, check.at)
}

spec fn is_unrepaired_culprit(tests: [Test], repairs: [Repair], check: Test, part: Part) -> Bool {
  is_unrepaired_suspect(tests, repairs, check, part) and every other in check.parts {
    other == part or is_ruled_out(tests, repairs, other, check.at)
  }
}

// If each failure comes from a fault that lasts until it's repaired, a slide that's called bad has
// a fault that hasn't been fixed.
pub proof fn a_sound_slide_is_never_called_bad(
  slides: [Part],
  findings: Findings,
  faults: [Fault],
) {
  require every fault in faults {
    is_possible(findings.evidence.tests, findings.evidence.repairs, fault)
  }

  require every check in findings.evidence.tests {
    if check.outcome is :fail {
      any fault in faults { spoils_test(fault, check) }
    }
  }

  claim every index, state in states(slides, findings) {
    if state is :bad {
      any fault in faults { fault.part == slides[index] and fault.fixed is none }
    }
  }
}
