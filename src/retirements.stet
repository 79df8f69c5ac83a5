// Works out which parts and slides are out of use.
import ./definitions { is_named_after, is_retired, retired_at }
import ./evidence { Evidence }
import ./records { Part, Session }

pub fn retired_parts(evidence: Evidence, sessions: Map<Text, Session>) -> Set<Part> {
  claim every part: Part {
    result.has(part) == is_retired(evidence.tests, evidence.repairs, sessions, part)
  }

  ever_retired = Set.of(
    evidence.repairs
      .filter(repair => not repair.is_void and repair.is_retirement)
      .flat_map(repair => repair.parts)
  )

  // A history with no retirements needn't be gone through.
  if ever_retired.is_empty() { return ever_retired }

  prove every part in ever_retired {
    is_back(evidence, sessions, part)
      != is_retired(evidence.tests, evidence.repairs, sessions, part)
  } by {
    the_last_retirement_decides(evidence, sessions, part)
  }

  ever_retired.difference(back_in_use(evidence, sessions))
}

proof fn the_last_retirement_decides(evidence: Evidence, sessions: Map<Text, Session>, part: Part) {
  require any repair in evidence.repairs {
    not repair.is_void and repair.is_retirement and repair.parts.has(part)
  }

  claim is_back(evidence, sessions, part)
    != is_retired(evidence.tests, evidence.repairs, sessions, part)

  prove every repair in evidence.repairs {
    if not repair.is_void and repair.is_retirement and repair.parts.has(part) {
      retired_at(evidence.repairs, part, repair.at)
    }
  }
}

fn back_in_use(evidence: Evidence, sessions: Map<Text, Session>) -> Set<Part> {
  claim every part: Part { result.has(part) == is_back(evidence, sessions, part) }

  var back = Set<Part>()
  for done, check in evidence.tests {
    invariant every earlier in evidence.tests[..done] {
      earlier.outcome is :void or has_brought_back(back, evidence, earlier.parts, earlier.at)
    }

    invariant every part in back { is_back(evidence, sessions, part) }

    if check.outcome is not :void { bring_back(edit back, evidence, check.parts, check.at) }
  }

  spec tested = back
  for _, session in sessions {
    invariant back.has_all(tested)
    invariant every id, earlier in sessions {
      _rest.has(id) or has_brought_back(back, evidence, earlier.parts, earlier.start)
    }

    invariant every part in back { is_back(evidence, sessions, part) }

    bring_back(edit back, evidence, session.parts, session.start)
  }

  spec used = back
  for done, repair in evidence.repairs {
    invariant back.has_all(used)
    invariant every earlier in evidence.repairs[..done] {
      earlier.is_void
        or earlier.is_retirement
        or has_brought_back(back, evidence, earlier.parts, earlier.at)
    }

    invariant every part in back { is_back(evidence, sessions, part) }

    if not repair.is_void and not repair.is_retirement {
      bring_back(edit back, evidence, repair.parts, repair.at)
    }
  }

  back
}

spec fn is_back(evidence: Evidence, sessions: Map<Text, Session>, part: Part) -> Bool {
  evidence.retirement_times.last(part) is some(retired)
    and is_named_after(evidence.tests, evidence.repairs, sessions, part, retired)
}

// Adds those of a record's parts that were last retired before its time.
fn bring_back(edit back: Set<Part>, evidence: Evidence, parts: [Part], at: Moment) {
  back.extend(parts.filter(part => was_retired_before(evidence, part, at)))
}

fn was_retired_before(evidence: Evidence, part: Part, at: Moment) -> Bool {
  evidence.retirement_times.last(part) is some(retired) and retired < at
}

spec fn has_brought_back(back: Set<Part>, evidence: Evidence, parts: [Part], at: Moment) -> Bool {
  every part in parts {
    if was_retired_before(evidence, part, at) { back.has(part) }
  }
}
