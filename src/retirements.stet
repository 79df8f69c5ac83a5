// Works out which parts and slides are out of use.
import ./definitions { is_retired }
import ./evidence { Evidence }
import ./records { Part, Session }

pub fn retired_parts(evidence: Evidence, sessions: Map<Text, Session>) -> Set<Part> {
  claim every part: Part {
    result.has(part) == is_retired(evidence.tests, evidence.repairs, sessions, part)
  }

  ever_retired = Set.of(
    evidence.repairs
      .filter(repair => not repair.is_void and repair.is_retirement)
      .flat_map(repair => repair.parts)
  )

  // A history with no retirements needn't be gone through.
  if ever_retired.is_empty() { return ever_retired }

  var back = Set<Part>()
  for check in evidence.tests {
    if check.outcome is not :void { back.extend(brought_back(evidence, check.parts, check.at)) }
  }

  for _, session in sessions {
    back.extend(brought_back(evidence, session.parts, session.start))
  }

  for repair in evidence.repairs {
    if not repair.is_void and not repair.is_retirement {
      back.extend(brought_back(evidence, repair.parts, repair.at))
    }
  }

  ever_retired.difference(back)
}

// Returns those of a record's parts that were last retired before its time.
fn brought_back(evidence: Evidence, parts: [Part], at: Moment) -> List<Part> {
  parts.filter(part => evidence.retirement_times.last(part) is some(retired) and retired < at)
}
