// Decides whether each session's pictures can be trusted.
import ./definitions {
  Fault, blames, is_blamed_at, is_doubted, is_possible, is_retired, is_ruled_out, is_shielded,
  is_vouched_for, passed_at, repaired_at, spoils_session, spoils_test,
}
import ./evidence { Evidence, Failure, is_diagnosis, is_oldest_first }
import ./records { Part, Repair, Session, Test }
import ./timelines { Event, Timelines }

pub table Status | label: Str {
  unverified     | "unverified"
  cleared        | "cleared"
  in_doubt       | "in doubt"
}

// What the tests say about one part during one session.
pub type Standing =
  | vouched_for
  | doubted(failed: Moment)
  | awaiting_test
  | no_earlier_pass
  | repaired_since_pass(at: Moment)

pub type Findings {
  pub readonly evidence: Evidence,
  pub readonly failures: List<Failure>,
  blame_times: Timelines,
}
  // The list that the reports print has every failed test, with its suspects, and nothing else.
  claim every check in @evidence.tests {
    if check.outcome is :fail { @failures.any(failure => failure.check == check) }
  }
  claim every failure in @failures {
    @evidence.tests.has(failure.check)
      and failure.check.outcome is :fail
      and is_diagnosis(@evidence.tests, @evidence.repairs, failure)
  }
  claim @failures.size == @evidence.tests.count(check => check.outcome is :fail)
  claim is_oldest_first(@failures)
  claim every part: Part, at: Moment {
    @blame_times.has(part, at) == is_blamed_at(@evidence.tests, @evidence.repairs, part, at)
  }

pub fn Findings.of(tests: [Test], repairs: [Repair]) -> Findings {
  claim result.evidence.tests == tests and result.evidence.repairs == repairs

  evidence = Evidence.of(tests, repairs)
  failures = evidence.failures()
  events = blame_events(failures)
  prove every failure in failures {
    every part: Part {
      failure.blames(part) == blames(tests, repairs, failure.check, part)
    }
  } by {
    blames_as_defined(tests, repairs, failure)
  }

  Findings { evidence, failures, blame_times: Timelines.of(events) }
}

fn blame_events(failures: [Failure]) -> List<Event> {
  claim every part: Part, at: Moment {
    result.has(Event { part, at })
      == any failure in failures { failure.check.at == at and failure.blames(part) }
  }

  failures.flat_map(failure => {
    failure.check.parts
      .filter(part => failure.blames(part))
      .map(part => Event { part, at: failure.check.at })
  })
}

proof fn blames_as_defined(tests: [Test], repairs: [Repair], failure: Failure) {
  require is_diagnosis(tests, repairs, failure)

  claim every part: Part {
    failure.blames(part) == blames(tests, repairs, failure.check, part)
  }
}

pub fn Findings.status(self, session: Session) -> Status {
  spec tests = @evidence.tests
  spec repairs = @evidence.repairs
  claim (result is :in_doubt)
    == any part in session.parts { is_doubted(tests, repairs, part, session) }
  claim (result is :cleared) == every part in session.parts {
    is_vouched_for(tests, repairs, part, session) and not is_doubted(tests, repairs, part, session)
  }

  if session.parts.any(part => @standing(part, session) is :doubted(_)) { return :in_doubt }
  if session.parts.all(part => @standing(part, session) is :vouched_for) {
    :cleared
  } else {
    :unverified
  }
}

pub fn Findings.standing(self, part: Part, session: Session) -> Standing {
  claim (result is :doubted(_)) == is_doubted(@evidence.tests, @evidence.repairs, part, session)
  claim if result is not :doubted(_) {
    (result is :vouched_for) == is_vouched_for(@evidence.tests, @evidence.repairs, part, session)
  }

  claim if result is :doubted(failed) { @is_reason_for_doubt(part, session, failed) }

  if @doubting_failure(part, session) is some(failed) { return :doubted(failed) }
  before = @evidence.pass_times.last_until(part, session.start) else return :no_earlier_pass
  after = @evidence.pass_times.first_from(part, session.end)
  if @evidence.repair_times.first_from(part, before) is some(repaired)
      and (after is not some(passed) or repaired <= passed) {
    return :repaired_since_pass(repaired)
  }

  if after is none { :awaiting_test } else { :vouched_for }
}

// A test that failed at that time blames the part, and nothing shields the session from it.
spec fn Findings.is_reason_for_doubt(self, part: Part, session: Session, failed: Moment) -> Bool {
  is_blamed_at(@evidence.tests, @evidence.repairs, part, failed)
    and not is_shielded(@evidence.tests, @evidence.repairs, part, session, failed)
}

// Returns the failed test behind a standing of `:doubted(failed)`.
pub fn Findings.failure_blaming(self, part: Part, failed: Moment) -> read Failure {
  proved require is_blamed_at(@evidence.tests, @evidence.repairs, part, failed)
  claim @failures.has(result) and result.check.at == failed and result.blames(part)

  prove every failure in @failures {
    failure.blames(part) == blames(@evidence.tests, @evidence.repairs, failure.check, part)
  } by {
    blames_as_defined(@evidence.tests, @evidence.repairs, failure)
  }

  // One test at that very time blames the part, so the search stops before it reaches a later one.
  prove any failure in @failures { failure.check.at == failed and failure.blames(part) }

  first = @failures.partition_point(failure => failure.check.at < failed)
  @failures[first..].first_where(failure => failure.blames(part))
    else panic("a part is only doubted because of a failed test")
}

// Only the nearest failure on each side matters, since what shields the session from that one also
// shields it from those beyond.
fn Findings.doubting_failure(self, part: Part, session: Session) -> Moment? {
  claim (result is not none) == is_doubted(@evidence.tests, @evidence.repairs, part, session)
  claim if result is some(failed) { @is_reason_for_doubt(part, session, failed) }

  if @blame_times.last_until(part, session.start) is some(failed)
      and not @shields(part, session, failed) {
    return failed
  }

  failed = try @blame_times.first_from(part, session.start)
  if @shields(part, session, failed) { none } else { failed }
}

fn Findings.shields(self, part: Part, session: Session, failed: Moment) -> Bool {
  claim result == is_shielded(@evidence.tests, @evidence.repairs, part, session, failed)

  comes_between(@evidence.pass_times, part, session, failed)
    or comes_between(@evidence.repair_times, part, session, failed)
}

// An event at the very time of the failure may have come on either side of it, so it doesn't count.
fn comes_between(events: Timelines, part: Part, session: Session, failed: Moment) -> Bool {
  if failed <= session.start {
    events.last_until(part, session.start) is some(at) and failed < at
  } else {
    events.first_from(part, session.end) is some(at) and at < failed
  }
}

// Pictures that were taken through a broken part are never cleared.
pub proof fn spoiled_is_never_cleared(findings: Findings, session: Session, fault: Fault) {
  require is_possible(findings.evidence.tests, findings.evidence.repairs, fault)
  require spoils_session(fault, session)

  claim findings.status(session) is not :cleared
}

// Once that fault has made a test fail, they're in doubt, unless a repair that didn't cure the
// fault hides the link.
pub proof fn spoiled_is_in_doubt(findings: Findings, session: Session, fault: Fault, check: Test) {
  require is_possible(findings.evidence.tests, findings.evidence.repairs, fault)
  require spoils_session(fault, session)
  require findings.evidence.tests.has(check)
    and check.outcome is :fail
    and spoils_test(fault, check)
  require every at: Moment {
    if repaired_at(findings.evidence.repairs, fault.part, at) {
      at <= fault.broke or (fault.fixed is some(end) and at >= end)
    }
  }

  claim findings.status(session) is :in_doubt

  (tests, repairs) = (findings.evidence.tests, findings.evidence.repairs)

  // The part can't pass before it's fixed, so the failed test blames it.
  prove is_blamed_at(tests, repairs, fault.part, check.at)

  // The fault spans both the test and the session, so no pass or repair lies between them.
  prove not is_shielded(tests, repairs, fault.part, session, check.at)
}

// No session is said to be waiting for a pass of a part that's retired.
pub proof fn no_retired_part_is_awaited(
  findings: Findings,
  sessions: Map<Text, Session>,
  part: Part,
  session: Session,
) {
  require is_retired(findings.evidence.tests, findings.evidence.repairs, sessions, part)

  claim findings.standing(part, session) is not :awaiting_test
}

// Failures whose only suspects are their slides hold no session back.
pub proof fn a_slide_alone_casts_no_doubt(findings: Findings, session: Session) {
  claim if findings.status(session) is :in_doubt {
    any failure in findings.failures {
      any part in session.parts {
        not part.is_slide()
          and failure.blames(part)
          and not is_shielded(
            findings.evidence.tests, findings.evidence.repairs, part, session, failure.check.at,
          )
      }
    }
  }

  (tests, repairs) = (findings.evidence.tests, findings.evidence.repairs)
  prove every failure in findings.failures {
    every part: Part {
      failure.blames(part) == blames(tests, repairs, failure.check, part)
    }
  } by {
    blames_as_defined(tests, repairs, failure)
  }
}

// If a suspect part casts doubt on a session, it does so whichever slides the records name, if any.
pub proof fn slides_lift_no_doubt(
  findings: Findings,
  other: Findings,
  failure: Failure,
  part: Part,
  session: Session,
) {
  require differs_only_in_slides(findings.evidence, other.evidence)
  require findings.failures.has(failure) and failure.accuses(part) and session.parts.has(part)
  require not is_shielded(
    findings.evidence.tests, findings.evidence.repairs, part, session, failure.check.at,
  )

  claim other.status(session) is :in_doubt

  (tests, repairs) = (other.evidence.tests, other.evidence.repairs)
  prove every at: Moment {
    passed_at(tests, part, at) == passed_at(findings.evidence.tests, part, at)
  }

  prove every at: Moment {
    repaired_at(repairs, part, at) == repaired_at(findings.evidence.repairs, part, at)
  }

  prove not is_ruled_out(tests, repairs, part, failure.check.at)
  prove any check in tests {
    check.outcome is :fail and check.at == failure.check.at and check.parts.has(part)
  }

  prove is_blamed_at(tests, repairs, part, failure.check.at)
  prove not is_shielded(tests, repairs, part, session, failure.check.at)
}

spec fn differs_only_in_slides(one: Evidence, other: Evidence) -> Bool {
  one.tests.size == other.tests.size
    and one.repairs.size == other.repairs.size
    and (every index, check in one.tests {
      twin = other.tests[index]
      check.at == twin.at
        and check.outcome == twin.outcome
        and match_but_for_slides(check.parts, twin.parts)
    })
    and every index, repair in one.repairs {
      twin = other.repairs[index]
      repair.at == twin.at
        and repair.is_void == twin.is_void
        and match_but_for_slides(repair.parts, twin.parts)
    }
}

spec fn match_but_for_slides(parts: [Part], others: [Part]) -> Bool {
  every part: Part { part.is_slide() or parts.has(part) == others.has(part) }
}
