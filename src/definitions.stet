// The terms that the claims use, defined on the plain records. None of this runs.
import ./records { Part, Repair, Session, Test }

pub spec fn passed_at(tests: [Test], part: Part, at: Moment) -> Bool {
  any check in tests {
    check.outcome is :pass and check.at == at and check.parts.has(part)
  }
}

pub spec fn repaired_at(repairs: [Repair], part: Part, at: Moment) -> Bool {
  any repair in repairs {
    not repair.is_void and repair.at == at and repair.parts.has(part)
  }
}

pub spec fn retired_at(repairs: [Repair], part: Part, at: Moment) -> Bool {
  any repair in repairs {
    not repair.is_void and repair.is_retirement and repair.at == at and repair.parts.has(part)
  }
}

pub spec fn repaired_between(repairs: [Repair], part: Part, from: Moment, until: Moment) -> Bool {
  any at: Moment { repaired_at(repairs, part, at) and from <= at <= until }
}

// A test, a session or an ordinary repair names the part after that time.
pub spec fn is_named_after(
  tests: [Test],
  repairs: [Repair],
  sessions: Map<Text, Session>,
  part: Part,
  at: Moment,
) -> Bool {
  (any check in tests {
    check.outcome is not :void and check.at > at and check.parts.has(part)
  })
    or (any _, session in sessions { session.start > at and session.parts.has(part) })
    or (any repair in repairs {
      not repair.is_void and not repair.is_retirement and repair.at > at and repair.parts.has(part)
    })
}

pub spec fn is_retired(
  tests: [Test],
  repairs: [Repair],
  sessions: Map<Text, Session>,
  part: Part,
) -> Bool {
  any at: Moment {
    retired_at(repairs, part, at) and not is_named_after(tests, repairs, sessions, part, at)
  }
}

// The part passed at that time or later, and no repair could be the reason.
pub spec fn is_ruled_out(tests: [Test], repairs: [Repair], part: Part, at: Moment) -> Bool {
  any later: Moment {
    passed_at(tests, part, later) and later >= at and not repaired_between(repairs, part, at, later)
  }
}

// The part passed both before and after the session, with no repair in between.
pub spec fn is_vouched_for(tests: [Test], repairs: [Repair], part: Part, session: Session) -> Bool {
  any before: Moment, after: Moment {
    passed_at(tests, part, before)
      and before <= session.start
      and passed_at(tests, part, after)
      and after >= session.end
      and not repaired_between(repairs, part, before, after)
  }
}

// The part is a suspect in this failed test, or was used in it and the test is contradictory.
pub spec fn blames(tests: [Test], repairs: [Repair], check: Test, part: Part) -> Bool {
  check.parts.has(part)
    and (not is_ruled_out(tests, repairs, part, check.at)
      or every other in check.parts { is_ruled_out(tests, repairs, other, check.at) })
}

pub spec fn is_blamed_at(tests: [Test], repairs: [Repair], part: Part, at: Moment) -> Bool {
  any check in tests {
    check.outcome is :fail and check.at == at and blames(tests, repairs, check, part)
  }
}

// A pass or a repair of the part lies between the session and the failure.
pub spec fn is_shielded(
  tests: [Test],
  repairs: [Repair],
  part: Part,
  session: Session,
  failed: Moment,
) -> Bool {
  any at: Moment {
    (passed_at(tests, part, at) or repaired_at(repairs, part, at))
      and (session.end <= at < failed or failed < at <= session.start)
  }
}

pub spec fn is_doubted(tests: [Test], repairs: [Repair], part: Part, session: Session) -> Bool {
  any failed: Moment {
    is_blamed_at(tests, repairs, part, failed)
      and not is_shielded(tests, repairs, part, session, failed)
  }
}

// Void tests clear nothing, rule out nothing and cast no doubt.
pub proof fn void_tests_count_for_nothing(
  tests: [Test],
  others: [Test],
  repairs: [Repair],
  part: Part,
  session: Session,
  at: Moment,
) {
  require others == tests.filter(check => check.outcome is not :void)

  claim is_vouched_for(tests, repairs, part, session)
    == is_vouched_for(others, repairs, part, session)
  claim is_ruled_out(tests, repairs, part, at) == is_ruled_out(others, repairs, part, at)
  claim is_doubted(tests, repairs, part, session) == is_doubted(others, repairs, part, session)

  prove every used: Part, time: Moment {
    passed_at(tests, used, time) == passed_at(others, used, time)
  }

  prove every used: Part, time: Moment {
    is_ruled_out(tests, repairs, used, time) == is_ruled_out(others, repairs, used, time)
  }

  prove every failed: Moment {
    is_blamed_at(tests, repairs, part, failed) == is_blamed_at(others, repairs, part, failed)
  }
}

// What really happened to a part, which the program never sees: it broke, and may have been fixed.
pub data Fault { part: Part, broke: Moment, fixed: Moment? }

// Only a recorded repair ends a fault, and the part passes no test while it lasts.
pub spec fn is_possible(tests: [Test], repairs: [Repair], fault: Fault) -> Bool {
  (fault.fixed is not some(end) or repaired_at(repairs, fault.part, end)) and every at: Moment {
    if passed_at(tests, fault.part, at) {
      at < fault.broke or (fault.fixed is some(end) and at >= end)
    }
  }
}

pub spec fn spoils_test(fault: Fault, check: Test) -> Bool {
  check.parts.has(fault.part)
    and fault.broke <= check.at
    and (fault.fixed is not some(end) or check.at <= end)
}

pub spec fn spoils_session(fault: Fault, session: Session) -> Bool {
  session.parts.has(fault.part)
    and fault.broke < session.end
    and (fault.fixed is not some(end) or session.start < end)
}
