// Narrows each failed test down to the parts that could explain it.
//
// A test fails when one of its parts is broken, and a broken part stays broken until it's repaired.
// So a pass vouches for a part back to its last repair, but says nothing about what came later.
import ./definitions {
  Fault, is_possible, is_ruled_out, passed_at, repaired_at, retired_at, spoils_test,
}
import ./records { Part, Repair, Test }
import ./timelines { Event, Timelines }

pub type Evidence {
  pub readonly tests: [Test],
  pub readonly repairs: [Repair],
  pub readonly pass_times: Timelines,
  pub readonly repair_times: Timelines,  // Retirements are included.
  pub readonly retirement_times: Timelines,
}
  claim every part: Part, at: Moment { @pass_times.has(part, at) == passed_at(@tests, part, at) }
  claim every part: Part, at: Moment {
    @repair_times.has(part, at) == repaired_at(@repairs, part, at)
  }
  claim every part: Part, at: Moment {
    @retirement_times.has(part, at) == retired_at(@repairs, part, at)
  }

// A part that could explain a failed test, with the events around that test that bound its fault.
pub data Suspect {
  part: Part,
  last_pass: Moment?,
  last_repair: Moment?,
  next_repair: Moment?,
  was_retired: Bool,  // It was retired at the time of `next_repair`.
}

// A failed test. If it has no suspects, it contradicts the other records.
pub data Failure { check: Test, suspects: List<Suspect> }

pub fn Failure.is_contradictory(self) -> Bool { @suspects.is_empty() }

pub fn Failure.accuses(self, part: Part) -> Bool { @suspects.any(suspect => suspect.part == part) }

// If no part can explain a failure, any of them may be flickering, so all are blamed.
pub fn Failure.blames(self, part: Part) -> Bool {
  @check.parts.has(part) and (@is_contradictory() or @accuses(part))
}

pub fn Evidence.of(tests: [Test], repairs: [Repair]) -> Evidence {
  claim result.tests == tests and result.repairs == repairs

  passes = tests
    .filter(check => check.outcome is :pass)
    .flat_map(check => check.parts.map(part => Event { part, at: check.at }))
  Evidence {
    tests,
    repairs,
    pass_times: Timelines.of(passes),
    repair_times: times_of(repairs),
    retirement_times: times_of(repairs.filter(repair => repair.is_retirement)),
  }
}

fn times_of(repairs: [Repair]) -> Timelines {
  claim every part: Part, at: Moment { result.has(part, at) == repaired_at(repairs, part, at) }

  mends = repairs
    .filter(repair => not repair.is_void)
    .flat_map(repair => repair.parts.map(part => Event { part, at: repair.at }))
  Timelines.of(mends)
}

// The dates are the part's last pass and repair before the failure, and its first repair since.
spec fn is_dated(tests: [Test], repairs: [Repair], suspect: Suspect, failed: Moment) -> Bool {
  Suspect { part, last_pass, last_repair, next_repair, was_retired } = suspect
  are_on_record = (last_pass is not some(at) or (passed_at(tests, part, at) and at < failed))
    and (last_repair is not some(at) or (repaired_at(repairs, part, at) and at < failed))
    and (next_repair is not some(at) or (repaired_at(repairs, part, at) and at >= failed))
    and was_retired == (next_repair is some(at) and retired_at(repairs, part, at))
  has_nearest_pass = every at: Moment {
    if passed_at(tests, part, at) and at < failed { last_pass is some(last) and at <= last }
  }

  has_nearest_repairs = every at: Moment {
    if repaired_at(repairs, part, at) {
      if at < failed {
        last_repair is some(last) and at <= last
      } else {
        next_repair is some(next) and next <= at
      }
    }
  }

  are_on_record and has_nearest_pass and has_nearest_repairs
}

// The suspects are exactly the test's parts that nothing rules out, each with its dates.
pub spec fn is_diagnosis(tests: [Test], repairs: [Repair], failure: Failure) -> Bool {
  are_dated = every suspect in failure.suspects {
    is_dated(tests, repairs, suspect, failure.check.at)
  }

  are_dated and every part: Part {
    (any suspect in failure.suspects { suspect.part == part })
      == (failure.check.parts.has(part)
        and not is_ruled_out(tests, repairs, part, failure.check.at))
  }
}

pub spec fn is_oldest_first(failures: [Failure]) -> Bool {
  every later in 0..failures.size {
    every earlier in 0..later { failures[earlier].check.at <= failures[later].check.at }
  }
}

// Returns every failed test, oldest first.
pub fn Evidence.failures(self) -> List<Failure> {
  claim every check in @tests {
    if check.outcome is :fail { result.any(failure => failure.check == check) }
  }

  claim every failure in result {
    @tests.has(failure.check)
      and failure.check.outcome is :fail
      and is_diagnosis(@tests, @repairs, failure)
  }

  claim result.size == @tests.count(check => check.outcome is :fail)
  claim is_oldest_first(result)

  @tests
    .filter(check => check.outcome is :fail)
    .sorted_by(check => (check.at, check.id[..]))
    .map(check => @diagnose(check))
}

fn Evidence.diagnose(self, check: Test) -> Failure {
  claim result.check == check and is_diagnosis(@tests, @repairs, result)

  suspects =
    check.parts.filter(part => not @rules_out(part, check.at)).map(part => @suspect(part, check.at))
  Failure { check, suspects }
}

// The part that really made a test fail is always among its suspects, and its dates don't mislead.
pub proof fn the_culprit_is_listed(
  tests: [Test],
  repairs: [Repair],
  failure: Failure,
  fault: Fault,
) {
  require is_diagnosis(tests, repairs, failure)
  require is_possible(tests, repairs, fault) and spoils_test(fault, failure.check)

  claim any suspect in failure.suspects { suspect.part == fault.part }

  // It broke after it was last known good, and if no repair is given, it's broken still.
  claim every suspect in failure.suspects {
    if suspect.part == fault.part {
      (suspect.last_pass is not some(passed) or passed < fault.broke)
        and (suspect.next_repair is not none or fault.fixed is none)
    }
  }
}

fn Evidence.rules_out(self, part: Part, failed: Moment) -> Bool {
  claim result == is_ruled_out(@tests, @repairs, part, failed)

  passed = @pass_times.first_from(part, failed) else return false
  not @repair_times.has_between(part, failed, passed)
}

// A repair at the very time of the test may have come after it, so it counts as the next one.
fn Evidence.suspect(self, part: Part, failed: Moment) -> Suspect {
  claim result.part == part and is_dated(@tests, @repairs, result, failed)

  next_repair = @repair_times.first_from(part, failed)
  Suspect {
    part,
    last_pass: @pass_times.last_before(part, failed),
    last_repair: @repair_times.last_before(part, failed),
    next_repair,
    was_retired: next_repair is some(at) and @retirement_times.has_between(part, at, at),
  }
}
