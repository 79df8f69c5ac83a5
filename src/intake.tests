import ./samples { failed, imaged, passed, repaired }

fn batch() -> Batch {
  Batch {
    tests: [passed(1, "aaaa"), failed(5, "aaaa")],
    repairs: [repaired(6, :lamp, "a")],
    sessions: [imaged(2, 3, "aaaa")],
  }
}

fn voided(check: Test) -> Test { Test { ..check, outcome: :void } }

test "handing in the same records again changes nothing" {
  var saved = Records {}
  expect add_batch(edit saved, batch(), false).tests == Tally { new: 2, amended: 0, known: 0 }
  before = copy saved
  expect add_batch(edit saved, batch(), each(false, true)).tests
    == Tally { new: 0, amended: 0, known: 2 }
  expect saved == before
}

test "a saved record is only corrected on request, and the others stay" {
  var saved = Records {}
  _ = add_batch(edit saved, batch(), false)
  correction = Batch { tests: [voided(failed(5, "aaaa"))] }
  expect add_batch(edit saved, correction, false) fails :differs_from_saved("test", "fail-aaaa-5")
  expect add_batch(edit saved, correction, true).tests == Tally { new: 0, amended: 1, known: 0 }
  expect saved.tests.values() == [passed(1, "aaaa"), voided(failed(5, "aaaa"))]
}

test "one run can repeat a record, but can't give two versions of it" {
  var saved = Records {}
  check = passed(1, "aaaa")
  expect add_batch(edit saved, Batch { tests: [check, check] }, false).tests
    == Tally { new: 1, amended: 0, known: 0 }
  expect add_batch(
    edit saved,
    Batch { tests: [check, voided(check)] },
    each(false, true),
  ) fails :given_twice("test", "pass-aaaa-1")
}
