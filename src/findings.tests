import ./samples { failed, hour, imaged, part_named, passed, repaired, retired }

// Returns the status of a session that used "aaaa" from hour 10 to hour 12.
fn status_with(tests: [Test], repairs: [Repair] = []) -> Status {
  Findings.of(tests, repairs).status(imaged(10, 12, "aaaa"))
}

test "a session needs a pass of every part on both sides" {
  expect status_with([passed(each(9, 10), "aaaa"), passed(each(12, 13), "aaaa")]) == :cleared
  expect status_with([passed(9, "aaaa"), passed(13, "aabb"), passed(14, "bbaa")]) == :cleared
  expect status_with([passed(9, "aaaa"), passed(13, "aaab")]) == :unverified
  expect status_with([passed(11, "aaaa"), passed(each(9, 13), "aaaa")]) == :unverified
  expect status_with([]) == :unverified
}

test "a repair between the passes, or at the time of one, stops the clearing" {
  tests = [passed(8, "aaaa"), passed(14, "aaaa")]
  expect status_with(tests, [repaired(each(8..=14), :filter, "a")]) == :unverified
  expect status_with(tests, [repaired(each(7, 15), :filter, "a")]) == :cleared
  expect status_with(tests, [repaired(11, :filter, "b")]) == :cleared
}

test "every filter of a session counts" {
  var session = imaged(10, 12, "aaaa")
  session.parts.push(part_named(:filter, "b"))
  tests = [passed(9, "aaaa"), passed(9, "aaba"), passed(13, "aaaa")]
  expect Findings.of(tests, []).status(session) == :unverified
  expect Findings.of(tests + [failed(13, "aaba")], []).status(session) == :in_doubt
  expect Findings.of(tests + [passed(13, "aaba")], []).status(session) == :cleared
}

test "a failure reaches back to the last pass, and on to the next repair" {
  expect status_with([passed(1, "aaaa"), failed(each(2, 10, 11, 12, 20), "babb")]) == :in_doubt
  expect status_with([passed(1, "aaaa"), passed(12, "aaaa"), failed(20, "aaaa")]) == :cleared
  expect status_with([failed(2, "babb")], [repaired(each(3, 10), :lens, "a")]) == :unverified
  expect status_with([failed(2, "babb")], [repaired(each(2, 11), :lens, "a")]) == :in_doubt
}

test "a repair doesn't mend the pictures that were taken before it" {
  tests = [passed(1, "aaaa"), failed(20, "aaaa"), passed(22, "aaaa")]
  expect status_with(tests, [repaired(21, :lamp, "a")]) == :in_doubt
}

test "retiring a part neither lifts a doubt nor takes a clearing away" {
  binned = [retired(21, :lamp, "a")]
  expect status_with([passed(1, "aaaa"), failed(20, "aaaa"), passed(22, "baaa")], binned)
    == :in_doubt
  expect status_with([passed(1, "aaaa"), passed(20, "aaaa")], binned) == :cleared
}

test "a contradictory failure holds back the sessions between the same passes" {
  tests = [passed(1, "aaaa"), failed(20, "aaaa"), passed(22, "aaaa")]
  expect status_with(tests) == :in_doubt
  expect status_with(tests + [passed(15, "aaaa")]) == :cleared
}

test "a retirement's date can explain a contradictory test, and so clear a session" {
  tests = [passed(1, "aaaa"), failed(20, "baaa"), passed(22, "baaa"), passed(22, "aaaa")]
  expect status_with(tests) == :in_doubt
  expect status_with(tests, [retired(21, :lamp, "b")]) == :cleared
}

test "a part's standing says what's missing" {
  findings = Findings.of([passed(5, "aaab"), failed(20, "bbab")], [repaired(13, :lens, "a")])
  session = imaged(10, 12, "aaaa")
  expect session.parts.map(part => findings.standing(part, session))
    == [:awaiting_test, :repaired_since_pass(hour(13)), :doubted(hour(20)), :no_earlier_pass]
}

test "a failure holds no session back if its slide is the only suspect" {
  tests = [passed(1, "aaaas"), failed(20, "aaaas")]
  expect status_with(tests + [passed(22, "aaaat")]) == :cleared
  expect status_with(tests + [passed(22, each("abaat", "aaaas"))]) == :in_doubt
}
