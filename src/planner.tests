import ./records { Outcome, Repair, Test, microscope_kinds }
import ./samples { failed, on_south, part_named, passed, repaired, retired, tested }

fn advice_for(tests: [Test], repairs: [Repair] = []) -> List<Advice> {
  advise(Findings.of(tests, repairs), Set.of(tests.flat_map(check => check.parts)).keys(), Map())
}

fn names_of(parts: [Part]) -> Text { parts.map(part => part.name).join("") }

fn suggested(tests: [Test], repairs: [Repair] = []) -> List<Text> {
  advice_for(tests, repairs)
    .map(advice => advice.plan.map(plan => names_of(plan.combination)) else "stuck")
}

// Returns two tests on the other microscope, which leave the slide as a failure's only suspect.
fn bad_slide(name: Str) -> List<Test> {
  [on_south(failed(1, "aaaa{name}")), on_south(passed(2, "aaaa"))]
}

test "four suspects are split in half, with the spares that passed last" {
  expect suggested([passed(1, "bbbb"), passed(2, "cccc"), failed(3, "aaaa")]) == ["aacc"]
}

test "the suspects that two failures share are split, and the rest are tried too" {
  expect suggested([passed(1, "bbbb"), failed(3, "aaaa"), failed(4, "aabb")]) == ["abbb"]
}

test "nothing is suggested once a failure is settled, or all of its suspects are repaired" {
  expect suggested([failed(3, "aaaa"), passed(4, each("abaa", "aaaa"))]).is_empty()
  repairs = [repaired(5, :lamp, "a"), repaired(5, :lens, "a")]
  expect suggested([failed(3, "aaaa"), passed(4, "bbaa")], repairs).is_empty()
}

test "a part that's known to be broken isn't used until it's repaired" {
  only_spare = [failed(1, "baaa"), passed(2, "aaaa"), failed(3, "aaaa")]
  expect suggested(only_spare) == ["stuck"]
  expect suggested(only_spare, [repaired(4, :lamp, "b")]) == ["baaa"]
}

test "with no spare parts, only a repair lets the same test say more" {
  expect suggested([failed(3, "aaaa")]) == ["stuck"]
  expect suggested([failed(3, "aaaa")], [repaired(4, :lens, "a")]) == ["aaaa"]
}

test "each microscope gets its own advice, from its own parts" {
  south = on_south(failed(3, "aaaa"))
  expect suggested([passed(1, "bbbb"), failed(2, "aaaa"), south]) == ["aabb", "stuck"]
}

test "once a slide has been seen anywhere, even a failure that had none is retested with one" {
  tests = [passed(1, "bbbb"), failed(3, "aaaa"), on_south(passed(1, "aaaas"))]
  expect suggested(tests) == ["aabbs"]
  expect suggested(tests + [on_south(passed(2, "aaaat"))]) == ["aabbt"]
}

test "a slide can be the only suspect on trial" {
  tests = [passed(1, "bbbbs"), failed(3, "aaaas"), passed(4, "abaa")]
  expect suggested(tests) == ["abaas"]
}

test "a slide that fails on two microscopes is the likeliest suspect on both" {
  tests = [passed(1, "aaaat"), failed(3, "aaaas"), on_south(failed(4, "aaaas"))]
  expect advice_for(tests).map(advice => names_of(advice.likeliest)) == ["s", "s"]
  expect suggested(tests) == ["aaaat", "aaaat"]
}

test "a slide that's known to be bad isn't used on any microscope until it's remade" {
  tests = bad_slide("s") + [passed(1, "bbbb"), failed(3, "aaaa")]
  expect suggested(tests) == ["stuck"]
  expect suggested(tests, [repaired(4, :slide, "s")]) == ["aabbs"]
}

test "a bad slide doesn't make the planner try all of a hundred million combinations" {
  tests = bad_slide("s") + [failed(3, "aaaas"), failed(4, "aaaa")][..each(1, 2)]
  spares =
    microscope_kinds.flat_map(kind => List.filled_by(100, number => part_named(kind, "{number}")))
  seen = Set.of(spares + tests.flat_map(check => check.parts)).keys()
  expect advise(Findings.of(tests, []), seen, Map()).map(advice => advice.plan is none) == [true]
}

test "a retired spare isn't used until it's named again" {
  tests = [passed(1, "bbbb"), passed(2, "cccc"), failed(3, "aaaa")]
  binned = retired(each(2, 4), :filter, "c")
  expect suggested(tests, [binned]) == ["aabc"]
  expect suggested(tests, [binned, repaired(5, :filter, "c")]) == ["aacc"]
}

test "a retired suspect is swapped for a spare, and with none there's no test" {
  kind = each(microscope_kinds)
  binned = [retired(each(3, 4), kind, "a")]
  expect suggested([failed(3, "aaaa")], binned) == ["stuck"]
  plan =
    advice_for([passed(1, "bbbb"), failed(3, "aaaa")], binned)[0].plan else panic("there's one")
  expect plan.combination[Int(kind)].name == "b"
}

test "tests are suggested without a slide if all are retired, but not if the rest are bad" {
  tests = [passed(1, "bbbbs"), failed(3, "aaaa")]
  binned = [retired(4, :slide, "s")]
  expect suggested(tests, binned) == ["aabb"]
  expect suggested(tests + bad_slide("t"), binned) == ["stuck"]
  expect suggested(tests + bad_slide("t"), binned + [retired(4, :slide, "t")]) == ["aabb"]
}

// Runs each suggested test on a microscope whose broken parts are known only to this function.
fn follow_advice(broken: [Part], most_tests: Int, kinds: Size = 4) -> List<Test> {
  var tests: List<Test> = [
    passed(1, "b".repeat(kinds)),
    passed(2, "c".repeat(kinds)),
    failed(3, "a".repeat(kinds)),
  ]
  for run in 0..=most_tests {
    plan = advice_for(tests).first()?.plan else return tests
    outcome: Outcome = if plan.combination.any(part => broken.has(part)) { :fail } else { :pass }
    tests.push(tested(4 + run, names_of(plan.combination), outcome))
  }

  panic("the advice didn't end")
}

test "following the advice pins every failure on the one broken part" {
  culprit = part_named(each(microscope_kinds), "a")
  for failure in Findings.of(follow_advice([culprit], 4), []).failures {
    expect failure.suspects.map(suspect => suspect.part) == [culprit]
  }
}

test "with slides, following the advice pins every failure on the one broken part or bad slide" {
  culprit = part_named(each(Kind.all), "a")
  for failure in Findings.of(follow_advice([culprit], 5, kinds: 5), []).failures {
    expect failure.suspects.map(suspect => suspect.part) == [culprit]
  }
}

// The worst case is two broken lamps, since the spare that's tried first fails too.
test "following the advice ends, and leaves only broken parts, when two are broken" {
  broken = [
    part_named(each(microscope_kinds), "a"),
    part_named(each(microscope_kinds), each("a", "c")),
  ]
  for failure in Findings.of(follow_advice(broken, 13), []).failures {
    expect failure.suspects.all(suspect => broken.has(suspect.part))
  }
}
