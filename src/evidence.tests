import ./samples { failed, hour, on_south, part_named, passed, repaired, tested }

// Returns the suspects of each failed test.
fn suspects(tests: [Test], repairs: [Repair] = []) -> List<Text> {
  Evidence.of(tests, repairs)
    .failures()
    .map(failure => failure.suspects.map(suspect => suspect.part.label()).join(", "))
}

const all_four = "lamp a, lens a, filter a, detector a"

test "later passes narrow a failure down, and earlier ones don't" {
  expect suspects([passed(1, "aaaa"), failed(2, "aaaa")]) == [all_four]
  expect suspects([failed(2, "aaaa"), passed(3, "abba")]) == ["lens a, filter a"]
  expect suspects([passed(4, "bbab"), failed(2, "aaaa"), passed(3, "abba")]) == ["lens a"]
}

test "tests at the same time are one round, in either order" {
  expect suspects([passed(2, "abaa"), failed(2, "aaaa")]) == ["lens a"]
  expect suspects([failed(2, "aaaa"), passed(2, "abaa")]) == ["lens a"]
}

test "a failure is contradictory if all of its parts pass without a repair" {
  expect suspects([failed(2, "aaaa"), passed(each(2, 3), "aaaa")]) == [""]
}

test "a part that passes after its repair stays a suspect, even if the times tie" {
  expect suspects([failed(2, "aaaa"), passed(4, "aaaa")], [repaired(each(2, 3, 4), :lamp, "a")])
    == ["lamp a"]
  expect suspects([failed(2, "aaaa"), passed(4, "aaaa")], [repaired(each(1, 5), :lamp, "a")])
    == [""]
}

test "void records and other microscopes count for nothing" {
  elsewhere = on_south(passed(3, "aaaa"))
  expect suspects([failed(2, "aaaa"), tested(3, "aaaa", :void), elsewhere]) == [all_four]
  mistake = Repair { ..repaired(3, :lamp, "a"), is_void: true }
  expect suspects([failed(2, "aaaa"), passed(4, "aaaa")], [mistake]) == [""]
}

test "a suspect says when it could have gone wrong" {
  tests = [passed(2, "aaaa"), passed(3, "babb"), failed(5, "aaaa"), passed(6, "abaa")]
  repairs = [repaired(1, :lens, "a"), repaired(7, :lens, "a"), repaired(8, :lens, "a")]
  expect Evidence.of(tests, repairs).failures()[0].suspects == [
    Suspect {
      part: part_named(:lens, "a"),
      last_pass: hour(3),
      last_repair: hour(1),
      next_repair: hour(7),
      was_retired: false,
    },
  ]
}

test "a slide is the last suspect, until it passes on any microscope" {
  failure = failed(2, "aaaas")
  expect suspects([passed(1, "aaaas"), failure]) == ["{all_four}, slide s"]
  expect suspects([failure, passed(3, each("aaaa", "aaaat"))]) == ["slide s"]
  expect suspects([failure, on_south(passed(each(2, 3), "aaaas"))]) == [all_four]
  expect suspects([failure, passed(3, "aaaat"), on_south(passed(4, "aaaas"))]) == [""]
}

test "a slide that passes after it's remade stays a suspect" {
  tests = [failed(2, "aaaas"), passed(4, "aaaas")]
  expect suspects(tests, [repaired(each(2, 3, 4), :slide, "s")]) == ["slide s"]
  expect suspects(tests, [repaired(each(1, 5), :slide, "s")]) == [""]
}
