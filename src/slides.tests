import ./samples { failed, on_south, part_named, passed, repaired, retired }

fn state_with(tests: [Test], repairs: [Repair] = []) -> State {
  states([part_named(:slide, "s")], Findings.of(tests, repairs))[0]
}

test "a slide is bad if any failure has no other suspect" {
  tests = [passed(1, "aaaas"), on_south(failed(each(2, 5), "aaaas")), failed(3, "aaaas")]
  expect state_with(tests) == :suspect
  expect state_with(tests + [passed(4, "aaaat")]) == :bad
}

test "a slide isn't bad if a part that's been repaired could explain the failure" {
  expect state_with([failed(3, "aaaas"), passed(5, "aaaat")], [repaired(4, :lens, "a")]) == :suspect
}

test "a slide that's been ruled out is good, even if its failure is contradictory" {
  expect state_with([failed(3, "aaaas"), passed(each(3, 4), each("aaaas", "bbbbs"))]) == :good
}

test "a remade slide is untested until it passes at a later time" {
  tests = [passed(1, "aaaas"), failed(3, "aaaas"), passed(4, "aaaat")]
  remade = each(3, 5)
  repairs = [repaired(remade, :slide, "s")]
  expect state_with(tests[..each(0, 3)], repairs) == :untested
  expect state_with(tests + [passed(remade, "aaaas")], repairs) == :untested
  expect state_with(tests + [passed(6, "aaaas")], repairs) == :good
  expect state_with(tests, [Repair { ..repairs[0], is_void: true }, repaired(2, :slide, "s")])
    == :bad
}

test "a retired slide is called that, whatever else it would be, until it's named again" {
  tests = [passed(1, "aaaas"), failed(3, "aaaas"), passed(4, "aaaat")][..each(0..=3)]
  binned = retired(each(3, 5), :slide, "s")
  expect state_with(tests, [binned]) == :retired
  expect state_with(tests, [binned, repaired(6, :slide, "s")]) == :untested
  expect state_with(tests + [passed(6, "aaaas")], [binned]) == :good
  expect state_with(tests + [failed(6, "aaaas")], [binned]) == :suspect
}
