import ./records { Outcome, Repair, Test }
import ./samples { imaged, on_south, part_named, passed, repaired, retired, tested }

fn out_of_use(repairs: [Repair], tests: [Test] = [], sessions: [Session] = []) -> List<Text> {
  by_id = Map.of(sessions, session => (session.id, session))
  retired_parts(Evidence.of(tests, repairs), by_id).map(part => part.label())
}

test "a retirement retires all that it names, unless it's void" {
  both = Repair {
    ..retired(5, :lens, "a"),
    parts: [part_named(:lens, "a"), part_named(:slide, "s")],
  }

  expect out_of_use([both, repaired(5, :lamp, "a")]) == ["lens a", "slide s"]
  expect out_of_use([Repair { ..both, is_void: true }]).is_empty()
}

test "only a strictly later test, session or ordinary repair brings a part back" {
  (at, left) = each((4, 1), (5, 1), (6, 0))
  binned = retired(5, :lens, "a")
  expect out_of_use([binned], [tested(at, "aaaa", each(Outcome.pass, :fail))]).size == left
  expect out_of_use([binned], sessions: [imaged(at, 9, "aaaa")]).size == left
  expect out_of_use([repaired(at, :lens, "a"), binned]).size == left
}

test "void records and further retirements bring nothing back" {
  other = each(Repair { ..repaired(6, :lens, "a"), is_void: true }, retired(6, :lens, "a"))
  expect out_of_use([retired(5, :lens, "a"), other], [tested(7, "aaaa", :void)]) == ["lens a"]
}

test "a part that came back can be retired again" {
  repairs = [retired(7, :lens, "a"), retired(5, :lens, "a")]
  expect out_of_use(repairs, [passed(6, "aaaa")]) == ["lens a"]
}

test "another microscope's test brings back a slide, but not a part" {
  repairs = [retired(5, :lens, "a"), retired(5, :slide, "s")]
  expect out_of_use(repairs, [on_south(passed(6, "aaaas"))]) == ["lens a"]
}
