import ./records { Repair }
import ./samples { failed, imaged, passed, repaired, retired }

test "a failed test lists each suspect with its dates" {
  tests = [passed(1, "aabb"), failed(5, "aaaa"), passed(6, "bbba")]
  findings = Findings.of(tests, [repaired(2, :lens, "a"), repaired(7, :lamp, "a")])
  expect failure_entry(findings.failures[0]).lines() == [
    "  fail-aaaa-5 on north at 2027-01-01 05:00: 3 suspects",
    "    lamp a: last known good at 2027-01-01 01:00; repaired at 2027-01-01 07:00",
    "    lens a: not known good since its repair at 2027-01-01 02:00; not repaired",
    "    filter a: no earlier pass; not repaired",
  ]
}

test "a suspect is called retired if that's its first repair since the failure, even in a tie" {
  mistake = Repair { ..retired(7, :lamp, "a"), is_void: true }
  (repairs, ending) = each(
    ([retired(7, :lamp, "a"), repaired(8, :lamp, "a")], "retired at 2027-01-01 07:00"),
    ([retired(5, :lamp, "a"), retired(8, :lamp, "a")], "retired at 2027-01-01 05:00"),
    ([repaired(7, :lamp, "a"), retired(7, :lamp, "a")], "retired at 2027-01-01 07:00"),
    ([retired(7, :lamp, "a"), repaired(7, :lamp, "a")], "retired at 2027-01-01 07:00"),
    ([repaired(7, :lamp, "a"), retired(8, :lamp, "a")], "repaired at 2027-01-01 07:00"),
    ([repaired(7, :lamp, "a"), mistake], "repaired at 2027-01-01 07:00"),
    ([retired(4, :lamp, "a"), retired(7, :lens, "a")], "not repaired"),
  )
  findings = Findings.of([failed(5, "aaaa")], repairs)
  expect failure_entry(findings.failures[0]).lines()[1].ends_with("; {ending}")
}

test "a contradictory test is called that, in its own entry and in a session's" {
  findings =
    Findings.of([passed(1, "bbbb"), failed(5, "aaaa"), passed(6, "aaaa"), passed(6, "bbbb")], [])
  expect failure_entry(findings.failures[0]).lines()[..2] == [
    "  fail-aaaa-5 on north at 2027-01-01 05:00: contradictory",
    "    lamp a, lens a, filter a, detector a: all passed then or later, with no repair",
  ]
  expect session_entry(imaged(2, 3, "babb"), findings).lines()[1..]
    == ["    lens a: used in contradictory test fail-aaaa-5", "    pictures: babb-2.tif"]
}

test "a session lists what stands in its way, and names the right one of two tied failures" {
  tests = [passed(5, "aaab"), failed(20, "bbab"), failed(20, "bbbb")]
  findings = Findings.of(tests, [repaired(13, :lens, "a")])
  expect session_entry(imaged(10, 12, "aaba"), findings).lines() == [
    "  aaba-10 by Ana on north, 2027-01-01 10:00 to 2027-01-01 12:00",
    "    lamp a: waiting for a pass after the session",
    "    lens a: its repair at 2027-01-01 13:00 leaves no pass on one side of the session",
    "    filter b: a suspect in failed test fail-bbbb-20",
    "    detector a: no pass before the session",
    "    pictures: aaba-10.tif",
  ]
}

expect section("Failed tests", []) == ""
expect section("Parts", [entry("north", ["lamp a"])]) == "\nParts (1):\n  north\n    lamp a\n"

test "a slide that's ruled out ends the list of what passed, and isn't to be looked for" {
  (used, slide, causes) = each(("aaaa", "", "a bad slide, an"), ("aaaas", ", slide s", "an"))
  findings = Findings.of([failed(5, used), passed(6, "aaaas")], [])
  expect failure_entry(findings.failures[0]).lines()[1..] == [
    "    lamp a, lens a, filter a, detector a{slide}: all passed then or later, with no repair",
    "    look for {causes} unrecorded repair or a fault that comes and goes",
  ]
}

test "a part isn't the only suspect while the slide is one too" {
  (retest, role) = each(("abaat", "a suspect"), ("abaas", "the only suspect"))
  findings = Findings.of([failed(5, "aaaas"), passed(6, retest)], [])
  expect session_entry(imaged(2, 3, "aaaa"), findings).contains("lens a: {role} in failed test")
}
