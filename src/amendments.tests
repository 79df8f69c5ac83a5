import ./intake { add_batch }
import ./records { Batch }
import ./samples { amend_and_new_parts, hour, imaged, new_parts_only, passed, repaired, retired }

fn lines_for(first: Batch, correction: Batch) -> List<Text> {
  var saved = Records {}
  _ = add_batch(edit saved, first, new_parts_only)
  tallies = add_batch(edit saved, correction, amend_and_new_parts)
  report(tallies, saved).lines()[1..].map(line => Text(line))
}

test "tests come before repairs and sessions, each by id as text, and each once" {
  tests = ["T2", "T10"].map(id => Test { ..passed(1, "aaaa"), id })
  repair = Repair { ..repaired(6, :lamp, "a"), id: "R1" }
  session = Session { ..imaged(2, 3, "aaaa"), id: "A1" }
  correction = Batch {
    tests: (tests + tests).map(check => Test { ..check, outcome: :void }),
    repairs: [Repair { ..retired(6, :slide, "s"), id: "R1" }],
    sessions: [Session { ..session, owner: "ana", end: hour(3) + 1s, pictures: ["b", "a"] }],
  }

  expect lines_for(Batch { tests, repairs: [repair], sessions: [session] }, correction) == [
    "Amended records (4):",
    "  test T10",
    "    result: was pass, now void",
    "  test T2",
    "    result: was pass, now void",
    "  repair R1",
    "    microscope: was north, now -",
    "    lamp: was a, now -",
    "    slide: was -, now s",
    "    retire: was no, now yes",
    "  session A1",
    "    owner: was Ana, now ana",
    "    end: was 2027-01-01 03:00, now 2027-01-01 03:00:01",
    "    pictures: was aaaa-2.tif, now b;a",
  ]
}

fn with_pictures(names: Str) -> Batch {
  Batch {
    sessions: [Session { ..imaged(2, 3, "aaaa"), pictures: names.words().map(name => Text(name)) }],
  }
}

test "a change is listed even if it's only of order, or its two values look alike" {
  (was, now, change) = each(("a b", "b a", "was a;b, now b;a"), ("-", "", "was -, now -"))
  expect lines_for(with_pictures(was), with_pictures(now))[2..] == ["    pictures: {change}"]
}
