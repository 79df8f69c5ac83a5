import ./records { Test }
import ./samples { failed, imaged, passed }

fn news(edit told: Told, tests: [Test], owner: Str = "Ana") -> List<Text> {
  sessions = Map.of([imaged(10, 12, "aaaa", owner)], session => (session.id, session))
  told.catch_up(sessions, Findings.of(tests, []))
    .map(notice => "{notice.subject.owner}: {notice.was.label} to {notice.now.label}")
}

test "each change is told once, even a change back" {
  var told = Told.new()
  cleared = [passed(1, "aaaa"), passed(20, "aaaa")]
  expect news(edit told, [passed(1, "aaaa")]).is_empty()
  expect news(edit told, cleared) == ["Ana: unverified to cleared"]
  expect news(edit told, cleared).is_empty()
  expect news(edit told, cleared + [failed(15, "aaaa")]) == ["Ana: cleared to in doubt"]
  expect news(edit told, cleared + [failed(15, "aaaa"), failed(16, "aaaa")]).is_empty()
  expect news(edit told, cleared) == ["Ana: in doubt to cleared"]
  expect news(edit told, []) == ["Ana: cleared to unverified"]
}

test "a corrected owner is told, and the first one isn't told again" {
  var told = Told.new()
  tests = [failed(15, "aaaa")]
  expect news(edit told, tests, "Ana") == ["Ana: unverified to in doubt"]
  expect news(edit told, tests, "Ben") == ["Ben: unverified to in doubt"]
  expect news(edit told, tests, "Ana").is_empty()
}
