import ./records { Test }
import ./samples { failed, imaged, passed }

// What one run leaves for the next.
data Memory { told: Told = Told {}, statuses: Map<Text, Status> = Map() }

fn news(edit memory: Memory, tests: [Test], owner: Str = "Ana") -> List<Text> {
  sessions = Map.of([imaged(10, 12, "aaaa", owner)], session => (session.id, session))
  notices = memory.told.catch_up(memory.statuses, sessions, Findings.of(tests, []))
  memory.statuses = memory.told.by_session(sessions)
  notices.map(notice => "{notice.subject.owner}: {notice.was.label} to {notice.now.label}")
}

test "each change is told once, even a change back" {
  var memory = Memory {}
  cleared = [passed(1, "aaaa"), passed(20, "aaaa")]
  expect news(edit memory, [passed(1, "aaaa")]).is_empty()
  expect news(edit memory, cleared) == ["Ana: unverified to cleared"]
  expect news(edit memory, cleared).is_empty()
  expect news(edit memory, cleared + [failed(15, "aaaa")]) == ["Ana: cleared to in doubt"]
  expect news(edit memory, cleared + [failed(15, "aaaa"), failed(16, "aaaa")]).is_empty()
  expect news(edit memory, cleared) == ["Ana: in doubt to cleared"]
  expect news(edit memory, []) == ["Ana: cleared to unverified"]
}

test "a corrected owner is told, and the first one isn't told again" {
  var memory = Memory {}
  tests = [failed(15, "aaaa")]
  expect news(edit memory, tests, "Ana") == ["Ana: unverified to in doubt"]
  expect news(edit memory, tests, "Ben") == ["Ben: unverified to in doubt"]
  expect news(edit memory, tests, "Ana").is_empty()
}

test "a change is told, even if the same run gives the session back to an earlier owner" {
  var memory = Memory {}
  tests = [failed(15, "aaaa")]
  expect news(edit memory, tests, "Ana") == ["Ana: unverified to in doubt"]
  expect news(edit memory, [], "Ben") == ["Ben: in doubt to unverified"]
  expect news(edit memory, tests, "Ana") == ["Ana: unverified to in doubt"]
}
