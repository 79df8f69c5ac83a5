// Adds a run's records to the saved ones.
//
// A facility may hand in the same growing sheets every day, so a record that's already saved is
// passed over. One that differs from its saved version is only taken as a correction on request.
// A repair of a part that no test or session names may be misspelled, so it needs a request too.
// So does a correction that strands a repair, by taking away the last mention of its part.
// And so does a test or a session that names a part which no saved record does.
import ./records { Part, Records, Repair, Session, Test, is_seen }

pub data Batch { tests: List<Test> = [], repairs: List<Repair> = [], sessions: List<Session> = [] }

// What the user has allowed one run to do.
pub data Permissions {
  may_amend: Bool,      // `--amend`
  may_add_parts: Bool,  // `--new-parts`
}

pub type Conflict =
  | given_twice(noun: Text, id: Text)
  | differs_from_saved(noun: Text, id: Text)
  | unknown_part(repair_id: Text, part: Part)
  | unseen_parts(mentions: List<Mention>)

// A part, and a record that names it.
pub data Mention { part: Part, noun: Text, id: Text }

// `amended` has the records that were replaced, as they were, by id.
pub data Tally<T> { new: Int, amended: Map<Text, T>, known: Int }
pub data Tallies { tests: Tally<Test>, repairs: Tally<Repair>, sessions: Tally<Session> }

// The tallies have the old version of every saved record that changed, and of no other.
pub spec fn notes_every_change(was: Records, now: Records, tallies: Tallies) -> Bool {
  has_the_replaced(was.tests, now.tests, tallies.tests.amended)
    and has_the_replaced(was.repairs, now.repairs, tallies.repairs.amended)
    and has_the_replaced(was.sessions, now.sessions, tallies.sessions.amended)
}

spec fn has_the_replaced<T: Equal + Copy + Owned>(
  was: Map<Text, T>,
  now: Map<Text, T>,
  amended: Map<Text, T>,
) -> Bool {
  every id: Text {
    if now.get(id) == was.get(id) { not amended.has(id) } else { amended.get(id) == was.get(id) }
  }
}

pub spec fn holds_batch(records: Records, batch: Batch) -> Bool {
  (every check in batch.tests { records.tests.get(check.id) == check })
    and (every repair in batch.repairs { records.repairs.get(repair.id) == repair })
    and (every session in batch.sessions { records.sessions.get(session.id) == session })
}

// Under an id that the batch doesn't name, no record is added, changed or dropped.
pub spec fn leaves_the_rest(was: Records, now: Records, batch: Batch) -> Bool {
  every id: Text {
    (now.tests.get(id) == was.tests.get(id) or batch.tests.any(check => check.id == id))
      and (now.repairs.get(id) == was.repairs.get(id)
        or batch.repairs.any(repair => repair.id == id))
      and (now.sessions.get(id) == was.sessions.get(id)
        or batch.sessions.any(session => session.id == id))
  }
}

pub spec fn keeps_all(was: Records, now: Records) -> Bool {
  (every id, check in was.tests { now.tests.get(id) == check })
    and (every id, repair in was.repairs { now.repairs.get(id) == repair })
    and (every id, session in was.sessions { now.sessions.get(id) == session })
}

// A void test counts, and a repair doesn't.
spec fn is_tested_or_used(records: Records, part: Part) -> Bool {
  (any _, check in records.tests { check.parts.has(part) })
    or (any _, session in records.sessions { session.parts.has(part) })
}

// No repair has come into force for a part that no test or session names.
pub spec fn adds_no_stray_repair(was: Records, now: Records) -> Bool {
  every id, repair in now.repairs {
    repair.is_void
      or was.repairs.get(id) == repair
      or every part in repair.parts { is_tested_or_used(now, part) }
  }
}

// No repair that's in force has lost the last test or session that named one of its parts.
pub spec fn strands_no_repair(was: Records, now: Records) -> Bool {
  every _, repair in now.repairs {
    repair.is_void or every part in repair.parts {
      if is_tested_or_used(was, part) { is_tested_or_used(now, part) }
    }
  }
}

spec fn has_no_records(records: Records) -> Bool {
  records.tests.size == 0 and records.repairs.size == 0 and records.sessions.size == 0
}

// Once there are records, no test or session that counts has a part or slide that's new to them.
pub spec fn brings_in_no_part(was: Records, now: Records) -> Bool {
  has_no_records(was)
    or ((every _, check in now.tests {
      check.outcome is :void or every part in check.parts { is_seen(was, part) }
    })
      and every _, session in now.sessions {
        every part in session.parts { is_seen(was, part) }
      })
}

// No id is given in two ways. Without leave, no record differs from its saved version, no new or
// amended repair is of an unknown part, no repair that stays as it was is stranded, and no test or
// session names an unseen part.
pub spec fn is_acceptable(saved: Records, batch: Batch, permissions: Permissions) -> Bool {
  Permissions { may_amend, may_add_parts } = permissions
  has_no_conflict(saved.tests, batch.tests, may_amend, check => check.id)
    and has_no_conflict(saved.repairs, batch.repairs, may_amend, repair => repair.id)
    and has_no_conflict(saved.sessions, batch.sessions, may_amend, session => session.id)
    and (may_add_parts or every repair in batch.repairs {
      repair.is_void
        or saved.repairs.get(repair.id) == repair
        or every part in repair.parts { will_be_named(saved, batch, part) }
    })
    and (may_add_parts or every id, repair in saved.repairs {
      repair.is_void
        or batch.repairs.any(given => given.id == id and given != repair)
        or every part in repair.parts {
          if is_tested_or_used(saved, part) { will_be_named(saved, batch, part) }
        }
    })
    and (may_add_parts or every part: Part { not is_unseen(saved, batch, part) })
}

// A record that's given again as it was saved has only seen parts, so it needs no exception.
spec fn is_unseen(saved: Records, batch: Batch, part: Part) -> Bool {
  is_given = (any check in batch.tests { check.outcome is not :void and check.parts.has(part) })
    or any session in batch.sessions { session.parts.has(part) }
  is_given and not is_seen(saved, part) and not has_no_records(saved)
}

// A test or a session in the batch names the part, or a saved one that the batch doesn't replace.
spec fn will_be_named(saved: Records, batch: Batch, part: Part) -> Bool {
  (any check in batch.tests { check.parts.has(part) })
    or (any session in batch.sessions { session.parts.has(part) })
    or (any id, check in saved.tests {
      check.parts.has(part) and not batch.tests.any(given => given.id == id)
    })
    or (any id, session in saved.sessions {
      session.parts.has(part) and not batch.sessions.any(given => given.id == id)
    })
}

spec fn has_no_conflict<T: Equal + Copy + Owned>(
  saved: Map<Text, T>,
  given: [T],
  may_amend: Bool,
  id_of: fn(T) -> Text,
) -> Bool {
  every record in given {
    (may_amend or not saved.has(id_of(record)) or saved.get(id_of(record)) == record)
      and every other in given { id_of(other) != id_of(record) or other == record }
  }
}

// After a failure, `saved` may hold part of the batch, and has to be thrown away.
pub fn add_batch(edit saved: Records, batch: Batch, permissions: Permissions) -> Tallies {
  claim succeeds == is_acceptable(old saved, batch, permissions)
  claim if succeeds { holds_batch(saved, batch) }
  claim leaves_the_rest(old saved, saved, batch)
  claim if succeeds { notes_every_change(old saved, saved, result) }
  claim if not permissions.may_amend { keeps_all(old saved, saved) }
  claim if succeeds and not permissions.may_add_parts { adds_no_stray_repair(old saved, saved) }
  claim if succeeds and not permissions.may_add_parts { strands_no_repair(old saved, saved) }
  claim if succeeds and not permissions.may_add_parts { brings_in_no_part(old saved, saved) }

  // Only a correction can strand a repair, so other runs needn't go through the history for this.
  known_before = if permissions.may_amend and not permissions.may_add_parts {
    tested_or_used_parts(saved)
  } else {
    none
  }

  taking_effect =
    batch.repairs.filter(repair => not repair.is_void and saved.repairs.get(repair.id) != repair)
  unseen = if permissions.may_add_parts { List<Mention>() } else { unseen_parts(saved, batch) }
  tallies = Tallies {
    tests: merge(edit saved.tests, batch.tests, "test", permissions.may_amend, check => check.id),
    repairs: merge(
      edit saved.repairs,
      batch.repairs,
      "repair",
      permissions.may_amend,
      repair => repair.id,
    ),
    sessions: merge(
      edit saved.sessions,
      batch.sessions,
      "session",
      permissions.may_amend,
      session => session.id,
    ),
  }

  prove every part: Part {
    is_tested_or_used(saved, part) == will_be_named(old saved, batch, part)
  }

  prove if unseen.first() is some(mention) { is_unseen(old saved, batch, mention.part) }

  if not permissions.may_add_parts { refuse_unknown_parts(saved, taking_effect) }
  if known_before is some(known) { refuse_stranded_repairs(saved, known) }
  if not unseen.is_empty() { fail Conflict.unseen_parts(unseen) }
  tallies
}

// Gives each such part once, with the first record that names it.
fn unseen_parts(saved: Records, batch: Batch) -> List<Mention> {
  claim every part: Part {
    result.any(mention => mention.part == part) == is_unseen(saved, batch, part)
  }

  if saved.tests.is_empty() and saved.repairs.is_empty() and saved.sessions.is_empty() { return [] }

  seen = saved.parts()
  in_tests = batch.tests.flat_map(check => {
    check.parts
      .filter(part => check.outcome is not :void and not seen.has(part))
      .map(part => Mention { part, noun: "test", id: check.id })
  })

  in_sessions = batch.sessions.flat_map(session => {
    session.parts
      .filter(part => not seen.has(part))
      .map(part => Mention { part, noun: "session", id: session.id })
  })

  first_mentions(in_tests + in_sessions)
}

fn first_mentions(mentions: [Mention]) -> List<Mention> {
  claim every part: Part {
    result.any(mention => mention.part == part) == mentions.any(mention => mention.part == part)
  }

  var named = Set<Part>(), first = List<Mention>()
  for done, mention in mentions {
    invariant every part: Part {
      named.has(part) == first.any(kept => kept.part == part)
        and named.has(part) == mentions[..done].any(earlier => earlier.part == part)
    }

    if named.add(mention.part) { first.push(mention) }
  }

  first
}

fn refuse_unknown_parts(records: Records, repairs: [Repair]) {
  claim succeeds == every repair in repairs {
    every part in repair.parts { is_tested_or_used(records, part) }
  }

  // Most runs bring no repair, and needn't go through the history.
  if repairs.is_empty() { return }

  known = tested_or_used_parts(records)
  for repair in repairs {
    if repair.parts.first_where(part => not known.has(part)) is some(unknown) {
      fail Conflict.unknown_part(repair.id, unknown)
    }
  }
}

fn refuse_stranded_repairs(records: Records, known_before: Set<Part>) {
  claim succeeds == every _, repair in records.repairs {
    repair.is_void or every part in repair.parts {
      if known_before.has(part) { is_tested_or_used(records, part) }
    }
  }

  lost = known_before.difference(tested_or_used_parts(records))
  for _, repair in records.repairs {
    if not repair.is_void and repair.parts.first_where(part => lost.has(part)) is some(stranded) {
      fail Conflict.unknown_part(repair.id, stranded)
    }
  }
}

fn tested_or_used_parts(records: Records) -> Set<Part> {
  claim every part: Part { result.has(part) == is_tested_or_used(records, part) }

  var parts = Set<Part>()
  for _, check in records.tests {
    invariant every part in parts { is_tested_or_used(records, part) }

    parts.extend(check.parts)
  }

  for _, session in records.sessions {
    invariant every part in parts { is_tested_or_used(records, part) }

    parts.extend(session.parts)
  }

  parts
}

fn merge<T: Equal + Copy + Owned>(
  edit saved: Map<Text, T>,
  incoming: [T],
  noun: Str,
  may_amend: Bool,
  id_of: fn(T) -> Text,
) -> Tally<T> {
  claim succeeds == has_no_conflict(old saved, incoming, may_amend, id_of)
  claim if succeeds {
    every record in incoming { saved.get(id_of(record)) == record }
  }

  claim every id: Text {
    saved.get(id) == (old saved).get(id) or incoming.any(record => id_of(record) == id)
  }

  claim if not may_amend {
    every id, record in old saved { saved.get(id) == record }
  }

  claim if succeeds { has_the_replaced(old saved, saved, result.amended) }

  var tally = Tally<T> { new: 0, amended: Map(), known: 0 }, seen = Set<Text>()
  for done, record in incoming {
    invariant every id: Text {
      seen.has(id) == incoming[..done].any(taken => id_of(taken) == id)
    }

    invariant every id: Text { seen.has(id) or saved.get(id) == (old saved).get(id) }
    invariant has_the_replaced(old saved, saved, tally.amended)
    invariant every taken in incoming[..done] { saved.get(id_of(taken)) == taken }
    invariant if not may_amend {
      every id, kept in old saved { saved.get(id) == kept }
    }

    id = id_of(record)
    if seen.has(id) {
      if saved.get(id) != record { fail Conflict.given_twice(noun, id) }
      continue
    }

    seen.add(id)
    if saved.get(id) == record {
      tally.known += 1
    } else if not saved.has(id) {
      tally.new += 1
      saved[id] = record
    } else if may_amend {
      tally.amended[id] = saved[id]
      saved[id] = record
    } else {
      fail Conflict.differs_from_saved(noun, id)
    }
  }

  tally
}
