// Adds a run's records to the saved ones.
//
// A facility may hand in the same growing sheets every day, so a record that's already saved is
// passed over. One that differs from its saved version is only taken as a correction on request.
import ./name_checks {
  NameChecks, adds_no_stray_repair, brings_in_no_part, has_acceptable_names, is_tested_or_used,
  strands_no_repair, will_be_tested_or_used,
}
import ./records { Batch, Part, Records, Repair, Session, Test }

// What the user has allowed one run to do.
pub data Permissions {
  may_amend: Bool,      // `--amend`
  may_add_parts: Bool,  // `--new-parts`
}

pub type Conflict = given_twice(noun: Text, id: Text) | differs_from_saved(noun: Text, id: Text)

pub fn Conflict.message(self) -> Text {
  match self {
    :given_twice(noun, id) => "{noun} {id} is given in two different ways"
    :differs_from_saved(noun, id) =>
      "{noun} {id} differs from the saved one; to correct that, pass --amend; "
        + "a different record needs a new id"
  }
}

// `amended` has the records that were replaced, as they were, by id.
pub data Tally<T> { new: Int, amended: Map<Text, T>, already_saved: Int }
pub data Tallies { tests: Tally<Test>, repairs: Tally<Repair>, sessions: Tally<Session> }

// The tallies have the old version of every saved record that changed, and of no other.
pub spec fn notes_every_change(was: Records, now: Records, tallies: Tallies) -> Bool {
  has_the_replaced(was.tests, now.tests, tallies.tests.amended)
    and has_the_replaced(was.repairs, now.repairs, tallies.repairs.amended)
    and has_the_replaced(was.sessions, now.sessions, tallies.sessions.amended)
}

spec fn has_the_replaced<T: Equal + Copy + Owned>(
  was: Map<Text, T>,
  now: Map<Text, T>,
  amended: Map<Text, T>,
) -> Bool {
  every id: Text {
    if now.get(id) == was.get(id) { not amended.has(id) } else { amended.get(id) == was.get(id) }
  }
}

pub spec fn holds_batch(records: Records, batch: Batch) -> Bool {
  (every check in batch.tests { records.tests.get(check.id) == check })
    and (every repair in batch.repairs { records.repairs.get(repair.id) == repair })
    and (every session in batch.sessions { records.sessions.get(session.id) == session })
}

// Under an id that the batch doesn't name, no record is added, changed or dropped.
pub spec fn leaves_the_rest(was: Records, now: Records, batch: Batch) -> Bool {
  every id: Text {
    (now.tests.get(id) == was.tests.get(id) or batch.tests.any(check => check.id == id))
      and (now.repairs.get(id) == was.repairs.get(id)
        or batch.repairs.any(repair => repair.id == id))
      and (now.sessions.get(id) == was.sessions.get(id)
        or batch.sessions.any(session => session.id == id))
  }
}

pub spec fn keeps_all(was: Records, now: Records) -> Bool {
  (every id, check in was.tests { now.tests.get(id) == check })
    and (every id, repair in was.repairs { now.repairs.get(id) == repair })
    and (every id, session in was.sessions { now.sessions.get(id) == session })
}

// No id is given in two ways. Without permission, no record differs from its saved version, and no
// name looks misspelled.
pub spec fn is_acceptable(saved: Records, batch: Batch, permissions: Permissions) -> Bool {
  Permissions { may_amend, may_add_parts } = permissions
  has_no_conflict(saved.tests, batch.tests, may_amend, check => check.id)
    and has_no_conflict(saved.repairs, batch.repairs, may_amend, repair => repair.id)
    and has_no_conflict(saved.sessions, batch.sessions, may_amend, session => session.id)
    and (may_add_parts or has_acceptable_names(saved, batch))
}

spec fn has_no_conflict<T: Equal + Copy + Owned>(
  saved: Map<Text, T>,
  given: [T],
  may_amend: Bool,
  id_of: fn(T) -> Text,
) -> Bool {
  every record in given {
    (may_amend or not saved.has(id_of(record)) or saved.get(id_of(record)) == record)
      and every other in given { id_of(other) != id_of(record) or other == record }
  }
}

// After a failure, `saved` may hold part of the batch, and has to be thrown away.
pub fn add_batch(edit saved: Records, batch: Batch, permissions: Permissions) -> Tallies {
  claim succeeds == is_acceptable(old saved, batch, permissions)
  claim if succeeds { holds_batch(saved, batch) }
  claim leaves_the_rest(old saved, saved, batch)
  claim if succeeds { notes_every_change(old saved, saved, result) }
  claim if not permissions.may_amend { keeps_all(old saved, saved) }
  claim if succeeds and not permissions.may_add_parts { adds_no_stray_repair(old saved, saved) }
  claim if succeeds and not permissions.may_add_parts { strands_no_repair(old saved, saved) }
  claim if succeeds and not permissions.may_add_parts { brings_in_no_part(old saved, saved) }

  if permissions.may_add_parts { return merge_batch(edit saved, batch, permissions.may_amend) }

  // The names are judged last, so that a conflict of ids is the one that's reported.
  checks = NameChecks.before_merging(saved, batch, permissions.may_amend)
  tallies = merge_batch(edit saved, batch, permissions.may_amend)
  proof tested_or_used_after_merging(old saved, saved, batch)
  checks.enforce(saved)
  tallies
}

// Fails just as `add_batch` would if nothing had been saved yet.
pub fn check_first_batch(batch: Batch, permissions: Permissions) {
  var nothing_saved = Records {}
  _ = add_batch(edit nothing_saved, batch, permissions)
}

proof fn tested_or_used_after_merging(was: Records, now: Records, batch: Batch) {
  require holds_batch(now, batch) and leaves_the_rest(was, now, batch)

  claim every part: Part {
    is_tested_or_used(now, part) == will_be_tested_or_used(was, batch, part)
  }
}

fn merge_batch(edit saved: Records, batch: Batch, may_amend: Bool) -> Tallies {
  Tallies {
    tests: merge(edit saved.tests, batch.tests, "test", may_amend, check => check.id),
    repairs: merge(edit saved.repairs, batch.repairs, "repair", may_amend, repair => repair.id),
    sessions: merge(edit saved.sessions, batch.sessions, "session", may_amend, used => used.id),
  }
}

fn merge<T: Equal + Copy + Owned>(
  edit saved: Map<Text, T>,
  incoming: [T],
  noun: Str,
  may_amend: Bool,
  id_of: fn(T) -> Text,
) -> Tally<T> {
  claim succeeds == has_no_conflict(old saved, incoming, may_amend, id_of)
  claim if succeeds {
    every record in incoming { saved.get(id_of(record)) == record }
  }

  claim every id: Text {
    saved.get(id) == (old saved).get(id) or incoming.any(record => id_of(record) == id)
  }

  claim if not may_amend {
    every id, record in old saved { saved.get(id) == record }
  }

  claim if succeeds { has_the_replaced(old saved, saved, result.amended) }

  var tally = Tally<T> { new: 0, amended: Map(), already_saved: 0 }, merged_ids = Set<Text>()
  for done, record in incoming {
    invariant every id: Text {
      merged_ids.has(id) == incoming[..done].any(taken => id_of(taken) == id)
    }

    invariant every id: Text { merged_ids.has(id) or saved.get(id) == (old saved).get(id) }
    invariant has_the_replaced(old saved, saved, tally.amended)
    invariant every taken in incoming[..done] { saved.get(id_of(taken)) == taken }
    invariant if not may_amend {
      every id, kept in old saved { saved.get(id) == kept }
    }

    id = id_of(record)
    if merged_ids.has(id) {
      if saved.get(id) != record { fail Conflict.given_twice(noun, id) }
      continue
    }

    merged_ids.add(id)
    if saved.get(id) == record {
      tally.already_saved += 1
    } else if not saved.has(id) {
      tally.new += 1
      saved[id] = record
    } else if may_amend {
      tally.amended[id] = saved[id]
      saved[id] = record
    } else {
      fail Conflict.differs_from_saved(noun, id)
    }
  }

  tally
}
