// Adds a run's records to the saved ones.
//
// A facility may hand in the same growing sheets every day, so a record that's already saved is
// passed over. One that differs from its saved version is only taken as a correction on request.
import ./records { Records, Repair, Session, Test }

pub data Batch { tests: List<Test> = [], repairs: List<Repair> = [], sessions: List<Session> = [] }

pub type Conflict = given_twice(noun: Text, id: Text) | differs_from_saved(noun: Text, id: Text)

pub data Tally { new: Int, amended: Int, known: Int }
pub data Tallies { tests: Tally, repairs: Tally, sessions: Tally }

// After a failure, `saved` may hold part of the batch, and has to be thrown away.
pub fn add_batch(edit saved: Records, batch: Batch, may_amend: Bool) -> Tallies {
  claim if succeeds {
    (every check in batch.tests { saved.tests.get(check.id) == check })
      and (every repair in batch.repairs { saved.repairs.get(repair.id) == repair })
      and (every session in batch.sessions { saved.sessions.get(session.id) == session })
  }

  claim if not may_amend {
    (every id, check in old saved.tests { saved.tests.get(id) == check })
      and (every id, repair in old saved.repairs { saved.repairs.get(id) == repair })
      and (every id, session in old saved.sessions { saved.sessions.get(id) == session })
  }

  Tallies {
    tests: merge(edit saved.tests, batch.tests, "test", may_amend, check => check.id),
    repairs: merge(edit saved.repairs, batch.repairs, "repair", may_amend, repair => repair.id),
    sessions: merge(
      edit saved.sessions,
      batch.sessions,
      "session",
      may_amend,
      session => session.id,
    ),
  }
}

fn merge<T: Equal + Copy + Owned>(
  edit saved: Map<Text, T>,
  incoming: [T],
  noun: Str,
  may_amend: Bool,
  id_of: fn(T) -> Text,
) -> Tally {
  var tally = Tally { new: 0, amended: 0, known: 0 }, seen = Set<Text>()
  for record in incoming {
    id = id_of(record)
    if seen.has(id) {
      if saved.get(id) != record { fail Conflict.given_twice(noun, id) }
      continue
    }

    seen.add(id)
    if saved.get(id) == record {
      tally.known += 1
    } else if not saved.has(id) {
      tally.new += 1
      saved[id] = record
    } else if may_amend {
      tally.amended += 1
      saved[id] = record
    } else {
      fail Conflict.differs_from_saved(noun, id)
    }
  }

  tally
}
