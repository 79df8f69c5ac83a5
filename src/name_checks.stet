// Refuses names that look misspelled, since they could hide a failure or a repair from the real
// part. `--new-parts` skips all of this. There are two rules, which count different records.
//
// - A test or a session may only name parts that were *seen* before the run. A saved repair makes a
//   part seen, and a void record doesn't.
// - A repair is *stray* if, after the run, one of its parts isn't *tested or used*. For that, a
//   void test counts, and a repair doesn't. A run may not add a stray repair, nor *strand* a saved
//   one by correcting the last test or session that named its part.
import ./records { Batch, Part, Records, Repair, is_seen }

pub type BadName = stray_repair(id: Text, part: Part) | unseen_parts(mentions: List<Mention>)

// A part, and a record that names it.
pub data Mention { part: Part, noun: Text, id: Text }

pub fn BadName.message(self) -> Text {
  problem = match self {
    :stray_repair(id, part) => {
      could_name_it = if part.is_slide() { "test" } else { "test or session" }
      "repair {id} is of {part.full_label()}, which no {could_name_it} names"
    }
    :unseen_parts(mentions) => {
      names = mentions.map(mention => "{mention.part.full_label()} ({mention.noun} {mention.id})")
      "no saved record names {names.join(", ")}"
    }
  }

  "{problem}; check the spelling, or pass --new-parts"
}

pub spec fn is_tested_or_used(records: Records, part: Part) -> Bool {
  (any _, check in records.tests { check.parts.has(part) })
    or (any _, session in records.sessions { session.parts.has(part) })
}

// No repair has come into force for a part that no test or session names.
pub spec fn adds_no_stray_repair(was: Records, now: Records) -> Bool {
  every id, repair in now.repairs {
    repair.is_void
      or was.repairs.get(id) == repair
      or every part in repair.parts { is_tested_or_used(now, part) }
  }
}

// No repair that's in force has lost the last test or session that named one of its parts.
pub spec fn strands_no_repair(was: Records, now: Records) -> Bool {
  every _, repair in now.repairs {
    repair.is_void or every part in repair.parts {
      if is_tested_or_used(was, part) { is_tested_or_used(now, part) }
    }
  }
}

spec fn has_no_records(records: Records) -> Bool {
  records.tests.size == 0 and records.repairs.size == 0 and records.sessions.size == 0
}

// Once there are records, no test or session that counts has a part or slide that's new to them.
pub spec fn brings_in_no_part(was: Records, now: Records) -> Bool {
  has_no_records(was)
    or ((every _, check in now.tests {
      check.outcome is :void or every part in check.parts { is_seen(was, part) }
    })
      and every _, session in now.sessions {
        every part in session.parts { is_seen(was, part) }
      })
}

// No new or amended repair is stray, no repair that stays as it was is stranded, and no test or
// session names an unseen part.
pub spec fn has_acceptable_names(saved: Records, batch: Batch) -> Bool {
  adds_no_stray = every repair in batch.repairs {
    repair.is_void
      or saved.repairs.get(repair.id) == repair
      or every part in repair.parts { will_be_tested_or_used(saved, batch, part) }
  }

  strands_none = every id, repair in saved.repairs {
    repair.is_void
      or batch.repairs.any(given => given.id == id and given != repair)
      or every part in repair.parts {
        if is_tested_or_used(saved, part) { will_be_tested_or_used(saved, batch, part) }
      }
  }

  adds_no_stray and strands_none and every part: Part { not is_unseen(saved, batch, part) }
}

// A record that's given again as it was saved has only seen parts, so it needs no exception.
spec fn is_unseen(saved: Records, batch: Batch, part: Part) -> Bool {
  is_given = (any check in batch.tests { check.outcome is not :void and check.parts.has(part) })
    or any session in batch.sessions { session.parts.has(part) }
  is_given and not is_seen(saved, part) and not has_no_records(saved)
}

// A test or a session in the batch names the part, or a saved one that the batch doesn't replace.
pub spec fn will_be_tested_or_used(saved: Records, batch: Batch, part: Part) -> Bool {
  (any check in batch.tests { check.parts.has(part) })
    or (any session in batch.sessions { session.parts.has(part) })
    or (any id, check in saved.tests {
      check.parts.has(part) and not batch.tests.any(given => given.id == id)
    })
    or (any id, session in saved.sessions {
      session.parts.has(part) and not batch.sessions.any(given => given.id == id)
    })
}

// What the checks need to know of the saved records, from before a batch is merged into them.
pub type NameChecks {
  repairs_coming_into_force: List<Repair>,
  parts_at_risk: Set<Part>,  // A correction could stop these from being tested or used.
  unseen: List<Mention>,
}

pub fn NameChecks.before_merging(saved: Records, batch: Batch, may_amend: Bool) -> NameChecks {
  NameChecks {
    repairs_coming_into_force: batch.repairs.filter(
      repair => not repair.is_void and saved.repairs.get(repair.id) != repair
    ),
    parts_at_risk: if may_amend { tested_or_used_parts(saved) } else { Set() },
    unseen: unseen_parts(saved, batch),
  }
}

pub fn NameChecks.enforce(self, merged: Records) {
  refuse_stray_repairs(merged, @repairs_coming_into_force)
  refuse_stranded_repairs(merged, @parts_at_risk)
  if not @unseen.is_empty() { fail BadName.unseen_parts(@unseen) }
}

fn refuse_stray_repairs(records: Records, repairs: [Repair]) {
  claim succeeds == every repair in repairs {
    every part in repair.parts { is_tested_or_used(records, part) }
  }

  // Most runs bring no repair, and needn't go through the history.
  if repairs.is_empty() { return }

  tested_or_used = tested_or_used_parts(records)
  for repair in repairs {
    if repair.parts.first_where(part => not tested_or_used.has(part)) is some(stray) {
      fail BadName.stray_repair(repair.id, stray)
    }
  }
}

fn refuse_stranded_repairs(records: Records, parts_at_risk: Set<Part>) {
  claim succeeds == every _, repair in records.repairs {
    repair.is_void or every part in repair.parts {
      if parts_at_risk.has(part) { is_tested_or_used(records, part) }
    }
  }

  // Most runs can't correct anything, and needn't go through the history.
  if parts_at_risk.is_empty() { return }

  lost = parts_at_risk.difference(tested_or_used_parts(records))
  for _, repair in records.repairs {
    if not repair.is_void and repair.parts.first_where(part => lost.has(part)) is some(stranded) {
      fail BadName.stray_repair(repair.id, stranded)
    }
  }
}

fn tested_or_used_parts(records: Records) -> Set<Part> {
  claim every part: Part { result.has(part) == is_tested_or_used(records, part) }

  var parts = Set<Part>()
  for _, check in records.tests {
    invariant every part in parts { is_tested_or_used(records, part) }

    parts.extend(check.parts)
  }

  for _, session in records.sessions {
    invariant every part in parts { is_tested_or_used(records, part) }

    parts.extend(session.parts)
  }

  parts
}

// Gives each such part once, with the first record that names it.
fn unseen_parts(saved: Records, batch: Batch) -> List<Mention> {
  claim every part: Part {
    result.any(mention => mention.part == part) == is_unseen(saved, batch, part)
  }

  claim if result.first() is some(mention) { is_unseen(saved, batch, mention.part) }

  if saved.tests.is_empty() and saved.repairs.is_empty() and saved.sessions.is_empty() { return [] }

  seen = saved.parts()
  in_tests = batch.tests.flat_map(check => {
    check.parts
      .filter(part => check.outcome is not :void and not seen.has(part))
      .map(part => Mention { part, noun: "test", id: check.id })
  })

  in_sessions = batch.sessions.flat_map(session => {
    session.parts
      .filter(part => not seen.has(part))
      .map(part => Mention { part, noun: "session", id: session.id })
  })

  first_mentions(in_tests + in_sessions)
}

fn first_mentions(mentions: [Mention]) -> List<Mention> {
  claim every part: Part {
    result.any(mention => mention.part == part) == mentions.any(mention => mention.part == part)
  }

  var named = Set<Part>(), first = List<Mention>()
  for done, mention in mentions {
    invariant every part: Part {
      named.has(part) == first.any(kept => kept.part == part)
        and named.has(part) == mentions[..done].any(earlier => earlier.part == part)
    }

    if named.add(mention.part) { first.push(mention) }
  }

  first
}
