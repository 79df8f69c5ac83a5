// What the facility records: tests, repairs and imaging sessions.
//
// Every time here is a reading of the facility's wall clock, held as if that clock showed UTC.
import json { Json }
import ./names { plain_name }

// A reference slide can make a test fail just as a microscope's parts can, so it's a kind of part.
pub type Kind = lamp | lens | filter | detector | slide

pub const microscope_kinds: List<Kind> = [:lamp, :lens, :filter, :detector]

// Two microscopes may each have a lens called "40x", so the microscope is part of its identity.
// Slides travel between microscopes, and belong to none.
pub data Part { microscope: Text, kind: Kind, name: Text }
  where kind is not :slide or microscope.is_empty()

// A void test or repair was entered by mistake, and counts for nothing.
pub type Outcome = pass | fail | void

// A look at a reference slide through one part of each kind, in the order of `Kind.all`. The slide
// itself comes last, if it was recorded.
pub data Test { id: Text, at: Moment, parts: List<Part>, outcome: Outcome }
  where 4 <= parts.size <= 5 and is_combination(parts)

fn is_combination(parts: [Part]) -> Bool {
  every at, part in parts {
    Int(part.kind) == at and (part.kind is :slide or part.microscope == parts[0].microscope)
  }
}

// A retirement is a repair that takes its parts out of use.
pub data Repair {
  id: Text,
  at: Moment,
  parts: List<Part>,
  is_void: Bool = false,
  is_retirement: Bool = false,
}

// Earlier versions refuse a field that they don't know, so it's only written where it's true.
pub Repair is Json { omits_defaults = true }

// A session may use several parts of one kind, such as a filter for each channel.
pub data Session {
  id: Text,
  owner: Text,
  start: Moment,
  end: Moment,
  parts: List<Part>,
  pictures: List<Text>,
} where start < end and parts.size > 0 and every part in parts { part.kind is not :slide }

// Each record is kept under its id.
pub data Records {
  tests: Map<Text, Test> = Map(),
  repairs: Map<Text, Repair> = Map(),
  sessions: Map<Text, Session> = Map(),
}

pub Records is Json

// The records that one run hands in.
pub data Batch { tests: List<Test> = [], repairs: List<Repair> = [], sessions: List<Session> = [] }

pub fn slide_named(name: Str) -> Part { Part { microscope: "", kind: :slide, name } }

pub fn Part.is_slide(self) -> Bool { @kind is :slide }

pub fn Part.label(self) -> Text { "{@kind.name} {@name}" }

// Also says which microscope the part belongs to, as in "lens 40x on north".
pub fn Part.full_label(self) -> Text {
  if @is_slide() { @label() } else { "{@label()} on {@microscope}" }
}

pub fn Test.microscope(self) -> Str { @parts[0].microscope }

pub fn Session.microscope(self) -> Str { @parts[0].microscope }

pub fn Session.plain_owner(self) -> Text { plain_name(@owner) }

pub spec fn is_seen(records: Records, part: Part) -> Bool {
  (any _, check in records.tests { check.outcome is not :void and check.parts.has(part) })
    or (any _, repair in records.repairs { not repair.is_void and repair.parts.has(part) })
    or (any _, session in records.sessions { session.parts.has(part) })
}

// Returns every part that a record names, apart from the void ones.
pub fn Records.parts(self) -> Set<Part> {
  claim every part: Part { result.has(part) == is_seen(self, part) }

  var parts = Set<Part>()
  for _, check in @tests {
    invariant every id, earlier in @tests {
      _rest.has(id) or earlier.outcome is :void or every part in earlier.parts { parts.has(part) }
    }

    invariant every part in parts { is_seen(self, part) }

    if check.outcome is not :void { parts.extend(check.parts) }
  }

  spec tested = parts
  for _, repair in @repairs {
    invariant parts.has_all(tested)
    invariant every id, earlier in @repairs {
      _rest.has(id) or earlier.is_void or every part in earlier.parts { parts.has(part) }
    }

    invariant every part in parts { is_seen(self, part) }

    if not repair.is_void { parts.extend(repair.parts) }
  }

  for _, session in @sessions {
    invariant every part in parts { is_seen(self, part) }

    parts.extend(session.parts)
  }

  parts
}

// Earlier versions saved the names of microscopes and parts with their spacing and any invisible
// characters. This gives them the spellings that they'd now get from a sheet.
pub fn Records.respell(edit self) {
  // Most histories need nothing, and it's much quicker to look at each part only once.
  var named = Set<Part>()
  for _, check in @tests { named.extend(check.parts) }
  for _, repair in @repairs { named.extend(repair.parts) }
  for _, session in @sessions { named.extend(session.parts) }
  if named.all(part => part.respelled() == part) { return }

  for _, edit check in @tests { check.parts = check.parts.map(part => part.respelled()) }
  for _, edit repair in @repairs { repair.parts = all_respelled(repair.parts) }
  for _, edit session in @sessions { session.parts = all_respelled(session.parts) }
}

fn Part.respelled(self) -> Part {
  Part { microscope: plain_name(@microscope), kind: @kind, name: plain_name(@name) }
}

// They're in a sheet's order, so that the same row still counts as already saved.
fn all_respelled(parts: [Part]) -> List<Part> {
  Set.of(parts.map(part => part.respelled()))
    .keys()
    .sorted_by(part => (Int(part.kind), part.name[..]))
}
