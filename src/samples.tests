// Short ways to write records in tests. A combination such as "abaa" gives the names of the lamp,
// lens, filter and detector, one letter each, and a fifth letter names a slide. Times are hours
// from the start of 2027.
import time
import ./intake { Permissions }
import ./records { Kind, Outcome, Part, Repair, Session, Test, microscope_kinds, slide_named }

pub const no_permissions = Permissions { may_amend: false, may_add_parts: false }
pub const amend_only = Permissions { may_amend: true, may_add_parts: false }
pub const new_parts_only = Permissions { may_amend: false, may_add_parts: true }
pub const amend_and_new_parts = Permissions { may_amend: true, may_add_parts: true }

pub fn hour(number: Int) -> Moment {
  (time.parse("2027-01-01T00:00:00Z") else panic("that's a time")) + 1h * number
}

pub fn part_named(kind: Kind, name: Str) -> Part {
  if kind is :slide { slide_named(name) } else { Part { microscope: "north", kind, name } }
}

pub fn parts_of(combination: Str) -> List<Part> {
  Kind.all[..combination.size].map(kind => part_named(kind, combination[Int(kind)..Int(kind) + 1]))
}

pub fn tested(at: Int, combination: Str, outcome: Outcome) -> Test {
  id = "{outcome.name}-{combination}-{at}"
  Test { id, at: hour(at), parts: parts_of(combination), outcome }
}

pub fn passed(at: Int, combination: Str) -> Test { tested(at, combination, :pass) }

pub fn failed(at: Int, combination: Str) -> Test { tested(at, combination, :fail) }

pub fn on_south(check: Test) -> Test {
  parts = check.parts.map(part => if part.is_slide() {
    part
  } else {
    Part { ..part, microscope: "south" }
  })

  Test { ..check, id: "south-{check.id}", parts }
}

pub fn repaired(at: Int, kind: Kind, name: Str) -> Repair {
  Repair { id: "{kind.name}-{name}-{at}", at: hour(at), parts: [part_named(kind, name)] }
}

pub fn retired(at: Int, kind: Kind, name: Str) -> Repair {
  repair = repaired(at, kind, name)
  Repair { ..repair, id: "retire-{repair.id}", is_retirement: true }
}

pub fn imaged(start: Int, end: Int, combination: Str, owner: Str = "Ana") -> Session {
  id = "{combination}-{start}"
  parts = parts_of(combination)
  Session { id, owner, start: hour(start), end: hour(end), parts, pictures: ["{id}.tif"] }
}
