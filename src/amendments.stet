// Says what a run's corrections changed, in the columns of the sheets.
import ./intake { Tallies }
import ./records { Kind, Part, Records, Repair, Session, Test }
import ./wall_clock
import ./wording { entry, section }

pub fn report(tallies: Tallies, now: Records) -> Text {
  section(
    "Amended records",
    entries("test", tallies.tests.amended, now.tests, check => test_cells(check))
      + entries("repair", tallies.repairs.amended, now.repairs, repair => repair_cells(repair))
      + entries("session", tallies.sessions.amended, now.sessions, used => session_cells(used)),
  )
}

fn entries<T>(
  noun: Str,
  was: Map<Text, T>,
  now: Map<Text, T>,
  cells_of: fn(T) -> List<Cell>,
) -> List<Text> {
  was.keys().sorted().map(id => entry("{noun} {id}", changes(cells_of(was[id]), cells_of(now[id]))))
}

// Cells are compared by their values and not their text, since a picture may be called "-".
type Cell { column: Text, values: List<Text> }

fn changes(was: [Cell], now: [Cell]) -> List<Text> {
  var lines = List<Text>()
  for at, cell in was {
    if cell != now[at] {
      lines.push("{cell.column}: was {cell.shown()}, now {now[at].shown()}")
    }
  }

  lines
}

fn Cell.shown(self) -> Text {
  if @values.is_empty() { "-" } else { @values.join(";") }
}

fn test_cells(check: Test) -> List<Cell> {
  [microscope_cell(check.parts), time_cell("time", check.at)]
    + part_cells(check.parts)
    + [Cell { column: "result", values: [check.outcome.name] }]
}

fn repair_cells(repair: Repair) -> List<Cell> {
  [microscope_cell(repair.parts), time_cell("time", repair.at)]
    + part_cells(repair.parts)
    + [mark_cell("void", repair.is_void), mark_cell("retire", repair.is_retirement)]
}

fn session_cells(session: Session) -> List<Cell> {
  [microscope_cell(session.parts), Cell { column: "owner", values: [session.owner] }]
    + [time_cell("start", session.start), time_cell("end", session.end)]
    + part_cells(session.parts)
    + [Cell { column: "pictures", values: session.pictures }]
}

// A repair of slides alone has no microscope.
fn microscope_cell(parts: [Part]) -> Cell {
  own = parts.first_where(part => not part.is_slide())
  Cell { column: "microscope", values: if own is some(part) { [part.microscope] } else { [] } }
}

fn part_cells(parts: [Part]) -> List<Cell> {
  Kind.all.map(kind => Cell {
    column: kind.name,
    values: parts.filter(part => part.kind == kind).map(part => part.name),
  })
}

fn time_cell(column: Str, at: Moment) -> Cell { Cell { column, values: [wall_clock.format(at)] } }

fn mark_cell(column: Str, is_marked: Bool) -> Cell {
  Cell { column, values: [if is_marked { "yes" } else { "no" }] }
}
