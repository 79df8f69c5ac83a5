// Reads the facility's CSV sheets of tests, repairs and sessions.
import csv
import unicode
import ./names { plain_name }
import ./records { Kind, Outcome, Part, Repair, Session, Test, microscope_kinds, slide_named }
import ./wall_clock

pub data BadSheet { line: Int, problem: Text }

// The header of one kind of sheet, besides the id, microscope and parts that every sheet has.
data Columns { required: List<Text>, refused: List<Text> = [] }

const test_sheet = Columns { required: ["time", "result"] }
const session_sheet = Columns { required: ["owner", "start", "end", "pictures"] }

// A sheet of tests has every column that this one needs, so only its result gives it away.
const repair_sheet = Columns { required: ["time"], refused: ["result"] }

pub fn read_tests(text: Str, now: Moment) -> List<Test> {
  read_rows(text, test_sheet, row => {
    for kind in microscope_kinds {
      if row.names(kind).size != 1 { fail row.problem("a test uses exactly one {kind.name}") }
    }

    slides = row.slides()
    if slides.size > 1 { fail row.problem("a test uses at most one slide") }

    written = Outcome.from_name(row.required("result").lower_ascii())
      else fail row.problem("the result has to be pass, fail or void")
    outcome = if row.says_yes("void") { Outcome.void } else { written }
    Test { id: row.required("id"), at: row.time("time", now), parts: row.parts() + slides, outcome }
  })
}

pub fn read_repairs(text: Str, now: Moment) -> List<Repair> {
  read_rows(text, repair_sheet, row => {
    slides = row.slides()
    has_slides_alone =
      not slides.is_empty() and microscope_kinds.all(kind => row.names(kind).is_empty())
    parts = if has_slides_alone { slides } else { row.parts() + slides }
    if parts.is_empty() { fail row.problem("a repair has to name a part or a slide") }
    (is_void, is_retirement) = (row.says_yes("void"), row.says_yes("retire"))
    Repair { id: row.required("id"), at: row.time("time", now), parts, is_void, is_retirement }
  })
}

pub fn read_sessions(text: Str, now: Moment) -> List<Session> {
  read_rows(text, session_sheet, row => {
    // A part that was left out would never be checked, so the session could be cleared wrongly.
    for kind in microscope_kinds {
      if row.names(kind).is_empty() { fail row.problem("the {kind.name} is blank") }
    }

    (start, end) = (row.time("start", now), row.time("end", now))
    if end <= start { fail row.problem("a session has to end after it starts") }
    Session {
      id: row.required("id"),
      owner: row.required("owner"),
      start,
      end,
      parts: row.parts(),
      pictures: Set.of(row.list("pictures")).keys(),
    }
  })
}

type Row { line: Int, columns: [Text], cells: [Text] }

fn read_rows<T: Owned>(
  text: Str,
  columns: Columns,
  read_row: fn(Row) -> T fails BadSheet,
) -> List<T> {
  if line_that_swallows_a_row(text) is some(line) {
    fail BadSheet {
      line,
      problem: "a quote here seems to swallow another row; "
        + "remove any ditto marks, or keep the note on one line",
    }
  }

  var records = List<T>()
  {
    var reader = csv.named_reader(text, ',')
    reader.rename_columns(name => plain_name(name))
    columns.check(reader.names)
    while reader.next() {
      // Spreadsheets export their empty rows as a line of commas.
      if reader.row.all(cell => cell.is_blank()) { continue }
      records.push(read_row(Row { line: reader.line, columns: reader.names, cells: reader.row }))
    }
  } catch csv.ParseError(e) {
    fail BadSheet { line: e.line, problem: "{e.kind.message()}" }
  }

  records
}

fn Columns.check(self, header: [Text]) {
  if @refused.first_where(column => header.has(column)) is some(foreign) {
    fail BadSheet {
      line: 1,
      problem: "the column called {foreign} belongs in another kind of sheet",
    }
  }

  needed: List<Text> =
    ["id", "microscope"] + microscope_kinds.map(kind => Text(kind.name)) + @required
  if needed.first_where(column => not header.has(column)) is some(missing) {
    fail BadSheet { line: 1, problem: "there's no column called {missing}" }
  }
}

// To CSV, all that lies between two ditto marks is one cell, so the second one's row would vanish.
// This has its own reader, so that it also sees the header and any row of the wrong length.
fn line_that_swallows_a_row(text: Str) -> Int? {
  if not text.has('"') { return none }

  var reader = csv.reader(text, ',')
  {
    if not reader.next() { return none }
    header_commas = reader.row.size - 1
    while not reader.row.any(cell => could_hold_a_row(cell, header_commas)) {
      if not reader.next() { return none }
    }
  } catch csv.ParseError(_) {
    return none  // Reading the rows meets the same error, and reports it in its turn.
  }

  reader.line
}

fn could_hold_a_row(cell: Str, header_commas: Int) -> Bool {
  (cell.has('\n') or cell.has('\r')) and cell.count(",") >= header_commas
}

fn Row.problem(self, problem: Str) -> BadSheet { BadSheet { line: @line, problem } }

// An optional column that the sheet lacks reads as blank.
fn Row.cell(self, column: Str) -> Str {
  position = @columns.find_where(name => name == column) else return ""
  cell = unicode.trim(@cells[position])
  if cell.chars.any(c => c is '\n' | '\t' or c.is_unsafe_to_print()) {
    fail @problem("there's a control character under {column}")
  }

  cell
}

fn Row.required(self, column: Str) -> Str {
  cell = @cell(column)
  if cell.is_empty() { fail @problem("the {column} is blank") }
  cell
}

fn Row.list(self, column: Str) -> List<Text> {
  @cell(column).split(';').map(item => Text(unicode.trim(item))).filter(item => not item.is_empty())
}

fn Row.says_yes(self, column: Str) -> Bool {
  match @cell(column).lower_ascii() {
    "yes" => true
    "no" | "" => false
    else => fail @problem("{column} has to be yes, no or blank")
  }
}

// A pass with a mistyped year could clear sessions that nothing has checked yet.
fn Row.time(self, column: Str, now: Moment) -> Moment {
  at = wall_clock.parse(@required(column))
    else fail @problem("the {column} has to look like 2027-01-04 09:30")
  if at > now {
    fail @problem("the {column} is in the future, since it's now {wall_clock.format(now)}")
  }

  at
}

fn Row.names(self, kind: Kind) -> List<Text> {
  named = @list(kind.name).map(name => plain_name(name)).filter(name => not name.is_empty())
  Set.of(named).keys().sorted()
}

fn Row.slides(self) -> List<Part> { @names(:slide).map(name => slide_named(name)) }

// Returns the microscope's own parts.
fn Row.parts(self) -> List<Part> {
  microscope = plain_name(@cell("microscope"))
  if microscope.is_empty() { fail @problem("the microscope is blank") }
  microscope_kinds.flat_map(kind => @names(kind).map(name => Part { microscope, kind, name }))
}
