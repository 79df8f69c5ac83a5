import random { Rng }

const test_columns = "id,microscope,time,lamp,lens,filter,detector,result\n"
const repair_columns = "id,microscope,time,lamp,lens,filter,detector,void\n"
const session_columns = "id,microscope,owner,start,end,lamp,lens,filter,detector,pictures\n"

fn at(text: Str) -> Moment { wall_clock.parse(text) else panic("that's a time") }

fn now() -> Moment { at("2027-01-08 12:00") }

fn labels(parts: [Part]) -> Text { parts.map(part => part.label()).join(", ") }

test "columns are found by name, and case, spaces, empty rows and other columns are ignored" {
  text = "Result, ID ,note,Microscope,time,detector,filter,lens,lamp\r\n,,,,,,,,\r\n"
    + "FAIL,T1,\"dim,\nvery\",North,2027-01-08 12:00,Cam, GFP ,40x,LED\r\n"
  [only] = read_tests(text, now()) else panic("there's one test")
  expect only.id == "T1" and only.at == now() and only.outcome == :fail
  expect only.microscope() == "north"
  expect labels(only.parts) == "lamp led, lens 40x, filter gfp, detector cam"
}

test "a repair names just the parts that were worked on" {
  text =
    repair_columns + "R1,north,2027-01-04 09:00,,40x;20x,,,\nR2,north,2027-01-04 09:00,led,,,,yes"
  expect read_repairs(text, now()).map(repair => (labels(repair.parts), repair.is_void))
    == [("lens 20x, lens 40x", false), ("lamp led", true)]
}

test "a repair counts if its sheet has no column called void" {
  text = repair_columns.replace(",void", "") + "R1,north,2027-01-04 09:00,led,,,"
  expect read_repairs(text, now()).map(repair => repair.is_void) == [false]
}

fn parts_with_slide(cell: Str) -> List<Part> {
  read_tests("Slide,{test_columns}{cell},T,n,2027-01-04 09:00,a,b,c,d,pass", now())[0].parts
}

test "a test has one slide or none, spelled like a part" {
  expect parts_with_slide(each("red beads", " Red  Be\u{200b}ads;"))[4..]
    == [slide_named("red beads")]
  expect parts_with_slide(each("", " ", "\u{200b}")).size == 4
  expect parts_with_slide("beads;grid") fails BadSheet {
    line: 2,
    problem: "a test uses at most one slide",
  }
}

fn repaired_parts(microscope: Str, lamp: Str) -> List<Part> {
  row = "grid;Beads,R,{microscope},2027-01-04 09:00,{lamp},,,,"
  read_repairs("slide,{repair_columns}{row}", now())[0].parts
}

test "a repair of slides only needs a microscope if it names a part too" {
  slides = [slide_named("beads"), slide_named("grid")]
  expect repaired_parts(each("", "north", "nor\tth"), "") == slides
  expect labels(repaired_parts("north", "led")) == "lamp led, slide beads, slide grid"
  expect repaired_parts("", "led") fails BadSheet { line: 2, problem: "the microscope is blank" }
}

test "a session's slide is ignored" {
  row = "S1,north,Ana,2027-01-04 09:00,2027-01-04 11:00,led,40x,gfp,cam,a.tif"
  expect read_sessions("slide,{session_columns}fish 3,{row}", now())
    == read_sessions(session_columns + row, now())
}

// Reads a test with that result, and that cell under void.
fn read_marked_test(result: Str, mark: Str) -> List<Test> {
  columns = test_columns.replace("result", "result,void")
  read_tests("{columns}T,n,2027-01-04 09:00,a,b,c,d,{result},{mark}", now())
}

test "whatever voids a repair voids a test, and whatever is refused there is refused here" (
  typed: Text,
) {
  cell = each("yes", " YES ", "no", "No", "", " ", "y", "void", "ye\ts", ",,,,,,,\n", typed[..])
  mark = "\"{cell.replace("\"", "\"\"")}\""
  result = each(Outcome.all).name

  // The note makes both sheets as wide, since that decides if a cell could hold a swallowed row.
  repairs = read_repairs(
    "note,{repair_columns},R,n,2027-01-04 09:00,a,,,,{mark}",
    now(),
  ) catch bad {
    expect read_marked_test(result, mark) fails BadSheet { line: bad.line, problem: bad.problem }
    return
  }

  meant = if repairs[0].is_void { "void" } else { result }
  expect read_marked_test(result, mark)
    == read_tests("{test_columns}T,n,2027-01-04 09:00,a,b,c,d,{meant}", now())
}

test "retire is read and refused like void" (typed: Text) {
  cell = each("yes", " YES ", "no", "No", "", " ", "y", "gone", "ye\ts", typed[..])
  row = "R,n,2027-01-04 09:00,a,,,,\"{cell.replace("\"", "\"\"")}\""
  sheet = repair_columns.replace("void", "Retire") + row
  marked = read_repairs(repair_columns + row, now()) catch bad {
    problem = bad.problem.replace("void", "retire")
    expect read_repairs(sheet, now()) fails BadSheet { line: bad.line, problem }
    return
  }

  expect not marked[0].is_retirement
  expect read_repairs(sheet, now())
    == [Repair { ..marked[0], is_void: false, is_retirement: marked[0].is_void }]
}

test "retire is ignored in the sheets of tests and sessions" {
  (marked, plain) = (sheet_naming("n", "a", void: "retire"), sheet_naming("n", "a", void: "note"))
  expect read_tests(marked.replace("yes", each("yes", "gone")), now()) == read_tests(plain, now())
  expect read_sessions(marked.replace("yes", "gone"), now()) == read_sessions(plain, now())
}

test "a test that's marked void still needs a result" {
  (result, problem) =
    each(("", "the result is blank"), ("ok", "the result has to be pass, fail or void"))
  expect read_marked_test(result, "yes") fails BadSheet { line: 2, problem }
}

test "a session may use several parts of a kind, and repeats count once" {
  row = "S1,north,Ana,2027-01-04 09:00,2027-01-04 11:00,led,40x,rfp;GFP;gfp,cam,b.tif; A.tif;b.tif;"
  [only] = read_sessions(session_columns + row, now()) else panic("there's one session")
  expect labels(only.parts) == "lamp led, lens 40x, filter gfp, filter rfp, detector cam"
  expect only.pictures == ["b.tif", "A.tif"]
}

const spaces: List<Text> = [" ", "  ", "\u{a0}", "\u{202f}", "\u{2009} ", " \u{200b} "]
const invisibles: List<Text> = ["", "", "\u{ad}", "\u{200b}", "\u{200d}", "\u{2060}", "\u{feff}"]

// Returns a text that a person would read as the same name.
fn retyped(name: Str, edit rng: Rng) -> Text {
  var typed = ""
  for c in name.chars {
    typed += invisibles[rng.below(invisibles.size)]
    typed += if c == ' ' { spaces[rng.below(spaces.size)] } else { "{c}" }
    typed += invisibles[rng.below(invisibles.size)]
  }

  if rng.chance(0.5) { unicode.upper(typed) } else { typed }
}

// One sheet with the columns of all three kinds.
fn sheet_naming(microscope: Str, part: Str, owner: Str = "Ana Li", void: Str = "void") -> Text {
  "id,microscope,lamp,lens,filter,detector,time,result,owner,start,end,pictures,{void}\n"
    + "1,{microscope},{part},{part},{part},{part},2027-01-04 09:00,pass,{owner},"
    + "2027-01-04 09:00,2027-01-04 10:00,,yes"
}

test "names that look alike are the same name, in every sheet" (seed: u64) {
  var rng = random.new(seed)
  plain = sheet_naming("room 2", "40x öl")
  typed = sheet_naming(
    retyped("room 2", edit rng),
    retyped("40x öl", edit rng),
    retyped("Ana Li", edit rng),
    retyped("void", edit rng),
  )
  expect read_tests(typed, now()) == read_tests(plain, now())
  expect read_repairs(typed.replace("result", "note"), now())
    == read_repairs(plain.replace("result", "note"), now())
  session = read_sessions(typed, now())[0]
  expect session.parts
    == microscope_kinds.map(kind => Part { microscope: "room 2", kind, name: "40x öl" })
  expect session.plain_owner() == plain_name(retyped("Ana Li", edit rng))
  expect session.plain_owner() != plain_name("AnaLi")
}

test "a name that can't be seen is blank" {
  expect read_sessions(sheet_naming("\u{200b}", "a"), now()) fails BadSheet {
    line: 2,
    problem: "the microscope is blank",
  }

  expect read_sessions(sheet_naming("north", "\u{200b}"), now()) fails BadSheet {
    line: 2,
    problem: "the lamp is blank",
  }
}

test "a bad test is refused, with its line" {
  (row, problem) = each(
    (",n,2027-01-04 09:00,a,b,c,d,pass", "the id is blank"),
    ("T,,2027-01-04 09:00,a,b,c,d,pass", "the microscope is blank"),
    ("T,n,4 Jan,a,b,c,d,pass", "the time has to look like 2027-01-04 09:30"),
    (
      "T,n,2027-01-08 12:01,a,b,c,d,pass",
      "the time is in the future, since it's now 2027-01-08 12:00",
    ),
    ("T,n,2027-01-04 09:00,a,,c,d,pass", "a test uses exactly one lens"),
    ("T,n,2027-01-04 09:00,a,b,c;e,d,pass", "a test uses exactly one filter"),
    ("T,n,2027-01-04 09:00,a,b,c,d,ok", "the result has to be pass, fail or void"),
    ("\"T\n1\",n,2027-01-04 09:00,a,b,c,d,pass", "there's a control character under id"),
  )
  expect read_tests(test_columns + row, now()) fails BadSheet { line: 2, problem }
}

test "a bad repair or session is refused" {
  expect read_repairs(repair_columns + "R,n,2027-01-04 09:00,,;,,,", now()) fails BadSheet {
    line: 2,
    problem: "a repair has to name a part or a slide",
  }

  expect read_repairs(repair_columns + "R,n,2027-01-04 09:00,a,,,,maybe", now()) fails BadSheet {
    line: 2,
    problem: "void has to be yes, no or blank",
  }

  expect read_sessions(
    session_columns + "S,n,Ana,2027-01-04 09:00,2027-01-04 09:00,a,b,c,d,",
    now(),
  ) fails BadSheet { line: 2, problem: "a session has to end after it starts" }
  expect read_sessions(
    session_columns + "S,n,Ana,2027-01-04 09:00,2027-01-04 10:00,a,b,c,,",
    now(),
  ) fails BadSheet { line: 2, problem: "the detector is blank" }
}

test "a sheet of the wrong shape is refused" {
  expect read_tests("", now()) fails BadSheet { line: 1, problem: "there's no column called id" }
  expect read_tests(repair_columns, now()) fails BadSheet {
    line: 1,
    problem: "there's no column called result",
  }

  expect read_tests(test_columns + "T1,north", now()) fails BadSheet { line: 2, .. }
}

type SheetKind = tests | repairs | sessions

fn is_read_as(kind: SheetKind, text: Str) -> Bool {
  _ = ids_read_as(kind, text) catch BadSheet(_) { return false }
  true
}

test "a sheet is only read as its own kind, however its header is typed" (seed: u64) {
  var rng = random.new(seed)
  (kind, own_columns) = each(
    (SheetKind.tests, "time,result"),
    (SheetKind.repairs, "time"),
    (SheetKind.sessions, "owner,start,end,pictures"),
  )
  extras = each("", ",void", ",note", ",slide", ",void,result notes")
  header = "id,microscope,lamp,lens,filter,detector,{own_columns}{extras}"
  var columns = header.split(',').map(column => retyped(column, edit rng))
  rng.shuffle(edit columns)
  expect SheetKind.all.filter(reader => is_read_as(reader, columns.join(","))) == [kind]
}

fn ids_read_as(kind: SheetKind, text: Str) -> List<Text> {
  match kind {
    :tests => read_tests(text, now()).map(check => check.id)
    :repairs => read_repairs(text, now()).map(repair => repair.id)
    :sessions => read_sessions(text, now()).map(session => session.id)
  }
}

// Returns a header and four rows, whose ids are 1 to 4.
fn typed_rows(kind: SheetKind) -> List<List<Text>> {
  (header, row) = match kind {
    :tests => (test_columns, "n,2027-01-04 09:00,a,b,c,d,pass")
    :repairs => (repair_columns, "n,2027-01-04 09:00,a,,,,")
    :sessions => (session_columns, "n,Ana,2027-01-04 09:00,2027-01-04 10:00,a,b,c,d,a.tif")
  }

  lines = [Text(header.trim())] + List.filled_by(4, at => "{at + 1},{row}")
  lines.map(line => line.split(',').map(cell => Text(cell)))
}

test "wherever quotes stray in two columns of notes, every row is read or the sheet is refused" (
  seed: u64,
) {
  var rng = random.new(seed)
  kind = each(SheetKind.all)
  notes = ["", "", "", "weekly", `"`, `"`, `"`, `""`, `"dim`, `dim"`, `"dim, very"`]
  var rows = typed_rows(kind)
  for _ in 0..each(1, 2) {
    column = rng.below(rows[0].size + 1)
    for edit row in rows { row.insert(column, notes[rng.below(notes.size)]) }
  }

  sheet = rows.map(row => row.join(",")).join(each("\n", "\r\n"))
  ids = ids_read_as(kind, sheet) catch BadSheet(_) { return }

  // A quote in the header can widen it, and so raise the limit on commas. README.md says so.
  has_wider_header = csv.named_reader(sheet, ',').names.size > rows[0].size
  expect ids == ["1", "2", "3", "4"] or has_wider_header
}

test "a cell with fewer commas than the header is accepted, even if it holds a row" {
  row = "n,2027-01-04 09:00,a,,,"
  columns = "id,microscope,time,lamp,lens,filter,detector"
  sheet = each(
    "{columns},x,y,z\n1,{row},\",\",\"\n2,{row},\",\",\"\n",
    "{columns},x,\"\n2,{row},\",y\n1,{row},,,\n",
  )
  expect ids_read_as(:repairs, sheet) == ["1"]
}

fn line_with_bad_quote(kind: SheetKind, text: Str) -> Int? {
  _ = ids_read_as(kind, text) catch BadSheet(bad) {
    return if bad.problem.contains("quote") { bad.line } else { none }
  }

  none
}

test "a note is refused just if it has a line break and as many commas as the header" {
  kind = each(SheetKind.all)
  var rows = typed_rows(kind)
  (line_break, spare_commas, noted) = (each("", "\n", "\r\n", "\r"), each(-1, 0, 1), each(0, 2))
  note = `"dim` + ",".repeat(rows[0].size + spare_commas) + line_break + `very"`
  for at, edit row in rows {
    row.push(if at == noted { note } else { "" })
  }

  sheet = "\n" + rows.map(row => row.join(",")).join("\n")
  if line_break.is_empty() or spare_commas < 0 {
    expect ids_read_as(kind, sheet) == ["1", "2", "3", "4"]
  } else {
    expect line_with_bad_quote(kind, sheet) == noted + 2
  }
}

test "a quote is blamed for a swallowed row, even if that spoils the row in some other way" {
  start = "n,Ana,2027-01-04 09:00,2027-01-04 10:00,a,b,c,d"
  (first, second) = each((`",`, `",`), (`",`, `,"`))
  sheet = "{session_columns.trim()},notes\nS1,{start},{first}\nS2,{start},{second}\n"
  expect line_with_bad_quote(:sessions, sheet) == 2
}

test "a damaged sheet is read or refused, and never panics" (position: u16, byte: u8) {
  row = "S1,n,Ana,2027-01-04 09:00,2027-01-04 11:00,led,40x,rfp;gfp,cam,a.tif\n"
  var sheet = copy (session_columns + row).bytes
  sheet[Int(position) % sheet.size] = byte
  _ = read_sessions(sheet.utf8_lossy(), now()) catch BadSheet(bad) {
    expect bad.line >= 1
    return
  }
}
