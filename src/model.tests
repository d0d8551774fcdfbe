// A slow, plain model of a night, written from README.md and NOTES.md. It calls none of the
// program's code, nor the library that the program reads CSV with.
import unicode

// A record's name, such as "pupils P1", and its cells.
pub type Records = Map<Text, List<Text>>

pub const tables: List<Text> = ["schools", "classes", "pupils", "enrollments"]

pub fn header_of(table: Str) -> Text {
  match table {
    "schools" => "id,name"
    "classes" => "id,school_id,name"
    "pupils" => "id,school_id,given_name,family_name,grade"
    else => "id,class_id,pupil_id"
  }
}

fn table_of(name: Str) -> Text { name.cut(' ').0 }

fn parents(name: Str, cells: [Text]) -> List<Text> {
  match table_of(name) {
    "schools" => []
    "enrollments" => ["classes {cells[1]}", "pupils {cells[2]}"]
    else => ["schools {cells[1]}"]
  }
}

// ## Reading

pub data Row { name: Text, line: Int, cells: List<Text> }

// An unreadable line is its table and its number. `skipped` has the grades to leave out.
pub data Export { rows: List<Row>, unreadable: List<(Text, Int)>, skipped: List<Text> }

// `files` has each table's bytes, which begin with its usual header.
pub fn read(files: Map<Text, List<u8>>, skipped: List<Text> = []) -> Export {
  var export = Export { rows: [], unreadable: [], skipped }
  for table, bytes in files {
    quoted = quoted_lines(bytes.lines().map(line => line.utf8_lossy()), 0)
    for at, line in bytes.lines() {
      if at == 0 or line.trim().is_empty() { continue }
      if not quoted.has(at) and readable_cells(table, line) is some(cells) {
        export.rows.push(Row { name: "{table} {cells[0]}", line: at + 1, cells })
      } else {
        export.unreadable.push((table, at + 1))
      }
    }
  }

  export
}

// The positions of the lines that an open quoted cell makes unreadable, starting at `from`.
fn quoted_lines(lines: [Text], from: Int) -> List<Int> {
  unmarked = lines.map(line => "{line.trim_prefix("\u{feff}")}")
  [first, ..] = positions(from, lines.size).filter(at => is_left_open(unmarked[at])) else return []
  unpaired = positions(first + 1, lines.size).filter(at => lines[at].count("\"") % 2 == 1)
  [last, ..] = unpaired else return [first]

  ends_row = split(lines[first..last + 1].join("\n").trim_prefix("\u{feff}")) is not none
  positions(first, last + 1) + quoted_lines(lines, if ends_row { last + 1 } else { last })
}

// `text` starts where a cell does.
fn is_left_open(text: Str) -> Bool {
  var rest: Text = text
  if unicode.trim(text).strip_prefix("\"") is some(inside) {
    undoubled = inside.replace("\"\"", "''")
    closing = undoubled.find('"') else return true
    rest = inside[closing..]
  }

  rest.cut(',').1 is some(others) and is_left_open(others)
}

fn positions(start: Int, end: Int) -> List<Int> { List.filled_by(end - start, at => start + at) }

// The table and the number of the first line that stops the night as a second header.
pub fn second_header(files: Map<Text, List<u8>>) -> (Text, Int)? {
  for table, bytes in files {
    for at, line in bytes.lines() {
      if names_in(table, line) >= 2 and not repeats_header(table, line) { return (table, at + 1) }
    }
  }

  none
}

fn columns_of(table: Str) -> List<Text> { header_of(table).split(',').map(name => "{name}") }

fn names_in(table: Str, line: [u8]) -> Int {
  text = line.utf8_lossy().trim_prefix("\u{feff}").replace("\"", "")
  cells = parse(line) else text.split(',').map(cell => "{unicode.trim(cell)}")
  columns_of(table).count(name => cells.any(cell => cell.lower_ascii() == name))
}

fn repeats_header(table: Str, line: [u8]) -> Bool {
  parse(line) is some(cells) and cells.map(cell => cell.lower_ascii()) == columns_of(table)
}

fn parse(line: [u8]) -> List<Text>? {
  text = try line.utf8()
  if text.chars.any(c => (Int(c) < 32 and c != '\t') or 127 <= Int(c) < 160) { return none }

  (try split(text.trim_prefix("\u{feff}"))).map(cell => "{unicode.trim(cell)}")
}

fn readable_cells(table: Str, line: [u8]) -> List<Text>? {
  cells = try parse(line)
  if cells.size != columns_of(table).size or cells[0].is_blank() { return none }
  if table != "schools" and cells.count(cell => not cell.is_blank()) == 1 { return none }
  if repeats_header(table, line) { none } else { cells }
}

// Splits a line at the commas outside quotes. Returns none if a quote is misplaced.
pub fn split(line: Str) -> List<Text>? {
  var cells: List<Text> = [""]
  for c in line.chars {
    if c == ',' and cells[cells.size - 1].count("\"") % 2 == 0 {
      cells.push("")
    } else {
      cells[cells.size - 1].push_char(c)
    }
  }

  for edit cell in cells {
    if not cell.has('"') { continue }
    inside = "{try (try cell.strip_prefix("\"")).strip_suffix("\"")}"
    if inside.replace("\"\"", "").has('"') { return none }
    cell = inside.replace("\"\"", "\"")
  }

  cells
}

// A pupil's grade is the only fifth cell, and the only one that may be blank.
fn Row.has_blank(self) -> Bool { @cells.first_items(4).any(cell => cell.is_blank()) }

pub fn Export.has_grade(self, grade: Text) -> Bool { @rows.any(row => row.cells.get(4) == grade) }

// ## What's accepted

// The names of the rows that are broken, or depend on one that's broken or absent.
fn held_rows(export: Export) -> Set<Text> {
  listed = Set.of(export.rows.map(row => row.name))
  var held = Set<Text>()
  for _ in tables {
    for row in export.rows {
      has_rival = export.rows.any(other => other.name == row.name and other.cells != row.cells)
      lacks_parent = parents(row.name, row.cells).any(up => held.has(up) or not listed.has(up))
      if row.has_blank() or has_rival or lacks_parent { held.add(row.name) }
    }
  }

  held
}

// The names of the pupils in a skipped grade and of their enrollments, unless their rows are held.
fn left_out(export: Export) -> Set<Text> {
  pupils = export.rows
    .filter(row => row.cells.get(4) is some(grade) and export.skipped.has(grade))
    .map(row => row.name)
  enrollments = export.rows
    .filter(row => parents(row.name, row.cells).any(up => pupils.has(up)))
    .map(row => row.name)
  Set.of(pupils + enrollments).difference(held_rows(export))
}

// The rows that would remain if someone edited the files to leave those out.
fn wanted_rows(export: Export) -> List<Row> {
  unwanted = left_out(export)
  export.rows.filter(row => not unwanted.has(row.name))
}

// The names of the records that are held because of a broken row or an unreadable line.
fn held_names(before: Records, export: Export) -> Set<Text> {
  listed = Set.of(wanted_rows(export).map(row => row.name))
  var held = held_rows(export)
  for _ in tables {
    for name, cells in before {
      if listed.has(name) { continue }
      may_be_there = export.unreadable.any(((table, _)) => table == table_of(name))
      if may_be_there or parents(name, cells).any(up => held.has(up)) { held.add(name) }
    }
  }

  held
}

pub fn after_night(before: Records, export: Export) -> Records {
  held = held_names(before, export)
  var after = before.filter((name, _) => held.has(name))
  for row in wanted_rows(export) {
    if not held.has(row.name) { after[row.name] = row.cells }
  }

  unwanted = left_out(export)
  for _ in tables {
    for name, cells in before {
      is_named = (not unwanted.has(name)
          and export.rows.any(row => parents(row.name, row.cells).has(name)))
        or after.any((child, own) => parents(child, own).has(name))
      if is_named and not after.has(name) { after[name] = cells }
    }
  }

  after
}

// Whether the records are just the rows that are wanted, so that there's nothing to report.
pub fn is_clean(export: Export, after: Records) -> Bool {
  export.unreadable.is_empty()
    and Set.of(after.map((name, cells) => (name, cells)))
      == Set.of(wanted_rows(export).map(row => (row.name, row.cells)))
}

// ## Whose a record is

fn school_of(records: Records, name: Text) -> Text {
  var top = name
  while parents(top, records[top]).first() is some(up) { top = copy up }
  records[top][0]
}

// The schools that a row could belong to, likeliest first: by its own links, and then by those that
// its record was accepted with.
fn candidates(before: Records, export: Export, name: Text, cells: [Text]) -> List<Text> {
  if table_of(name) == "schools" { return [cells[0]] }

  var found = List<Text>()
  for up in parents(name, cells) + parents(name, before.get(name) else cells) {
    rows = export.rows.filter(row => row.name == up)
    if Set.of(rows.map(row => parents(up, row.cells))).size > 1 {
      if before.has(up) { found.push(school_of(before, up)) }
      continue
    }

    known = rows.last()?.cells else before.get(up) else continue
    found += candidates(before, export, up, known)
  }

  found
}

// ## The problem lists

// Returns each office's list, where none is the district. An entry is the file, the line, the id
// and the details of what's wrong.
pub fn problem_lists(before: Records, export: Export) -> Map<Text?, List<List<Text>>> {
  var lists = Map<Text?, List<List<Text>>>()
  lists[none] = export.unreadable.map(((table, line)) => ["{table}.csv", "{line}", "", ""])
  for row in export.rows {
    if table_of(row.name) == "schools" { lists[row.cells[0]] = [] }
  }

  held = held_rows(export)
  for row in export.rows {
    first = export.rows.first_where(other => other.name == row.name) else panic("it's there itself")
    if not held.has(row.name) or (row != first and row.cells == first.cells) { continue }
    office = candidates(before, export, row.name, row.cells).first()
    lists.get_or_insert(office, []).push(entry(row.name, "{row.line}", row.cells))
  }

  wanted = wanted_rows(export)
  for name, cells in after_night(before, export) {
    if wanted.any(row => row.name == name) { continue }
    office = candidates(before, export, name, cells).first()
    lists.get_or_insert(office, []).push(entry(name, "", cells))
  }

  lists
}

fn entry(name: Str, line: Text, cells: [Text]) -> List<Text> {
  details = cells[1 + parents(name, cells).size..].filter(cell => not cell.is_empty())
  ["{table_of(name)}.csv", line, cells[0], details.join(" ")]
}

// ## What stops a night

// The first of these is the school that a row shows to be there.
fn schools_shown(before: Records, export: Export, row: Row) -> List<Text> {
  if table_of(row.name) != "enrollments" { return candidates(before, export, row.name, row.cells) }

  class = "classes {row.cells[1]}"
  after = after_night(before, Export { ..export, skipped: [] })
  versions = Set.of(export.rows.filter(other => other.name == class).map(other => other.cells))
  var found = List<Text>()
  if after.has(class) { found.push(school_of(after, class)) }
  if versions.keys() is [cells] { found += candidates(before, export, class, cells) }
  if before.has(row.name) { found.push(school_of(before, row.name)) }
  found
}

// The missing records of the schools that have no row left in those records' tables, apart from the
// `stranded` ones that are held.
fn unexplained(records: Records, export: Export, allowed: [Text], stranded: [Text]) -> List<Text> {
  held = held_names(records, export)
  tables.flat_map(table => {
    rows = export.rows.filter(row => table_of(row.name) == table)
    present = rows.flat_map(row => schools_shown(records, export, row).first_items(1))
    records.keys()
      .filter(name => table_of(name) == table and not rows.any(row => row.name == name))
      .filter(name => not (stranded.has(name) and held.has(name)))
      .filter(name => not (present + allowed).has(school_of(records, name)))
  })
}

// The records that are stranded once a run has been accepted.
pub fn stranded_after(
  before: Records,
  after: Records,
  export: Export,
  allowed: [Text],
  stranded: [Text],
) -> List<Text> {
  earlier = unexplained(before, export, allowed, stranded)
  unexplained(after, export, allowed, []).filter(name => not earlier.has(name))
}

// Returns a table, a school and a count of its missing records, for each school that has vanished.
pub fn vanished(
  before: Records,
  export: Export,
  allowed: [Text],
  stranded: [Text] = [],
) -> List<(Text, Text, Int)> {
  missing = unexplained(before, export, allowed, stranded)
  var found = List<(Text, Text, Int)>()
  for table in tables {
    losers = missing.filter(name => table_of(name) == table).map(name => school_of(before, name))
    if losers.size <= export.unreadable.count(((own, _)) => own == table) { continue }

    for school in Set.of(losers).keys().sorted() {
      found.push((table, school, losers.count(other => other == school)))
    }
  }

  found
}

// Returns the school, the table and the id of each record that's withdrawn.
pub fn withdrawals(before: Records, after: Records) -> List<(Text, Text, Text)> {
  before
    .filter((name, _) => not after.has(name))
    .map((name, cells) => (school_of(before, name), table_of(name), cells[0]))
}

// `thresholds` has the cells of thresholds.csv, such as ("*", "5%"). Returns the message for each
// school that would lose too many records.
pub fn excesses(thresholds: [(Text, Text)], before: Records, after: Records) -> Map<Text, Text> {
  var messages = Map<Text, Text>()
  for school in Set.of(before.keys().map(name => school_of(before, name))).keys().sorted() {
    own = before.keys().filter(name => school_of(before, name) == school)
    lost = own.count(name => not after.has(name))

    var threshold = "0"
    for named in ["*", school[..]] {
      for (id, text) in thresholds {
        if id == named { threshold = copy text }
      }
    }

    number = threshold.trim_suffix("%").to_int() else panic("the tests write good thresholds")
    most = if threshold.ends_with("%") { number * own.size / 100 } else { number }
    if lost > most {
      messages[school] = "school {school} would lose {lost} of its {own.size} records, "
        + "and its threshold is {threshold}"
    }
  }

  messages
}

// ## What waits

pub fn own_records(records: Records, school: Text) -> Records {
  records.filter((name, _) => school_of(records, name) == school)
}

// The action for each record that differs.
fn actions(before: Records, after: Records) -> Map<Text, Text> {
  var found = Map<Text, Text>()
  for name, _ in before {
    if not after.has(name) { found[name] = "withdraw" }
  }

  for name, cells in after {
    if before.get(name) != cells {
      found[name] = if before.has(name) { "change" } else { "add" }
    }
  }

  found
}

pub fn summary(before: Records, after: Records) -> Text {
  all = actions(before, after).values()
  ["add", "change", "withdraw"].map(word => "{all.count(own => own == word)} to {word}").join(", ")
}

fn schools_of(before: Records, after: Records, name: Text) -> Set<Text> {
  Set.of([before, after].filter(side => side.has(name)).map(side => school_of(side, name)))
}

// `reasons` has all that each waiting change could be said to wait for, such as "pupil P1".
pub data Split { written: Records, reasons: Map<Text, List<Text>> }

// Applies the three rules until nothing more waits. `after` is the night as if nothing waited.
pub fn set_aside(before: Records, after: Records, schools: [Text]) -> Split {
  var reasons = Map<Text, List<Text>>()
  loop {
    var written = after.filter((name, _) => not reasons.has(name))
    for name, cells in before {
      if reasons.has(name) { written[name] = cells }
    }

    var found = Map<Text, List<Text>>()
    for name, action in actions(before, after) {
      own = schools.filter(school => schools_of(before, after, name).has(school))
      awaited = if not own.is_empty() {
        own.map(school => "schools {school}")
      } else if action == "withdraw" {
        written.keys().filter(child => parents(child, written[child]).has(name))
      } else {
        parents(name, after[name]).filter(up => reasons.has(up))
      }

      if not awaited.is_empty() { found[name] = awaited.map(label) }
    }

    if found == reasons { return Split { written, reasons } }
    reasons = found
  }
}

fn label(name: Text) -> Text {
  table = table_of(name)
  "{if table == "classes" { "class" } else { table.trim_suffix("s") }}{name.trim_prefix(table)}"
}

// `cells` are the action, the file, the id and the details.
pub data WaitingEntry { cells: List<Text>, reasons: List<Text> }

pub fn waiting_lists(
  before: Records,
  after: Records,
  night: Split,
) -> Map<Text, List<WaitingEntry>> {
  var lists = Map<Text, List<WaitingEntry>>()
  for name, action in actions(before, after) {
    reasons = night.reasons.get(name) else continue
    side = if action == "withdraw" { before } else { after }
    [file, _, id, plain] = entry(name, "", side[name]) else panic("an entry has four cells")
    details = if parents(name, side[name]) is [class, pupil] {
      "{side[pupil][2]} {side[pupil][3]} in {side[class][2]}"
    } else {
      copy plain
    }

    for school in schools_of(before, after, name) {
      cells: List<Text> = [action, file, id, details]
      lists.get_or_insert(school, []).push(WaitingEntry { cells, reasons })
    }
  }

  lists
}

// ## The learning software

// Loads one change file as strict learning software would. Returns false if it refuses a row.
pub fn load(edit records: Records, file_name: Str, text: Str) -> Bool {
  [_, action, table] = file_name.trim_suffix(".csv").split('-').list() else return false
  if text.lines()[0] != header_of(table) { return false }
  for line in text.lines()[1..] {
    cells = split(line) else return false
    name = "{table} {cells[0]}"
    if records.has(name) == (action == "add") { return false }
    if not parents(name, cells).all(up => records.has(up)) { return false }
    if action == "withdraw" { records.swap_remove(name) } else { records[name] = cells }
    if records.any((child, own) => not parents(child, own).all(up => records.has(up))) {
      return false
    }
  }

  true
}
