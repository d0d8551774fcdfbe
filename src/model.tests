// A slow, plain model of a night, written from README.md. It calls none of the program's code.

// A record's name, such as "pupils P1", and its row, such as "P1,S1,Ann,Lee,3".
pub type Records = Map<Text, Text>

pub const tables: List<Text> = ["schools", "classes", "pupils", "enrollments"]

// Returns the name of a row such as "pupils P1,S1,Ann,Lee,3".
fn name_of(row: Str) -> Text { row.cut(',').0 }

fn table_of(name: Str) -> Text { name.cut(' ').0 }

fn line_of(row: Str) -> Text { row.cut(' ').1 else panic("a row starts with its table") }

pub fn parents(name: Str, line: Str) -> List<Text> {
  cells = line.split(',').list()
  match table_of(name) {
    "schools" => []
    "enrollments" => ["classes {cells[1]}", "pupils {cells[2]}"]
    else => ["schools {cells[1]}"]
  }
}

// The tests damage a row by giving it a stray quote, or by blanking a cell.
fn is_readable(row: Str) -> Bool { not row.contains("\"") }

fn has_blank(row: Str) -> Bool { row.contains(",,") or row.ends_with(",") }

pub fn after_night(before: Records, export: [Text]) -> Records {
  rows = export.filter(is_readable)
  listed = Set.of(rows.map(name_of))

  var held = Set<Text>()
  for _ in tables {
    for row in rows {
      name = name_of(row)
      has_rival = rows.any(other => name_of(other) == name and other != row)
      lacks_parent = parents(name, line_of(row)).any(up => held.has(up) or not listed.has(up))
      if has_blank(row) or has_rival or lacks_parent { held.add(name) }
    }

    for name, line in before {
      if listed.has(name) { continue }
      may_be_there = export.any(row => not is_readable(row) and table_of(row) == table_of(name))
      if may_be_there or parents(name, line).any(up => held.has(up)) { held.add(name) }
    }
  }

  var after = before.filter((name, _) => held.has(name))
  for row in rows {
    if not held.has(name_of(row)) { after[name_of(row)] = line_of(row) }
  }

  for _ in tables {
    for name, line in before {
      is_named = rows.any(row => parents(name_of(row), line_of(row)).has(name))
        or after.any((child, child_line) => parents(child, child_line).has(name))
      if is_named and not after.has(name) { after[name] = line }
    }
  }

  after
}

// Whether the records are just the export's rows, so that there's nothing to report.
pub fn is_clean(export: [Text], after: Records) -> Bool {
  Set.of(after.map((name, line) => "{table_of(name)} {line}")) == Set.of(export)
}

// Whether some school would lose more than `most` records.
pub fn loses_more_than(most: Int, before: Records, after: Records) -> Bool {
  losers = before.keys().filter(name => not after.has(name)).map(name => school_of(before, name))
  losers.any(school => losers.count(other => other == school) > most)
}

fn school_of(records: Records, name: Text) -> Text {
  var top = name
  while parents(top, records[top]).first() is some(up) { top = copy up }
  top
}

// Loads one change file as strict learning software would. Returns false if it refuses a row.
pub fn load(edit records: Records, file_name: Str, text: Str) -> Bool {
  [_, action, table] = file_name.trim_suffix(".csv").split('-').list() else return false
  for line in text.lines()[1..] {
    name = name_of("{table} {line}")
    if records.has(name) == (action == "add") { return false }
    if not parents(name, line).all(up => records.has(up)) { return false }
    if action == "withdraw" { records.swap_remove(name) } else { records[name] = line }
    if records.any((child, own) => not parents(child, own).all(up => records.has(up))) {
      return false
    }
  }

  true
}

// ## Generated exports

pub type Pick = one | two | three
pub type Kind = schools | classes | pupils | enrollments
pub type Flaw = sound | blank | stray_quote

// `set` replaces the rows with an id, and `repeat` adds another.
pub type Edit = set(Sample) | repeat(Sample) | drop(Kind, Pick) | drop_all(Kind)
pub data Sample { kind: Kind, id: Pick, first: Pick, second: Pick, flaw: Flaw }

pub const district: List<Text> = [
  "schools 0,Oak",
  "schools 1,Elm",
  "classes 0,0,Art",
  "classes 1,1,Art",
  "pupils 0,0,Ann,Lee,3",
  "pupils 1,1,Bo,Ito,4",
  "enrollments 0,0,0",
  "enrollments 1,1,1",
  "enrollments 2,1,0",
]

pub fn edited(edits: [Edit]) -> List<Text> {
  var rows = copy district
  for step in edits {
    match step {
      :set(sample) => {
        rows.retain(row => name_of(row) != name_of(sample.row()))
        rows.push(sample.row())
      }
      :repeat(sample) => rows.push(sample.row())
      :drop(kind, id) => rows.retain(row => name_of(row) != "{kind.name} {Int(id)}")
      :drop_all(kind) => rows.retain(row => table_of(row) != kind.name)
    }
  }

  rows
}

fn Sample.row(self) -> Text {
  value = match @flaw {
    :sound => "{Int(@second)}"
    :blank => ""
    :stray_quote => "\"{Int(@second)}"
  }

  rest = match @kind {
    :schools => value
    :classes | :enrollments => "{Int(@first)},{value}"
    :pupils => "{Int(@first)},{value},Lee,3"
  }

  "{@kind.name} {Int(@id)},{rest}"
}
