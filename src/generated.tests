// Exports that are made by editing and damaging a small district's.
import ./model

pub const district: List<Text> = [
  "schools 0,Oak",
  "schools 1,Elm",
  "classes 0,0,Art",
  "classes 1,1,Art",
  "pupils 0,0,Ann,Lee,3",
  "pupils 1,1,Bo,Ito,4",
  "enrollments 0,0,0",
  "enrollments 1,1,1",
  "enrollments 2,1,0",
]

pub type Pick = one | two | three
pub type Kind = schools | classes | pupils | enrollments
pub type Flaw = sound | blank | stray_quote
pub data Sample { kind: Kind, id: Pick, first: Pick, second: Pick, grade: Pick, flaw: Flaw }

fn Pick.as_grade(self) -> Text { "{3 + Int(self)}" }

// Whether each of the three grades is skipped.
pub data Skips { picks: [Bool; 3] }

pub fn Skips.grades(self) -> List<Text> {
  Pick.all.filter(pick => @picks[Int(pick)]).map(pick => pick.as_grade())
}

// `set` replaces the rows with an id, and `repeat` adds another.
pub type Edit =
  | set(Sample)
  | repeat(Sample)
  | drop(Kind, Pick)
  | drop_all(Kind)
  | damage(Kind, Pick, Damage)

// A position is taken modulo the size of the line, which includes its line ending.
pub type Position = Int where 0 <= it < 16

pub type Damage =
  | insert(Position, Stray)
  | overwrite(Position, Stray)
  | delete(Position)
  | lose_start(Position)
  | lose_end(Position)
  | blank_cell(Position)
  | quote_cell(Position, Stray)
  | join_next
  | semicolons
  | one_cell
  | header_before(is_upper: Bool)

pub table Stray | text: Str {
  comma         | ","
  quote         | "\""
  space         | " "
  tab           | "\t"
  cr            | "\r"
  lf            | "\n"
  zero          | "\u{0}"
  delete        | "\u{7f}"
  next_line     | "\u{85}"
  wide_space    | "\u{a0}"
  mark          | "\u{feff}"
  letter        | "ë"
  half_letter   | "ë"
}

fn Stray.bytes(self) -> List<u8> {
  if self == :half_letter { @text.bytes[..1] } else { @text.bytes }
}

pub type Count = Int where 0 <= it <= 4

// The district's schools have 4 and 5 records, so steps of 5% land on their exact shares.
pub type Twentieths = Int where 0 <= it <= 20

pub type Limit = unset | records(Count) | percent(Twentieths)

// Each night's edits start from the same district, so what one night drops the next brings back.
pub data Night { edits: List<Edit>, may_vanish: Pick?, limits: [Limit; 4] }

pub type Nights = List<Night> where it.size <= 3

pub fn Night.files(self) -> Map<Text, List<u8>> { files(district, @edits) }

pub fn Night.allowed(self) -> List<Text> {
  if @may_vanish is some(school) { ["{Int(school)}"] } else { [] }
}

// The rows of thresholds.csv. The general one comes after one school's own, and before the others.
pub fn Night.thresholds(self) -> List<(Text, Text)> {
  var rows = List<(Text, Text)>()
  for at, school in ["0", "*", "1", "2"] {
    match @limits[at] {
      :unset => {}
      :records(count) => rows.push((school, "{count}"))
      :percent(twentieths) => rows.push((school, "{5 * twentieths}%"))
    }
  }

  rows
}

// Edits seldom tie several schools together, so this draws every link of three schools' records. A
// record has no row if it's none, or if what it links to has none.
pub data Layout { classes: [Pick?; 3], pupils: [(Pick, Bool)?; 3], enrollments: [(Pick, Pick)?; 5] }

pub fn Layout.rows(self) -> List<Text> {
  var rows = Set<Text>()
  for id, drawn in @classes {
    school = drawn else continue
    rows.extend(["schools {Int(school)},Oak", "classes {id},{Int(school)},Art {id}"])
  }

  for id, drawn in @pupils {
    (school, is_older) = drawn else continue
    grade = if is_older { 4 } else { 3 }
    rows.extend(["schools {Int(school)},Oak", "pupils {id},{Int(school)},Ann,Lee {id},{grade}"])
  }

  for id, drawn in @enrollments {
    (class, pupil) = drawn else continue
    if @classes[Int(class)] is none or @pupils[Int(pupil)] is none { continue }
    rows.add("enrollments {id},{Int(class)},{Int(pupil)}")
  }

  rows.keys()
}

// One school has two enrollments, one has one, and one has none.
pub const sparse_district: List<Text> =
  district[..8] + ["schools 2,Yew", "classes 2,0,Band", "pupils 2,0,Cy,Fox,5", "enrollments 2,2,2"]

pub type Fate = intact | dropped | unlinked | unreadable

// Edits seldom move a class while its enrollments are held, so this draws the fate of many rows.
pub data Upheaval { moves: [Pick?; 3], pupils: [Fate; 3], enrollments: [Fate; 3] }

pub fn Upheaval.edits(self) -> List<Edit> {
  var edits = List<Edit>()
  for at, id in Pick.all {
    if @moves[at] is some(first) {
      edits.push(:set(Sample {
        kind: :classes,
        id,
        first,
        second: :one,
        grade: :one,
        flaw: :sound,
      }))
    }

    for (kind, fate) in [(Kind.pupils, @pupils[at]), (Kind.enrollments, @enrollments[at])] {
      match fate {
        :intact => {}
        :dropped => edits.push(:drop(kind, id))
        :unlinked => edits.push(:damage(kind, id, :blank_cell(1)))
        :unreadable => edits.push(:damage(kind, id, :semicolons))
      }
    }
  }

  edits
}

// Returns each table's file, from rows such as "pupils 0,0,Ann,Lee,3".
pub fn files(rows: [Text], edits: [Edit] = []) -> Map<Text, List<u8>> {
  var lines = Kind.all.map(kind => rows.filter_map(row => line_for(kind, row)))
  for step in edits {
    match step {
      :set(sample) => {
        lines[Int(sample.kind)].retain(line => not has_id(line, sample.id))
        lines[Int(sample.kind)].push(sample.line())
      }
      :repeat(sample) => lines[Int(sample.kind)].push(sample.line())
      :drop(kind, id) => lines[Int(kind)].retain(line => not has_id(line, id))
      :drop_all(kind) => lines[Int(kind)].clear()
      :damage(kind, id, damage) => for edit line in lines[Int(kind)] {
        if has_id(line, id) { line = damaged(kind, line, damage) }
      }
    }
  }

  Map.of(Kind.all, kind => ("{kind.name}", file(kind, lines[Int(kind)])))
}

fn line_for(kind: Kind, row: Str) -> List<u8>? {
  concat([try row.strip_prefix("{kind.name} "), "\n"])
}

fn has_id(line: [u8], id: Pick) -> Bool { line.starts_with("{Int(id)},") }

// A file that ends mid-line stops the night, which other tests cover.
fn file(kind: Kind, lines: [List<u8>]) -> List<u8> {
  bytes = concat([model.header_of(kind.name), "\n", lines.flatten()])
  if bytes.ends_with("\n") { bytes } else { concat([bytes, "\n"]) }
}

fn damaged(kind: Kind, line: [u8], damage: Damage) -> List<u8> {
  var cells = (line.strip_suffix("\n") else line).split(',').map(cell => copy cell)
  match damage {
    :insert(at, stray) => splice(line, at, 0, stray.bytes())
    :overwrite(at, stray) => splice(line, at, 1, stray.bytes())
    :delete(at) => splice(line, at, 1, [])
    :lose_start(at) => line[at % line.size..]
    :lose_end(at) => concat([line[..at % line.size], "\n"])
    :blank_cell(at) => {
      cells[at % cells.size].clear()
      concat([cells.join(","), "\n"])
    }
    :quote_cell(at, stray) => {
      escaped = stray.bytes().replace("\"", "\"\"")
      cells[at % cells.size] = concat(["\"", cells[at % cells.size], escaped, "\""])
      concat([cells.join(","), "\n"])
    }
    :join_next => line[..line.size - 1]
    :semicolons => line.replace(",", ";")
    :one_cell => concat([cells.join(";"), ",".repeat(cells.size - 1), "\n"])
    :header_before(is_upper) => {
      header = model.header_of(kind.name)
      concat([if is_upper { header.upper_ascii() } else { "\u{feff}{header}" }, "\r\n", line])
    }
  }
}

fn splice(line: [u8], position: Position, removed: Int, added: [u8]) -> List<u8> {
  at = position % line.size
  concat([line[..at], added, line[at + removed..]])
}

fn Sample.line(self) -> List<u8> {
  value = match @flaw {
    :sound => "{Int(@second)}"
    :blank => ""
    :stray_quote => "\"{Int(@second)}"
  }

  rest = match @kind {
    :schools => value
    :classes | :enrollments => "{Int(@first)},{value}"
    :pupils => "{Int(@first)},{value},Lee,{@grade.as_grade()}"
  }

  "{Int(@id)},{rest}\n".into_bytes()
}
