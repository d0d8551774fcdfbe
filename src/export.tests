import ./model
import ./samples { export_of }

fn pupil_1(rows: [Text]) -> Listing { export_of(rows).listings[Key { table: :pupils, id: "P1" }] }

test "a row becomes a record" {
  record = Record { links: [Key { table: :schools, id: "S1" }], details: ["Ann", "Lee", ""] }
  expect pupil_1(["pupils P1,S1,Ann,Lee,"])
    == Listing { first: Row { line: 2, record, blanks: [] } }
}

test "a blank in a required column breaks a row" {
  listing = pupil_1(["pupils P1,,Ann, ,3"])
  expect listing.is_broken() and listing.first.blanks == ["school_id", "family_name"]
}

test "an id may be repeated only if the rows agree" {
  expect not pupil_1(["pupils P1,S1,Ann,Lee,3", "pupils P1,S1,Ann,Lee,3"]).is_broken()
  expect pupil_1(["pupils P1,S1,Ann,Lee,3", "pupils P1,S2,Ann,Lee,3"]).is_broken()
}

test "a row without a trustworthy id is unreadable" {
  export = export_of(["pupils ,S1,Ann,Lee,3", "pupils P2,S1,Lee, Bo,Lee,3"])
  expect export.listings.is_empty() and export.unreadable.keys() == [:pupils]
  expect export.unreadable[:pupils] == [
    Unreadable { line: 2, reason: "its id is blank" },
    Unreadable { line: 3, reason: "it has 6 cells, not 5" },
  ]
}

// Checks that a file with this body is refused for the same line as in the model, or else has the
// same ids and the same unreadable lines.
fn read_like_model(table: Table, body: [u8]) {
  bytes = concat([model.header_of(table.name), "\n", body, "\n"])
  files = Map.of_pairs([("{table.name}", bytes)])
  refusal = model.second_header(files).map(((_, line)) => "line {line} is a second header")

  var export = Export.empty()
  export.add_table(table, bytes) catch sheet.Damage(damage) {
    expect refusal == damage.message()
    return
  }

  expect refusal is none
  expected = model.read(files)
  expect Set.of(export.listings.keys().map(key => key.id))
    == Set.of(expected.rows.map(row => row.cells[0]))
  expect (export.unreadable.get(table) else []).map(bad => bad.line)
    == expected.unreadable.map(((_, line)) => line)
}

test "a cell with only a byte-order mark is blank, so this row has nothing but an id" {
  expect export_of(["enrollments 0,\u{feff},"]).unreadable[:enrollments]
    == [Unreadable { line: 2, reason: "it has nothing but an id" }]
  read_like_model(:enrollments, "0,\u{feff},")
}

// What may surround a cell's text.
table Wrapping | before: Str | after: Str {
  bare         | ""          | ""
  padded       | " "         | "\u{a0}"
  quoted       | "\""        | "\""
  left_open    | " \" "      | ""
  left_closed  | ""          | "\""
  marked       | "\u{feff}"  | ""
  joined       | "3"         | ""
  control      | ""          | "\r"
  last_in_line | ""          | "\n"
}

// A column's position is taken modulo the number that the table has.
type Word = column(u8, is_upper: Bool) | other | latin_1

fn Word.bytes(self, table: Table) -> List<u8> {
  match self {
    :column(at, is_upper) => {
      name = copy table.columns()[at % table.columns().size]
      (if is_upper { name.upper_ascii() } else { name }).into_bytes()
    }
    :other => ['x']
    :latin_1 => [0xeb]
  }
}

test "a second header is found in any order, however it's damaged" (
  table: Table,
  cells: List<(Word, Wrapping)>,
) {
  written = cells.map(((word, around)) => concat([around.before, word.bytes(table), around.after]))
  read_like_model(table, written.join(","))
}

table Fragment  | text: Str {
  word          | "a"
  comma         | ","
  quote         | "\""
  space         | " "
  wide_space    | "\u{a0}"
  mark          | "\u{feff}"
  cr            | "\r"
  opening       | ",\""
  loose_opening | ", \""
  quoted_row    | "\n\"8\",\"\"\"Y\"\"\"\n"
}

test "just the lines inside an open cell are lost to it, however the quotes are placed" (
  lines: List<(List<Fragment>, Bool)>,
) {
  var body = ""
  for at, (fragments, is_before_row) in lines {
    for fragment in fragments { body.add(fragment.text) }
    body.add(if is_before_row { "\nS{at},Oak\n" } else { "\n" })
  }

  read_like_model(:schools, body)
}
