import csv

fn lines_of(bytes: [u8]) -> List<Text> {
  var seen = List<Text>()
  each_line(bytes, ["id", "name"], (number, line) => seen.push(match line {
    :cells(cells) => "{number}: {cells.join("|")}"
    :unreadable(reason) => "{number}: {reason}"
  }))

  seen
}

test "columns are found by name, and others are ignored" {
  expect lines_of("\u{feff}Name,note, ID\r\n\"Lee, Ann\",x, 1 \r\n\r\nBo,,2\r\n")
    == ["2: 1|Lee, Ann", "4: 2|Bo"]
}

test "a damaged line costs only itself, unless it leaves a cell open" {
  expect lines_of("id,name\n1,\"Ann\n2,Bo\n3,C\"y\n4\n5,Lee, Di\nid,name\n6,E\u{0}d\n7,Flo\n") == [
    "2: a quote isn't closed",
    "3: it's inside a quoted cell that has line breaks",
    "4: an unquoted cell contains a quote",
    "5: it has 1 cell, not 2",
    "6: it has 3 cells, not 2",
    "7: it repeats the header",
    "8: it has a control character",
    "9: 7|Flo",
  ]
}

test "a line of an address isn't a row, even if it has a row's commas" {
  expect lines_of("id,name,address\n1,Oak,\"Oak School\n12 High St, Leeds, LS1\nUK\"\n2,Elm,\n")
    == [
      "2: a quote isn't closed",
      "3: it's inside a quoted cell that has line breaks",
      "4: an unquoted cell contains a quote",
      "5: 2|Elm",
    ]
}

test "two stray quotes that pair up don't hide the rows between them" {
  expect lines_of("id,name\n1,\"Ann\n2,Bo\n3,Cy\"\n")[1]
    == "3: it's inside a quoted cell that has line breaks"
}

// Whether a sound row is read below `above`, and above a line with one quote.
fn is_read_below(above: Str) -> Bool {
  lines_of("id,name\n{above}\n9,Zed\nUK\"\n").any(line => line.ends_with("9|Zed"))
}

test "only a quote at the start of a cell opens it" {
  expect not is_read_below(each(`1, "a`, "\u{feff}\"1", `O"Lee,"a`, `1,"a""`, `"1" ,"a`))
  expect is_read_below(each(`1,O"Lee`, `1,"a" "b`, `1, "a"`, `1,"a,""b"`))
}

test "the line that ends a cell can open another, unless it ends a well-formed row" {
  expect is_read_below("1,\"a\nb,\"")
  expect not is_read_below(each("1,\"a\n2,\"b", "1, \"a\nb,\""))
}

test "every control character but a tab makes a line unreadable" {
  control = each("\u{1}", "\r", "\u{1f}", "\u{7f}", "\u{80}", "\u{85}", "\u{9f}")
  expect lines_of("id,name\n1{control},Ann\n2,B\to\u{a1}\n")
    == ["2: it has a control character", "3: 2|B\to\u{a1}"]
}

test "files that were joined end to end make no false rows or ids" {
  header = each("ID,Name", "\u{feff}id,name", "\u{feff}\"id\",\"name\"")
  expect lines_of("id,name\n{header}\n\u{feff}1,Ann\n") == ["2: it repeats the header", "3: 1|Ann"]
}

test "a line loses one byte-order mark, and the file's first line may lose two" {
  mark = "\u{feff}"
  expect lines_of("{mark}{mark}id,name\n{mark}{mark}1,Ann\n{mark}\"2\",Bo\n{mark}\n")
    == ["2: {mark}1|Ann", "3: 2|Bo", "4: it has 0 cells, not 2"]
  expect lines_of("{mark}{mark}{mark}id,name\n") fails Damage.missing_column("id")
  expect lines_of("id,name\n{mark}name,id\"\n") fails Damage.second_header(2)
  expect is_read_below("{mark}\"1\nb\",\"c\nd,\"")
  expect not is_read_below("{mark}{mark}\"1\",\"a\nb,\"")
}

test "a second header isn't a row, whatever it calls the columns that are ignored" {
  expect lines_of("id,name,note\nid,name,remark\n1,Ann,\n")
    == ["2: it repeats the header", "3: 1|Ann"]
}

// A header and one row, with the id, the name and an ignored column in any order.
fn any_part(id: Str, name: Str) -> (Text, Text) {
  order = each([0, 1, 2], [0, 2, 1], [1, 0, 2], [1, 2, 0], [2, 0, 1], [2, 1, 0])
  names: List<Text> = [each("id", "ID"), "name", each("note", "remark")]
  cells: List<Text> = [id, name, "x"]
  (order.map(at => names[at]).join(","), order.map(at => cells[at]).join(","))
}

test "a joined file gives just what its parts would, or is refused if their orders differ" {
  ((first, ann), (second, bo)) = (any_part("1", "Ann"), any_part("2", "Bo"))
  joined = "{first}\n{ann}\n{second}\n{bo}\n"
  if ann.replace("1", "2").replace("Ann", "Bo") == bo {
    expect lines_of(joined) == ["2: 1|Ann", "3: it repeats the header", "4: 2|Bo"]
  } else {
    expect lines_of(joined) fails Damage.second_header(3)
  }
}

test "it takes two different names to make a second header, and an ignored column's doesn't count" {
  expect lines_of("id,name,note\nID,Idaho,id\n1,Name,note\n") == ["2: ID|Idaho", "3: 1|Name"]
  expect lines_of("id,name,state,sort_by\nA,Ash,ID,name\n") fails Damage.second_header(2)
}

test "quotes around a second header don't hide it" {
  expect lines_of("id,name\n1,\"Ann\nname,id\nBo\",2\nCy,3\n") fails Damage.second_header(3)
  expect lines_of("id,name\n1,\"Ann\nid,name\n2,Bo\"\n3,Cy\n").last() == "5: 3|Cy"
}

test "a line in another encoding is unreadable" {
  expect lines_of(concat(["id,name\n1,Zo", [0xeb], "\n2,Zoë\n"]))
    == ["2: the data isn't valid UTF-8", "3: 2|Zoë"]
}

expect lines_of("id,name\n").is_empty()
expect lines_of("\u{feff}\nid,name\n1,Ann\n") == ["3: 1|Ann"]
expect lines_of("") fails Damage.empty
expect lines_of("\n \n") fails Damage.empty
expect lines_of("id,name\n1,Smi") fails Damage.unfinished_line
expect lines_of("id\n1\n") fails Damage.missing_column("name")
expect lines_of("id,name,Name\n") fails Damage.repeated_column("name")
expect lines_of("id,\"name\n") fails Damage.unreadable_header(_)

table Piece | text: Str {
  word      | "a"
  comma     | ","
  quote     | "\""
  space     | " "
  cr        | "\r"
  lf        | "\n"
  mark      | "\u{feff}"
}

test "every line that isn't blank is passed on once" (pieces: List<Piece>) {
  body = pieces.map(piece => piece.text).join("") + "\n"
  expect lines_of("id,name\n{body}").size
    == body.split('\n').list().count(line => not line.trim().is_empty())
}

table Phrase | text: Str {
  word       | "a"
  comma      | ","
  quote      | "\""
  lf         | "\n"
  crlf       | "\r\n"
  row        | "\n9,Zed,\n"
}

test "a well-formed file's rows are its one-line records, and nothing else" (
  notes: List<List<Phrase>>,
) {
  var writer = csv.Writer.for_programs(','), expected = List<Text>()
  writer.write_row(["id", "name", "note"])
  for at, phrases in notes {
    note = phrases.map(phrase => phrase.text).join("")
    writer.write_row(["P{at}", "Ann", note])
    if not note.has('\n') { expected.push("P{at}") }
  }

  var ids = List<Text>()
  each_line(writer.take_text(), ["id", "name"], (_, line) => {
    if line is :cells(cells) { ids.push(cells[0]) }
  })

  expect ids == expected
}
