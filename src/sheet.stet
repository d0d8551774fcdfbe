// Reads a CSV file with a header and one row to a line, and carries on past damaged lines.
import csv
import unicode

// The reasons that a whole file can't be used.
pub type Damage =
  | empty
  | unfinished_line
  | unreadable_header(reason: Text)
  | missing_column(name: Text)
  | repeated_column(name: Text)
  | second_header(line: Int)

pub fn Damage.message(self) -> Text {
  match self {
    :empty => "it's empty, so it seems to have been cut short"
    :unfinished_line => "its last line has no line ending, so it seems to have been cut short"
    :unreadable_header(reason) => "its header can't be read: {reason}"
    :missing_column(name) => "it has no column {name}"
    :repeated_column(name) => "it has more than one column {name}"
    :second_header(line) => "line {line} is a second header"
  }
}

pub type Line = cells(List<Text>) | unreadable(reason: Text)

// A file whose header has been read. `header_at` and `quoted` are positions in `lines`.
pub type Sheet {
  header: Header,
  pub readonly lines: List<[u8]>,
  pub readonly header_at: Size,
  quoted: Set<Size>,
}

// Fails with a `Damage` if the file as a whole can't be used.
pub fn open(bytes: [u8], columns: [Text]) -> Sheet {
  // A file that ends mid-line is refused.
  claim if succeeds { bytes.ends_with("\n") }

  // The sheet has all of the file's lines, and only blank ones are above its header.
  claim if succeeds {
    result.lines == (bytes.strip_prefix("\u{feff}") else bytes).lines()
      and result.header_at < result.lines.size
      and every at in 0..result.header_at { result.lines[at].trim().is_empty() }
  }

  // Each column is looked for under its own name.
  claim if succeeds {
    split_line(result.lines[result.header_at]) == :cells(result.header.names)
      and result.header.locates(columns)
  }

  if bytes.is_empty() { fail Damage.empty }
  if not bytes.ends_with("\n") { fail Damage.unfinished_line }
  lines = (bytes.strip_prefix("\u{feff}") else bytes).lines()
  header_at = lines.find_where(text => not text.trim().is_empty()) else fail Damage.empty
  header = read_header(split_line(lines[header_at]), columns)
  Sheet { header, quoted: quoted_lines(lines), lines, header_at }
}

// Finds the lines between one that leaves a quoted cell open and the next with an odd number of
// quotes, neither of which can parse. They may look like rows, and may even be rows if both quotes
// are strays, so they're neither read nor skipped.
fn quoted_lines(lines: [[u8]]) -> Set<Size> {
  var quoted = Set<Size>(), opening: Size? = none
  for at, line in lines {
    if opening is some(first) {
      if line.count(byte => byte == '"') % 2 == 0 { continue }
      for inside in first + 1..at { quoted.add(inside) }
      opening = none
      if is_well_formed(lines[first..at + 1]) { continue }
    }

    if leaves_cell_open(line) { opening = at }
  }

  quoted
}

// How far into a cell a line has got.
type Place = start | in_quotes | after_quote | middle

fn leaves_cell_open(line: [u8]) -> Bool {
  if not line.has('"') { return false }

  var place = Place.start
  for c in line.utf8_lossy().trim_prefix("\u{feff}").chars { place = place_after(place, c) }
  place == :in_quotes
}

fn place_after(place: Place, c: Char) -> Place {
  match (place, c) {
    (:in_quotes, '"') => :after_quote
    (:in_quotes, _) | (:start | :after_quote, '"') => :in_quotes
    (_, ',') => :start
    (:start, _) if c.is_space() => :start
    else => :middle
  }
}

// Only the quotes matter here, so a stray CR or a bad byte counts as ordinary text.
fn is_well_formed(lines: [[u8]]) -> Bool {
  text = lines.map(line => line.utf8_lossy().replace("\r", " ")).join("\n")
  _ = csv.rows(text, ',') catch _ { return false }
  true
}

// Reads the line at a position. Its cells are those of the columns that were asked for, in that
// order and trimmed. Fails with a `Damage` if the line shows that the file can't be used.
pub fn Sheet.line(self, at: Size) -> Line? {
  // Only the header and blank lines are skipped.
  claim if succeeds {
    (result is none) == (at <= @header_at or @lines[at].trim().is_empty())
  }

  // A line gives cells only if it parses, and has as many as the header.
  claim if succeeds and result is some(:cells(cells)) {
    split_line(@lines[at]) is :cells(parsed)
      and parsed.size == @header.names.size
      and cells == @header.positions.map(column => parsed[column])
  }

  // No row comes from a line whose cells include two of the columns' names.
  claim if succeeds and result is some(:cells(_)) and split_line(@lines[at]) is :cells(parsed) {
    @header.positions.count(
      column => parsed.any(cell => cell.equals_no_case_ascii(@header.names[column]))
    ) < 2
  }

  if at <= @header_at or @lines[at].trim().is_empty() { return none }

  // The rows below a second header could have their values in the wrong columns. That's so even if
  // it seems to be inside a quoted cell, since the quotes may be strays.
  line = split_line(@lines[at])
  is_second_header = match line {
    :cells(cells) => @header.is_named_in(cells) and not @header.is_repeated_in(cells)
    :unreadable(_) => @header.is_named_in(rough_cells(@lines[at]))
  }

  if is_second_header { fail Damage.second_header(at + 1) }
  if @quoted.has(at) {
    return :unreadable("it's inside a quoted cell that has line breaks")
  }

  @header.select(line)
}

// Passes on each line below the header that isn't blank, with its number.
pub fn each_line<E>(bytes: [u8], columns: [Text], handle: fn(Int, Line) fails E) {
  opened = open(bytes, columns)
  for at in 0..opened.lines.size {
    if opened.line(at) is some(line) { handle(at + 1, line) }
  }
}

// Each line is read as a file of its own. So an open quote can't swallow the lines below, and a
// byte-order mark that's left where two files were joined doesn't become part of an id.
fn split_line(bytes: [u8]) -> Line {
  // A line parses only if it's UTF-8 and well-formed CSV, with no control character but a tab.
  claim if result is :cells(_) {
    bytes.utf8() is some(text)
      and (every c in text.chars { Int(c) == 9 or 32 <= Int(c) < 127 or Int(c) >= 160 })
      and csv.rows(text, ',') returns _
  }

  text = bytes.utf8() else return :unreadable("the data isn't valid UTF-8")

  // A run of zeros left by a crash can cover several rows and still have the right commas.
  if text.chars.any(is_control) { return :unreadable("it has a control character") }

  var rows = csv.rows(text, ',') catch e { return :unreadable("{e.kind.message()}") }
  var cells = rows.pop() else []
  for edit cell in cells {
    if unicode.trim(cell).size < cell.size { cell = "{unicode.trim(cell)}" }
  }

  :cells(cells)
}

// The best guess at the cells of a line that doesn't parse.
fn rough_cells(bytes: [u8]) -> List<Text> {
  text = bytes.utf8_lossy().trim_prefix("\u{feff}").replace("\"", "")
  text.split(',').map(cell => "{unicode.trim(cell)}")
}

fn is_control(c: Char) -> Bool { c != '\t' and c is '\u{0}'..='\u{1f}' | '\u{7f}'..='\u{9f}' }

// `positions` has the position in `names` of each column that was asked for.
type Header { names: List<Text>, positions: List<Size> }

spec fn Header.locates(self, columns: [Text]) -> Bool {
  @positions.size == columns.size and every at, position in @positions {
    @names.get(position) is some(name) and name.equals_no_case_ascii(columns[at])
  }
}

fn read_header(line: Line, columns: [Text]) -> Header {
  claim if succeeds { line == :cells(result.names) and result.locates(columns) }

  names = match line {
    :cells(cells) => cells
    :unreadable(reason) => fail Damage.unreadable_header(reason)
  }

  var positions = List<Size>()
  for column in columns {
    is_match = names.map(name => name.equals_no_case_ascii(column))
    if is_match.count(matches => matches) > 1 { fail Damage.repeated_column(column) }
    positions.push(is_match.find(true) else fail Damage.missing_column(column))
  }

  Header { names, positions }
}

// One name isn't enough, since a row may well have an id such as ID.
fn Header.is_named_in(self, cells: [Text]) -> Bool {
  @positions.count(at => cells.any(cell => cell.equals_no_case_ascii(@names[at]))) >= 2
}

fn Header.is_repeated_in(self, cells: [Text]) -> Bool {
  cells.size == @names.size and @positions.all(at => cells[at].equals_no_case_ascii(@names[at]))
}

fn Header.select(self, line: Line) -> Line {
  :cells(cells) = line else return line
  if cells.size != @names.size {
    return :unreadable("it has {cells.size.with_noun("cell", "cells")}, not {@names.size}")
  }

  if @is_repeated_in(cells) { return :unreadable("it repeats the header") }

  :cells(@positions.map(at => cells[at]))
}
