// Reads a CSV file with a header and one row to a line, and carries on past damaged lines.
import csv
import unicode

// The reasons that a whole file can't be used.
pub type Damage =
  | empty
  | unfinished_line
  | unreadable_header(reason: Text)
  | missing_column(name: Text)
  | repeated_column(name: Text)

pub fn Damage.message(self) -> Text {
  match self {
    :empty => "it's empty, so it seems to have been cut short"
    :unfinished_line => "its last line has no line ending, so it seems to have been cut short"
    :unreadable_header(reason) => "its header can't be read: {reason}"
    :missing_column(name) => "it has no column {name}"
    :repeated_column(name) => "it has more than one column {name}"
  }
}

pub type Line = cells(List<Text>) | unreadable(reason: Text)

// Passes on each line below the header that isn't blank, with its number. Its cells are those of
// `columns`, in that order and trimmed.
pub fn each_line<E>(bytes: [u8], columns: [Text], handle: fn(Int, Line) fails E) {
  if bytes.is_empty() { fail Damage.empty }
  whole_lines = bytes.strip_suffix("\n") else fail Damage.unfinished_line
  var header: Header? = none, number = 0
  for text in (whole_lines.strip_prefix("\u{feff}") else whole_lines).split('\n') {
    number += 1
    if text.trim().is_empty() { continue }
    line = split_line(text.strip_suffix("\r") else text)
    if header is some(known) {
      handle(number, known.select(line))
    } else {
      header = read_header(line, columns)
    }
  }

  if header is none { fail Damage.empty }
}

// Each line is read as a file of its own. So an open quote can't swallow the lines below, and a
// byte-order mark that's left where two files were joined doesn't become part of an id.
fn split_line(bytes: [u8]) -> Line {
  text = bytes.utf8() else return :unreadable("the data isn't valid UTF-8")

  // A run of zeros left by a crash can cover several rows and still have the right commas.
  if text.chars.any(is_control) { return :unreadable("it has a control character") }

  rows = csv.rows(text, ',') catch e { return :unreadable("{e.kind.message()}") }
  :cells(if rows.first() is some(row) { row.map(cell => "{unicode.trim(cell)}") } else { [] })
}

fn is_control(c: Char) -> Bool { c != '\t' and c is '\u{0}'..='\u{1f}' | '\u{7f}'..='\u{9f}' }

// `wanted` has the position in `names` of each column that was asked for.
type Header { names: List<Text>, wanted: List<Size> }

fn read_header(line: Line, columns: [Text]) -> Header {
  names = match line {
    :cells(cells) => cells
    :unreadable(reason) => fail Damage.unreadable_header(reason)
  }

  var wanted = List<Size>()
  for column in columns {
    is_match = names.map(name => name.equals_no_case_ascii(column))
    if is_match.count(matches => matches) > 1 { fail Damage.repeated_column(column) }
    wanted.push(is_match.find(true) else fail Damage.missing_column(column))
  }

  Header { names, wanted }
}

fn Header.select(self, line: Line) -> Line {
  :cells(cells) = line else return line
  if cells.size != @names.size {
    return :unreadable("it has {cells.size.with_noun("cell", "cells")}, not {@names.size}")
  }

  if @names.all(name => cells.any(cell => cell.equals_no_case_ascii(name))) {
    return :unreadable("it repeats the header")
  }

  :cells(@wanted.map(at => cells[at]))
}
