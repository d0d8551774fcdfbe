// Reads a CSV file with a header and one row to a line, and carries on past damaged lines.
import csv
import unicode

// The reasons that a whole file can't be used.
pub type Damage =
  | empty
  | unfinished_line
  | unreadable_header(reason: Text)
  | missing_column(name: Text)
  | repeated_column(name: Text)

pub fn Damage.message(self) -> Text {
  match self {
    :empty => "it's empty, so it seems to have been cut short"
    :unfinished_line => "its last line has no line ending, so it seems to have been cut short"
    :unreadable_header(reason) => "its header can't be read: {reason}"
    :missing_column(name) => "it has no column {name}"
    :repeated_column(name) => "it has more than one column {name}"
  }
}

pub type Line = cells(List<Text>) | unreadable(reason: Text)

// Passes on each line below the header that isn't blank, with its number. Its cells are those of
// `columns`, in that order and trimmed.
pub fn each_line<E>(bytes: [u8], columns: [Text], handle: fn(Int, Line) fails E) {
  var reader = csv.line_reader(',')
  reader.max_row_bytes = bytes.size

  if bytes.is_empty() { fail Damage.empty }
  whole_lines = bytes.strip_suffix("\n") else fail Damage.unfinished_line
  var header: Header? = none, number = 0
  for text in whole_lines.split('\n') {
    number += 1
    line = split_line(edit reader, text.strip_suffix("\r") else text) else continue
    if header is some(known) {
      handle(number, known.select(line))
    } else {
      header = read_header(line, columns)
    }
  }

  if header is none { fail Damage.empty }
}

// Returns none for a blank line.
fn split_line(edit reader: csv.LineReader, text: [u8]) -> Line? {
  if text.trim().is_empty() { return none }

  // A run of zeros left by a crash can cover several rows and still have the right commas.
  if text.any(byte => byte < ' ' and byte != '\t') {
    return :unreadable("it has a control character")
  }

  // Ending the row here keeps an open quote from swallowing the lines below.
  var result = reader.add_line(text)
  if result is :need_input { result = reader.end() }
  match result {
    :row => :cells(reader.row.map(cell => "{unicode.trim(cell)}"))
    :invalid(kind) => :unreadable("{kind.message()}")
    :need_input => none
  }
}

// `wanted` has the position in `names` of each column that was asked for.
type Header { names: List<Text>, wanted: List<Size> }

fn read_header(line: Line, columns: [Text]) -> Header {
  names = match line {
    :cells(cells) => cells
    :unreadable(reason) => fail Damage.unreadable_header(reason)
  }

  var wanted = List<Size>()
  for column in columns {
    is_match = names.map(name => name.equals_no_case_ascii(column))
    if is_match.count(matches => matches) > 1 { fail Damage.repeated_column(column) }
    wanted.push(is_match.find(true) else fail Damage.missing_column(column))
  }

  Header { names, wanted }
}

fn Header.select(self, line: Line) -> Line {
  :cells(cells) = line else return line
  if cells.size != @names.size {
    return :unreadable("it has {cells.size.with_noun("cell", "cells")}, not {@names.size}")
  }

  if cells == @names { return :unreadable("it repeats the header") }

  :cells(@wanted.map(at => cells[at]))
}
