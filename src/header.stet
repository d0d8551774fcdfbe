// Finds the columns in a file's header, and recognizes another header further down.
import ./sheet { Damage }
import ./splitting { Line, rough_cells }

// `positions` has the position in `names` of each column that was asked for.
pub type Header { pub readonly names: List<Text>, pub readonly positions: List<Size> }

pub spec fn Header.locates(self, columns: [Text]) -> Bool {
  @positions.size == columns.size and every at, position in @positions {
    @names.get(position) is some(name) and name.equals_no_case_ascii(columns[at])
  }
}

pub fn Header.read(line: Line, columns: [Text]) -> Header {
  claim if succeeds { line == :cells(result.names) and result.locates(columns) }

  names = match line {
    :cells(cells) => cells
    :unreadable(reason) => fail Damage.unreadable_header(reason)
  }

  var positions = List<Size>()
  for column in columns {
    is_match = names.map(name => name.equals_no_case_ascii(column))
    if is_match.count(matches => matches) > 1 { fail Damage.repeated_column(column) }
    positions.push(is_match.find(true) else fail Damage.missing_column(column))
  }

  Header { names, positions }
}

// A repeat has the columns where the header has them, so it costs only its own line. The rows below
// a second header could have their values in the wrong columns.
pub type Kind = row | repeat | second_header

// Says what a line below the header is. `line` is what became of splitting `bytes`.
pub fn Header.classify(self, line: Line, bytes: [u8]) -> Kind {
  match line {
    :cells(cells) if @is_repeated_in(cells) => :repeat
    :cells(cells) if @is_named_in(cells) => :second_header
    :unreadable(_) if @is_named_in(rough_cells(bytes)) => :second_header
    else => :row
  }
}

// One name isn't enough, since a row may well have an id such as ID.
fn Header.is_named_in(self, cells: [Text]) -> Bool {
  @positions.count(at => cells.any(cell => cell.equals_no_case_ascii(@names[at]))) >= 2
}

fn Header.is_repeated_in(self, cells: [Text]) -> Bool {
  cells.size == @names.size and @positions.all(at => cells[at].equals_no_case_ascii(@names[at]))
}

// Picks a row's cells for the columns that were asked for.
pub fn Header.select(self, line: Line) -> Line {
  :cells(cells) = line else return line
  if cells.size != @names.size {
    return :unreadable("it has {cells.size.with_noun("cell", "cells")}, not {@names.size}")
  }

  :cells(@positions.map(at => cells[at]))
}
