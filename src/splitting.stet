// Splits a CSV file into lines, and a line into cells.
import csv
import unicode

pub type Line = cells(List<Text>) | unreadable(reason: Text)

pub fn split_file(bytes: [u8]) -> List<[u8]> { without_mark(bytes).lines() }

// Each line is read by itself, so that an open quote can't swallow the lines below.
pub fn split_line(bytes: [u8]) -> Line {
  // A line parses only if it's UTF-8 and well-formed CSV, with no control character but a tab.
  claim if result is :cells(_) {
    bytes.utf8() is some(text)
      and (every c in text.chars { Int(c) == 9 or 32 <= Int(c) < 127 or Int(c) >= 160 })
      and csv.rows(text, ',') returns _
  }

  text = bytes.utf8() else return :unreadable("the data isn't valid UTF-8")

  // A run of zeros left by a crash can cover several rows and still have the right commas.
  if text.chars.any(is_control) { return :unreadable("it has a control character") }

  var rows = rows_without_mark(text) catch e { return :unreadable("{e.kind.message()}") }
  var cells = rows.pop() else []
  for edit cell in cells {
    if unicode.trim(cell).size < cell.size { cell = "{unicode.trim(cell)}" }
  }

  :cells(cells)
}

// The best guess at the text of a line that may not be UTF-8.
pub fn rough_text(bytes: [u8]) -> Text { without_mark(bytes).utf8_lossy() }

// The best guess at the cells of a line that doesn't parse.
pub fn rough_cells(bytes: [u8]) -> List<Text> {
  rough_text(bytes).replace("\"", "").split(',').map(cell => "{unicode.trim(cell)}")
}

fn is_control(c: Char) -> Bool { c != '\t' and c is '\u{0}'..='\u{1f}' | '\u{7f}'..='\u{9f}' }

// A byte-order mark may start a file, and so it may start any line where two files were joined.
// Only this function and the next drop one. Use just one of them on a line, or it could lose two.
fn without_mark(bytes: [u8]) -> [u8] { bytes.strip_prefix("\u{feff}") else bytes }

// Fails if the text isn't well-formed CSV. Here it's the library that drops the mark.
pub fn rows_without_mark(text: Str) -> List<List<Text>> { csv.rows(text, ',') }
