// Follows a quoted cell that a line leaves open, to find the lines that can't be trusted as rows.
import ./splitting { rough_text, rows_without_mark }

// Finds the lines between one that leaves a quoted cell open and the next with an odd number of
// quotes, neither of which can parse. They may look like rows, and may even be rows if both quotes
// are strays, so they're neither read nor skipped.
pub fn quoted_lines(lines: [[u8]]) -> Set<Size> {
  var quoted = Set<Size>(), opening: Size? = none
  for at, line in lines {
    if opening is some(first) {
      if line.count(byte => byte == '"') % 2 == 0 { continue }
      for inside in first + 1..at { quoted.add(inside) }
      opening = none
      if is_well_formed(lines[first..at + 1]) { continue }
    }

    if leaves_cell_open(line) { opening = at }
  }

  quoted
}

// How far into a cell a line has got.
type Place = start | in_quotes | after_quote | middle

fn leaves_cell_open(line: [u8]) -> Bool {
  if not line.has('"') { return false }

  var place = Place.start
  for c in rough_text(line).chars { place = place_after(place, c) }
  place == :in_quotes
}

fn place_after(place: Place, c: Char) -> Place {
  match (place, c) {
    (:in_quotes, '"') => :after_quote
    (:in_quotes, _) | (:start | :after_quote, '"') => :in_quotes
    (_, ',') => :start
    (:start, _) if c.is_space() => :start
    else => :middle
  }
}

// Only the quotes matter here, so a stray CR or a bad byte counts as ordinary text.
fn is_well_formed(lines: [[u8]]) -> Bool {
  text = lines.map(line => line.utf8_lossy().replace("\r", " ")).join("\n")
  _ = rows_without_mark(text) catch _ { return false }
  true
}
