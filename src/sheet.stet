// Reads a CSV file with a header and one row to a line, and carries on past damaged lines.
import ./header { Header }
import ./quotes
import ./splitting { Line, split_file, split_line }

// The reasons that a whole file can't be used.
pub type Damage =
  | empty
  | unfinished_line
  | unreadable_header(reason: Text)
  | missing_column(name: Text)
  | repeated_column(name: Text)
  | second_header(line: Int)

pub fn Damage.message(self) -> Text {
  match self {
    :empty => "it's empty, so it seems to have been cut short"
    :unfinished_line => "its last line has no line ending, so it seems to have been cut short"
    :unreadable_header(reason) => "its header can't be read: {reason}"
    :missing_column(name) => "it has no column {name}"
    :repeated_column(name) => "it has more than one column {name}"
    :second_header(line) => "line {line} is a second header"
  }
}

// A file whose header has been read. `header_at` and `quoted` are positions in `lines`.
pub type Sheet {
  header: Header,
  pub readonly lines: List<[u8]>,
  pub readonly header_at: Size,
  quoted: Set<Size>,
}

// Fails with a `Damage` if the file as a whole can't be used.
pub fn open(bytes: [u8], columns: [Text]) -> Sheet {
  // A file that ends mid-line is refused.
  claim if succeeds { bytes.ends_with("\n") }

  // The sheet has all of the file's lines, and only blank ones are above its header.
  claim if succeeds {
    result.lines == (bytes.strip_prefix("\u{feff}") else bytes).lines()
      and result.header_at < result.lines.size
      and every at in 0..result.header_at { result.lines[at].trim().is_empty() }
  }

  // Each column is looked for under its own name.
  claim if succeeds {
    split_line(result.lines[result.header_at]) == :cells(result.header.names)
      and result.header.locates(columns)
  }

  if bytes.is_empty() { fail Damage.empty }
  if not bytes.ends_with("\n") { fail Damage.unfinished_line }
  lines = split_file(bytes)
  header_at = lines.find_where(text => not text.trim().is_empty()) else fail Damage.empty
  header = Header.read(split_line(lines[header_at]), columns)
  Sheet { header, quoted: quotes.quoted_lines(lines), lines, header_at }
}

// Reads the line at a position. Its cells are those of the columns that were asked for, in that
// order and trimmed. Fails with a `Damage` if the line shows that the file can't be used.
pub fn Sheet.line(self, at: Size) -> Line? {
  // Only the header and blank lines are skipped.
  claim if succeeds {
    (result is none) == (at <= @header_at or @lines[at].trim().is_empty())
  }

  // A line gives cells only if it parses, and has as many as the header.
  claim if succeeds and result is some(:cells(cells)) {
    split_line(@lines[at]) is :cells(parsed)
      and parsed.size == @header.names.size
      and cells == @header.positions.map(column => parsed[column])
  }

  // No row comes from a line whose cells include two of the columns' names.
  claim if succeeds and result is some(:cells(_)) and split_line(@lines[at]) is :cells(parsed) {
    @header.positions.count(
      column => parsed.any(cell => cell.equals_no_case_ascii(@header.names[column]))
    ) < 2
  }

  if at <= @header_at or @lines[at].trim().is_empty() { return none }

  // Quotes may be strays, so a second header counts even inside a quoted cell.
  line = split_line(@lines[at])
  match @header.classify(line, @lines[at]) {
    :second_header => fail Damage.second_header(at + 1)
    _ if @quoted.has(at) => :unreadable("it's inside a quoted cell that has line breaks")
    :repeat => :unreadable("it repeats the header")
    :row => @header.select(line)
  }
}

// Passes on each line below the header that isn't blank, with its number.
pub fn each_line<E>(bytes: [u8], columns: [Text], handle: fn(Int, Line) fails E) {
  opened = open(bytes, columns)
  for at in 0..opened.lines.size {
    if opened.line(at) is some(line) { handle(at + 1, line) }
  }
}
