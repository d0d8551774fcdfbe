// One night's export, as it was read. Its links haven't been followed yet.
import ./roster { Key, Record, Table }
import ./sheet { Sheet }
import ./splitting { Line }

const optional_columns: List<Text> = ["grade"]

// `blanks` names the required columns that were left empty.
pub data Row { line: Int, record: Record, blanks: List<Text> }

// The first row with an id, and any later ones that disagree with it.
pub data Listing { first: Row, rivals: List<Row> = [] }

pub fn Listing.is_broken(self) -> Bool { not @first.blanks.is_empty() or not @rivals.is_empty() }

// A class or a pupil links only to its school, so this says whether its rows name the same one.
pub fn Listing.agrees_on_links(self) -> Bool {
  @rivals.all(rival => @first.record.links.all(link => rival.record.links.has(link)))
}

pub fn Listing.rows(self) -> List<Row> { [@first] + @rivals }

// A line that could stand for any record of its table.
pub data Unreadable { line: Int, reason: Text }

pub type Export {
  pub readonly listings: Map<Key, Listing> = Map(),
  // A table is here only if it has such a line.
  pub readonly unreadable: Map<Table, List<Unreadable>> = Map(),
  // By the table's position. Every line below the header counts, unless it's blank.
  pub readonly row_counts: [Int; 4] = [0; 4],
}
  claim every key, listing in @listings { roster.links_upward(key, listing.first.record) }

pub fn Export.empty() -> Export { Export {} }

pub fn Export.school_ids(self) -> List<Text> {
  @listings.filter_map((key, _) => if key.table == :schools { key.id } else { none })
}

// The id that a line can be trusted to have. Only a school's row may have nothing else.
pub spec fn id_of(table: Table, line: Line) -> Text? {
  :cells(cells) = line else return none
  id = try cells.first()
  has_more = any at in 1..cells.size { not cells[at].is_blank() }
  if not id.is_blank() and (table == :schools or has_more) { id } else { none }
}

// A line is either listed under its id, or recorded as unreadable.
pub spec fn Export.has_line(self, table: Table, number: Int, line: Line) -> Bool {
  if id_of(table, line) is some(id) {
    @listings.has(Key { table, id })
  } else {
    @unreadable.get(table) is some(lines) and any bad in lines { bad.line == number }
  }
}

pub spec fn Export.has_lines(self, table: Table, file: Sheet, count: Int) -> Bool {
  every at in 0..count {
    file.line(at) returns _ and if file.line(at) is some(line) { @has_line(table, at + 1, line) }
  }
}

pub spec fn Export.extends(self, earlier: Export) -> Bool {
  (every key, _ in earlier.listings { @listings.has(key) })
    and every table, lines in earlier.unreadable {
      @unreadable.get(table) is some(now) and lines.is_prefix_of(now)
    }
}

// Every line of the file is blank, or parses as a row with some other id.
pub spec fn surely_lacks(bytes: [u8], key: Key) -> Bool {
  sheet.open(bytes, key.table.columns()) returns file and every at in 0..file.lines.size {
    file.line(at) returns _
      and if file.line(at) is some(line) { id_of(key.table, line) is some(id) and id != key.id }
  }
}

// Every line of the file is blank, or parses as a row with an id.
pub spec fn is_all_readable(bytes: [u8], table: Table) -> Bool {
  sheet.open(bytes, table.columns()) returns file and every at in 0..file.lines.size {
    file.line(at) returns _ and if file.line(at) is some(line) { id_of(table, line) is not none }
  }
}

pub spec fn Export.has_file(self, table: Table, bytes: [u8]) -> Bool {
  sheet.open(bytes, table.columns()) returns file and @has_lines(table, file, file.lines.size)
}

// Fails with a `sheet.Damage` if the file as a whole can't be used.
pub fn Export.add_table(edit self, table: Table, bytes: [u8]) {
  // No line is lost, whether it's of this file or an earlier one.
  claim if succeeds { @has_file(table, bytes) }
  claim @extends(old self)

  columns = table.columns()
  file = sheet.open(bytes, columns)
  for at in 0..file.lines.size {
    invariant @has_lines(table, file, at) and @extends(old self)

    spec earlier = self
    line = file.line(at) else continue
    @add_line(table, columns, at + 1, line)
    proof keeps_lines(earlier, self, table, file, at)
  }
}

// What's added to an export never hides a line that it had.
proof fn keeps_lines(earlier: Export, later: Export, table: Table, file: Sheet, count: Int) {
  require 0 <= count <= file.lines.size
  require later.extends(earlier) and earlier.has_lines(table, file, count)
  claim later.has_lines(table, file, count)
}

pub proof fn keeps_file(earlier: Export, later: Export, table: Table, bytes: [u8]) {
  require later.extends(earlier)
  claim if earlier.has_file(table, bytes) { later.has_file(table, bytes) }
}

// Leads from what an export has no trace of to what its files' bytes can't have.
pub proof fn speaks_for_files(export: Export) {
  claim every table: Table, bytes: List<u8> {
    if export.has_file(table, bytes) and not export.unreadable.has(table) {
      is_all_readable(bytes, table)
    }
  }

  claim every key: Key, bytes: List<u8> {
    if export.has_file(key.table, bytes)
        and not export.unreadable.has(key.table)
        and not export.listings.has(key) {
      surely_lacks(bytes, key)
    }
  }
}

fn Export.add_line(edit self, table: Table, columns: [Text], number: Int, line: Line) {
  claim @extends(old self) and @has_line(table, number, line)

  @row_counts[Int(table)] += 1
  match line {
    :cells(cells) => @add_row(table, columns, number, cells)
    :unreadable(reason) => @add_unreadable(table, number, reason)
  }
}

fn Export.add_unreadable(edit self, table: Table, line: Int, reason: Str) {
  claim @extends(old self)
  claim @unreadable.get(table) is some(lines) and any bad in lines { bad.line == line }

  @unreadable.get_or_insert(table, []).push(Unreadable { line, reason })
}

fn Export.add_row(edit self, table: Table, columns: [Text], line: Int, cells: List<Text>) {
  claim @extends(old self) and @has_line(table, line, :cells(cells))

  if cells[0].is_blank() { return @add_unreadable(table, line, "its id is blank") }

  // Its one cell may be a whole row that wasn't split. A school's looks just like a blank name, and
  // is caught when that school vanishes.
  if table != :schools and cells[1..].all(cell => cell.is_blank()) {
    return @add_unreadable(table, line, "it has nothing but an id")
  }

  var blanks = List<Text>()
  for at, column in columns {
    if cells[at].is_blank() and not optional_columns.has(column) { blanks.push(column) }
  }

  key = Key { table, id: cells[0] }
  row = Row { line, record: roster.record_of(table, cells), blanks }
  if edit @listings.get(key) is some(listing) {
    if row.record != listing.first.record { listing.rivals.push(row) }
  } else {
    @listings[key] = Listing { first: row }
  }
}
