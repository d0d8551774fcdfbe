// One night's export, as it was read. Its links haven't been followed yet.
import ./roster { Key, Record, Table }
import ./sheet

const optional_columns: List<Text> = ["grade"]

// `blanks` names the required columns that were left empty.
pub data Row { line: Int, record: Record, blanks: List<Text> }

// The first row with an id, and any later ones that disagree with it.
pub data Listing { first: Row, rivals: List<Row> = [] }

pub fn Listing.is_broken(self) -> Bool { not @first.blanks.is_empty() or not @rivals.is_empty() }

pub fn Listing.rows(self) -> List<Row> { [@first] + @rivals }

// A line that could stand for any record of its table.
pub data Unreadable { line: Int, reason: Text }

pub type Export {
  pub readonly listings: Map<Key, Listing> = Map(),
  // A table is here only if it has such a line.
  pub readonly unreadable: Map<Table, List<Unreadable>> = Map(),
  // By the table's position. Every line below the header counts, unless it's blank.
  pub readonly row_counts: [Int; 4] = [0; 4],
}
  claim every key, listing in @listings { roster.links_upward(key, listing.first.record) }

pub fn Export.empty() -> Export { Export {} }

pub fn Export.school_ids(self) -> List<Text> {
  @listings.filter_map((key, _) => if key.table == :schools { key.id } else { none })
}

// Fails with a `sheet.Damage` if the file as a whole can't be used.
pub fn Export.add_table(edit self, table: Table, bytes: [u8]) {
  columns = table.columns()
  sheet.each_line(bytes, columns, (number, line) => {
    @row_counts[Int(table)] += 1
    match line {
      :cells(cells) => @add_row(table, columns, number, cells)
      :unreadable(reason) => @add_unreadable(table, number, reason)
    }
  })
}

fn Export.add_unreadable(edit self, table: Table, line: Int, reason: Str) {
  @unreadable.get_or_insert(table, []).push(Unreadable { line, reason })
}

fn Export.add_row(edit self, table: Table, columns: [Text], line: Int, cells: [Text]) {
  if cells[0].is_blank() { return @add_unreadable(table, line, "its id is blank") }

  var blanks = List<Text>()
  for at, column in columns {
    if cells[at].is_blank() and not optional_columns.has(column) { blanks.push(column) }
  }

  key = Key { table, id: cells[0] }
  row = Row { line, record: roster.record_of(table, cells), blanks }
  if edit @listings.get(key) is some(listing) {
    if row.record != listing.first.record { listing.rivals.push(row) }
  } else {
    @listings[key] = Listing { first: row }
  }
}
