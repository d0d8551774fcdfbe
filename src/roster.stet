// The linked records that the learning software holds.
import bytes { Bytes }

// A table's records link only to tables above it here, and of less depth.
pub table Table | noun: Str    | depth: Int {
  schools       | "school"     | 0
  classes       | "class"      | 1
  pupils        | "pupil"      | 1
  enrollments   | "enrollment" | 2
}

// The tables that a record links to, in the order of their columns.
pub fn Table.parents(self) -> List<Table> {
  match self {
    :schools => []
    :classes | :pupils => [:schools]
    :enrollments => [:classes, :pupils]
  }
}

pub fn Table.detail_columns(self) -> List<Text> {
  match self {
    :schools | :classes => ["name"]
    :pupils => ["given_name", "family_name", "grade"]
    :enrollments => []
  }
}

// The id comes first, then the links, and then the details.
pub fn Table.columns(self) -> List<Text> {
  var columns: List<Text> = ["id"]
  for parent in @parents() { columns.push("{parent.noun}_id") }
  columns + @detail_columns()
}

pub fn Table.file_name(self) -> Text { "{@name}.csv" }

// Names one record. Two tables may use the same id.
pub data Key { table: Table, id: Text }

pub fn Key.label(self) -> Text { "{@table.noun} {@id}" }

pub data Record { links: List<Key>, details: List<Text> }

// A pupil's details are in the order of `Table.detail_columns`.
pub fn Record.pupil_names(self) -> [Text] { @details[..2] }
pub fn Record.pupil_grade(self) -> read Text? { @details.get(2) }

// An enrollment's links are in the order of `Table.parents`.
pub fn Record.enrolled_class(self) -> read Key { @links[0] }

// Returns a cell for each of the table's columns.
pub fn cells(key: Key, record: Record) -> List<Text> {
  var row: List<Text> = [key.id]
  for link in record.links { row.push(link.id) }
  row + record.details
}

// Reads a row that has a cell for each of the table's columns.
pub fn record_of(table: Table, row: [Text]) -> Record {
  claim every link in result.links { link.table.depth < table.depth }

  var links = List<Key>()
  for at, parent in table.parents() { links.push(Key { table: parent, id: row[at + 1] }) }
  Record { links, details: row[links.size + 1..] }
}

pub fn links_upward(key: Key, record: Record) -> Bool {
  record.links.all(link => link.table.depth < key.table.depth)
}

pub type Roster { pub readonly records: Map<Key, Record> = Map() }
  // Everything that a record links to is here too.
  claim every _, record in @records {
    every link in record.links { @records.has(link) }
  }
  claim every key, record in @records { links_upward(key, record) }

pub Roster is Bytes

pub fn Roster.empty() -> Roster {
  claim result.records.is_empty()

  Roster {}
}

pub fn Roster.put(edit self, key: Key, record: Record) {
  proved require links_upward(key, record)
  proved require every link in record.links { @records.has(link) }
  claim @records.get(key) == record
  claim every other: Key {
    other == key or @records.get(other) == (old @records).get(other)
  }

  @records[key] = record
}

// The school that an accepted record counts toward. An enrollment's is that of its class.
pub spec fn home_school(roster: Roster, key: Key) -> Text {
  decreases Int(key.table)

  record = roster.records.get(key) else return key.id
  if record.links.is_empty() { key.id } else { home_school(roster, record.links[0]) }
}

pub fn Roster.school_of(self, key: Key) -> Text {
  claim result == home_school(self, key)

  if @records[key].links.first() is some(parent) { @school_of(parent) } else { key.id }
}
