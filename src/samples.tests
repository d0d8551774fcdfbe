// Small rosters and exports for the tests of several modules.
import ./export { Export }
import ./roster { Key, Record, Roster, Table }

// Reads rows such as "classes C1,S1,Art", with parents first.
pub fn roster_of(rows: [Text]) -> Roster {
  var built = Roster.empty()
  for row in rows {
    (name, some(line)) = row.cut(' ') else panic("a row starts with its table")
    table = Table.from_name(name) else panic("there's no such table")
    cells = line.split(',').map(cell => "{cell}")
    var links = List<Key>()
    for at, parent in table.parents() { links.push(Key { table: parent, id: cells[at + 1] }) }

    built.put(Key { table, id: cells[0] }, Record { links, details: cells[links.size + 1..] })
  }

  built
}

pub const school: Text = "schools S1,Oak"
pub const class: Text = "classes C1,S1,Art"
pub const pupil: Text = "pupils P1,S1,Ann,Lee,3"
pub const enrollment: Text = "enrollments E1,C1,P1"

pub fn one_school() -> Roster { roster_of([school, class, pupil, enrollment]) }

// Returns a table's file, from those of `rows` that belong to it.
pub fn file_of(table: Table, rows: [Text]) -> Text {
  var text = "{table.columns().join(",")}\n"
  for row in rows {
    if row.strip_prefix("{table.name} ") is some(line) { text.add("{line}\n") }
  }

  text
}

pub fn export_of(rows: [Text]) -> Export {
  var built = Export.empty()
  for table in Table.all { built.add_table(table, file_of(table, rows)) }
  built
}

// `files` has each table's bytes, by its name.
pub fn export_from(files: Map<Text, List<u8>>) -> Export {
  var built = Export.empty()
  for table in Table.all { built.add_table(table, files[table.name]) }
  built
}

// Di is at Birch, and takes a class at Ash.
pub const ash_and_birch: List<Text> = [
  "schools A,Ash",
  "schools B,Birch",
  "classes CA,A,Art",
  "classes CB,B,Band",
  "pupils A1,A,Ann,Lee,3",
  "pupils A2,A,Bo,Kim,3",
  "pupils B1,B,Di,Fox,3",
  "pupils B2,B,Ed,Roy,3",
  "enrollments N1,CA,A1",
  "enrollments N2,CA,B1",
  "enrollments N3,CB,B2",
]

pub const oak: List<Text> = [
  "schools S1,Oak",
  "classes C1,S1,Art",
  "pupils P1,S1,Ann,Lee,3",
  "pupils P2,S1,Bo,Ito,4",
  "enrollments E1,C1,P1",
  "enrollments E2,C1,P2",
]

pub const oak_counts = "file,rows\nschools.csv,1\nclasses.csv,1\npupils.csv,2\nenrollments.csv,2\n"

pub const art_and_band: List<Text> = [
  "schools A,Ash",
  "schools B,Birch",
  "classes C1,A,Art",
  "classes C2,A,Band",
  "pupils P1,A,Ann,Lee,3",
  "pupils P2,A,Bo,Kim,3",
  "enrollments N1,C1,P1",
  "enrollments N2,C2,P2",
]

// N2 is held for its pupil's sake, and moves with its class to a school that has no enrollments.
pub const band_moved: List<Text> =
  edited(art_and_band, ["classes C2,B,Band", "pupils P2,A,Bo,,3", "enrollments N2"])

// Each edit is a row to add or replace, or else a name to drop, such as "pupils A1".
pub fn edited(rows: [Text], edits: [Text]) -> List<Text> {
  others = rows.filter(row => not edits.any(other => other.cut(',').0 == row.cut(',').0))
  (others + edits.filter(row => row.has(','))).sorted_by(
    row => Int(Table.from_name(row.cut(' ').0) else panic("there's no such table"))
  )
}
