// Explains what was held back, and finds the office that can mend it.
import ./export { Export, Listing, Row }
import ./reconcile
import ./roster { Key, Record, Roster, Table }

// `school` is none if only the district can deal with it.
pub data Problem {
  school: Text?,
  table: Table,
  line: Int?,
  id: Text,
  details: List<Text>,
  reason: Text,
}

// `next` is what the accepted set becomes.
pub fn find(accepted: Roster, export: Export, next: Roster) -> List<Problem> {
  var found = List<Problem>()
  for table, lines in export.unreadable {
    for bad in lines {
      reason = "this line can't be read: {bad.reason}"
      found.push(Problem { school: none, table, line: bad.line, id: "", details: [], reason })
    }
  }

  for key, listing in export.listings {
    if reconcile.is_sound(export, key) { continue }
    for row in listing.rows() {
      found.push(Problem {
        school: office_for(accepted, export, key, row.record),
        table: key.table,
        line: row.line,
        id: key.id,
        details: row.record.details,
        reason: "held back: {row_faults(export, listing, row).join("; ")}",
      })
    }
  }

  for key, record in next.records {
    if export.listings.has(key) { continue }
    found.push(Problem {
      school: office_for(accepted, export, key, record),
      table: key.table,
      line: none,
      id: key.id,
      details: record.details,
      reason: "not in the export, but not withdrawn: {why_kept(accepted, export, key, record)}",
    })
  }

  found
}

fn row_faults(export: Export, listing: Listing, row: Row) -> List<Text> {
  var faults = row.blanks.map(column => "{column} is blank")
  if listing.rivals.first() is some(rival) {
    other = if row.line == listing.first.line { rival.line } else { listing.first.line }
    faults.push("line {other} has the same id with different values")
  }

  for link in row.record.links {
    if link.id.is_blank() or reconcile.is_sound(export, link) { continue }
    state = if export.listings.has(link) { "is held back" } else { "isn't in the export" }
    faults.push("{link.label()} {state}")
  }

  faults
}

fn why_kept(accepted: Roster, export: Export, key: Key, record: Record) -> Text {
  if export.unreadable.has(key.table) {
    return "{key.table.file_name()} has a line that can't be read, which is on the district's list"
  }

  held = record.links.first_where(link => reconcile.is_in_doubt(accepted, export, link))
  if held is some(parent) { "{parent.label()} is held back" } else { "a held record refers to it" }
}

// Follows the record's links up to a school, or else the links that it had when it was accepted.
pub fn office_for(accepted: Roster, export: Export, key: Key, record: Record) -> Text? {
  if key.table == :schools { return key.id }
  office_above(accepted, export, record)
    else office_above(accepted, export, try accepted.records.get(key))
}

fn office_above(accepted: Roster, export: Export, record: Record) -> Text? {
  for link in record.links {
    parent = export.listings.get(link)?.first.record else accepted.records.get(link) else continue
    if office_for(accepted, export, link, parent) is some(school) { return school }
  }

  none
}
