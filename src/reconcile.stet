// Decides what the accepted set becomes after an export. To hold a record back is to leave it as it
// was accepted, or to leave it out if it's new.
import ./export { Export }
import ./roster { Key, Roster }

// A row is sound if it isn't broken, and the export has a sound row for all that it links to.
pub fn is_sound(export: Export, key: Key) -> Bool {
  listing = export.listings.get(key) else return false
  not listing.is_broken() and listing.first.record.links.all(link => is_sound(export, link))
}

// A record is in doubt if its row isn't sound. One without a row is in doubt if an unreadable line
// may be its row, or if it depends on a record that's in doubt.
pub fn is_in_doubt(accepted: Roster, export: Export, key: Key) -> Bool {
  if export.listings.has(key) { return not is_sound(export, key) }
  record = accepted.records.get(key) else return false
  export.unreadable.has(key.table) or record.links.any(link => is_in_doubt(accepted, export, link))
}

pub fn next_roster(accepted: Roster, export: Export) -> Roster {
  var next = Roster.empty()
  for key, _ in export.listings {
    if is_sound(export, key) { take_row(edit next, export, key) }
  }

  for key, _ in accepted.records {
    if not next.records.has(key) and is_in_doubt(accepted, export, key) {
      keep(edit next, accepted, key)
    }
  }

  // A row that still names a record is a sign that the record was left out by mistake.
  for key, listing in export.listings {
    if is_sound(export, key) { continue }
    for row in listing.rows() {
      for link in row.record.links { keep(edit next, accepted, link) }
    }
  }

  next
}

// Adds a sound row, after the rows that it links to.
fn take_row(edit next: Roster, export: Export, key: Key) {
  if next.records.has(key) { return }
  record = export.listings[key].first.record
  for link in record.links { take_row(edit next, export, link) }
  next.put(key, record)
}

// Carries over an accepted record that has no sound row, after the records that it links to.
fn keep(edit next: Roster, accepted: Roster, key: Key) {
  if next.records.has(key) { return }
  record = accepted.records.get(key) else return
  for link in record.links { keep(edit next, accepted, link) }
  next.put(key, record)
}
