// Recognizes a school that has dropped out of a table, as one does when an export ends early.
import ./export { Export }
import ./problems
import ./roster { Roster, Table }

// `missing` counts the school's accepted records that the table doesn't list under any school.
pub data Vanished { school: Text, table: Table, missing: Int }

// Finds each school that has lost records from a table and has no row left in it, apart from the
// schools in `allowed`.
pub fn find(accepted: Roster, export: Export, allowed: [Text]) -> List<Vanished> {
  Table.all.flat_map(table => find_in(table, accepted, export, allowed))
}

fn find_in(table: Table, accepted: Roster, export: Export, allowed: [Text]) -> List<Vanished> {
  var missing = Map<Text, Int>()
  for key, _ in accepted.records {
    if key.table == table and not export.listings.has(key) {
      missing.increment(accepted.school_of(key))
    }
  }

  for school in allowed { missing.swap_remove(school) }
  for key, listing in export.listings {
    if key.table != table { continue }
    if problems.office_for(accepted, export, key, listing.first.record) is some(school) {
      missing.swap_remove(school)
    }

    for rival in listing.rivals {
      if problems.office_for(accepted, export, key, rival.record) is some(school) {
        missing.swap_remove(school)
      }
    }
  }

  // If the unreadable lines could be all the missing rows, those are held back instead.
  unreadable_count = export.unreadable.get(table)?.size else 0
  if missing.values().sum() <= unreadable_count { return [] }

  missing
    .map((school, count) => Vanished { school, table, missing: count })
    .sorted_by(gone => gone.school[..])
}
