// A held enrollment moves with its class, so a night's own changes can strand a missing record in a
// school that has no rows. Afterwards that looks just as if the school's rows had dropped out. So
// such records are remembered, and the next search for vanished schools excuses them.
import ./export { Export }
import ./reconcile
import ./roster { Key, Roster, Table, home_school }
import ./vanished { Search, has_row_left }

// A stranded record is excused only while it's held, so that its school never loses it unasked.
pub fn still_held(
  stranded: Set<Key>,
  accepted: Roster,
  export: Export,
  left_out: Set<Key>,
) -> Set<Key> {
  claim every key: Key {
    result.has(key) == (stranded.has(key) and reconcile.in_doubt(accepted, export, left_out, key))
  }

  stranded.filter(key => reconcile.is_in_doubt(accepted, export, left_out, key))
}

// Returns the records that are stranded once the roster that was searched has become `saved`.
pub fn after_night(search: Search, saved: Roster) -> Set<Key> {
  // With these excused, a repeat of the search finds nothing unexplained that it didn't before.
  claim every key: Key {
    if is_unexplained(Search { ..search, roster: saved, excused: result }, key) {
      is_unexplained(search, key)
    }
  }

  // No record is excused that has a row, or that was unexplained already.
  claim every key in result {
    not search.export.listings.has(key) and not is_unexplained(search, key)
  }

  found = unexplained(Search { ..search, roster: saved, excused: Set() })
  if found.is_empty() { found } else { found.difference(unexplained(search)) }
}

spec fn is_unexplained(search: Search, key: Key) -> Bool {
  school = home_school(search.roster, key)
  search.roster.records.has(key)
    and search.lacks(key)
    and not search.allowed.has(school)
    and not has_row_left(school, key.table, search.roster, search.export)
}

// Returns the missing records that make their schools seem to have vanished.
fn unexplained(search: Search) -> Set<Key> {
  claim every key: Key { result.has(key) == is_unexplained(search, key) }

  var found = Set<Key>()
  for at, table in Table.all {
    invariant every key: Key {
      found.has(key) == (Int(key.table) < at and is_unexplained(search, key))
    }

    gone = search.gone_schools(table)
    if gone.is_empty() { continue }
    records = search.roster.records
    for key, _ in records {
      invariant every other: Key {
        is_done = Int(other.table) < at or (other.table == table and not _rest.has(other))
        found.has(other) == (is_done and is_unexplained(search, other))
      }

      if search.is_missing_from(table, key) and gone.has(search.roster.school_of(key)) {
        found.add(key)
      }
    }
  }

  found
}
