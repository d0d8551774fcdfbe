// Recognizes a school that has dropped out of a table, as one does when an export ends early.
// Throughout, `excused` has the records that don't count as missing, although they have no row.
import ./export { Export, Listing }
import ./problems
import ./reconcile { sound }
import ./roster { Key, Record, Roster, Table, home_school }

// `missing` counts the school's accepted records that the table doesn't list under any school, and
// that aren't excused.
pub data Vanished { school: Text, table: Table, missing: Int }

// The school that a row shows to be still in its table. A guess would do for a problem's office,
// but here it could hide that a school has vanished.
fn school_of_row(accepted: Roster, export: Export, key: Key, record: Record) -> Text? {
  claim if key.table != :enrollments {
    result == problems.office_for(accepted, export, key, record)
  } else if school_of_class(accepted, export, record.links[0]) is some(school) {
    result == school
  } else {
    // Without a class to go by, an enrollment counts for no school but the one that it had.
    result is none or (accepted.records.has(key) and result == home_school(accepted, key))
  }

  if key.table != :enrollments { return problems.office_for(accepted, export, key, record) }
  if school_of_class(accepted, export, record.links[0]) is some(school) { return school }
  if accepted.records.has(key) { accepted.school_of(key) } else { none }
}

fn school_of_class(accepted: Roster, export: Export, class: Key) -> Text? {
  // A sound row says whose a class is, and no other row takes it from the school that it had.
  claim if sound(export, class) {
    result == problems.office_for(accepted, export, class, export.listings[class].first.record)
  } else if accepted.records.has(class) {
    result == home_school(accepted, class)
  }

  // A new class has a school only if its rows agree.
  claim if not accepted.records.has(class) {
    if export.listings.get(class) is some(own) and own.rivals.is_empty() {
      result == problems.office_for(accepted, export, class, own.first.record)
    } else {
      result is none
    }
  }

  if accepted.records.has(class) and not reconcile.is_sound(export, class) {
    return accepted.school_of(class)
  }

  listing = try export.listings.get(class)
  if not listing.rivals.is_empty() { return none }
  problems.office_for(accepted, export, class, listing.first.record)
}

spec fn is_row_of(
  school: Text,
  accepted: Roster,
  export: Export,
  key: Key,
  listing: Listing,
) -> Bool {
  school_of_row(accepted, export, key, listing.first.record) == school
    or any rival in listing.rivals { school_of_row(accepted, export, key, rival.record) == school }
}

pub spec fn has_row_left(school: Text, table: Table, accepted: Roster, export: Export) -> Bool {
  any key, listing in export.listings {
    key.table == table and is_row_of(school, accepted, export, key, listing)
  }
}

spec fn has_lost_record(
  school: Text,
  table: Table,
  accepted: Roster,
  export: Export,
  excused: Set<Key>,
) -> Bool {
  any key, _ in accepted.records {
    key.table == table
      and not export.listings.has(key)
      and not excused.has(key)
      and home_school(accepted, key) == school
  }
}

spec fn is_gone(
  school: Text,
  table: Table,
  accepted: Roster,
  export: Export,
  allowed: [Text],
  excused: Set<Key>,
) -> Bool {
  has_lost_record(school, table, accepted, export, excused)
    and not has_row_left(school, table, accepted, export)
    and not allowed.has(school)
}

// Finds each school that has lost records from a table and has no row left in it, apart from the
// schools in `allowed`.
pub fn find(
  accepted: Roster,
  export: Export,
  allowed: [Text],
  excused: Set<Key> = Set(),
) -> List<Vanished> {
  // No school is blamed wrongly.
  claim every gone in result {
    is_gone(gone.school, gone.table, accepted, export, allowed, excused)
  }

  // None is missed, unless the table has unreadable lines, which hold back its withdrawals anyway.
  claim every table: Table {
    export.unreadable.has(table) or names_all(result, table, accepted, export, allowed, excused)
  }

  // So if none is found, every record that could be withdrawn has a row left from its school.
  claim if result.is_empty() {
    every key, _ in accepted.records {
      school = home_school(accepted, key)
      export.listings.has(key)
        or excused.has(key)
        or export.unreadable.has(key.table)
        or allowed.has(school)
        or has_row_left(school, key.table, accepted, export)
    }
  }

  Table.all.flat_map(table => find_in(table, accepted, export, allowed, excused))
}

// The record is one of the missing ones that make its school seem to be gone.
spec fn is_sign(
  key: Key,
  roster: Roster,
  export: Export,
  allowed: [Text],
  excused: Set<Key>,
) -> Bool {
  roster.records.has(key)
    and not export.listings.has(key)
    and not excused.has(key)
    and not allowed.has(home_school(roster, key))
    and not has_row_left(home_school(roster, key), key.table, roster, export)
}

// A held enrollment moves with its class, so a night's own changes can strand a missing record in a
// school that has no rows. Afterwards that looks just as if the school's rows had dropped out, so
// these records have to be remembered. `saved` is what the night makes of the accepted set.
pub fn stranded(
  accepted: Roster,
  saved: Roster,
  export: Export,
  allowed: [Text],
  excused: Set<Key>,
) -> Set<Key> {
  // With these excused, the same export shows no sign of a vanished school that it didn't before.
  claim every key: Key {
    if is_sign(key, saved, export, allowed, result) {
      is_sign(key, accepted, export, allowed, excused)
    }
  }

  // No record is excused that has a row, or that was such a sign already.
  claim every key in result {
    not export.listings.has(key) and not is_sign(key, accepted, export, allowed, excused)
  }

  found = signs(saved, export, allowed, Set())
  if found.is_empty() { found } else { found.difference(signs(accepted, export, allowed, excused)) }
}

// A stranded record is excused only while it's held, so that its school never loses it unasked.
pub fn still_held(
  keys: Set<Key>,
  accepted: Roster,
  export: Export,
  left_out: Set<Key>,
) -> Set<Key> {
  claim every key: Key {
    result.has(key) == (keys.has(key) and reconcile.in_doubt(accepted, export, left_out, key))
  }

  keys.filter(key => reconcile.is_in_doubt(accepted, export, left_out, key))
}

fn signs(roster: Roster, export: Export, allowed: [Text], excused: Set<Key>) -> Set<Key> {
  claim every key: Key {
    result.has(key) == is_sign(key, roster, export, allowed, excused)
  }

  var found = Set<Key>()
  for at, table in Table.all {
    invariant every key: Key {
      found.has(key) == (Int(key.table) < at and is_sign(key, roster, export, allowed, excused))
    }

    gone = gone_schools(table, roster, export, allowed, excused)
    if gone.is_empty() { continue }
    for key, _ in roster.records {
      invariant every other: Key {
        is_done = Int(other.table) < at or (other.table == table and not _rest.has(other))
        found.has(other) == (is_done and is_sign(other, roster, export, allowed, excused))
      }

      if key.table != table or export.listings.has(key) or excused.has(key) { continue }
      if gone.has(roster.school_of(key)) { found.add(key) }
    }
  }

  found
}

spec fn names_all(
  found: [Vanished],
  table: Table,
  accepted: Roster,
  export: Export,
  allowed: [Text],
  excused: Set<Key>,
) -> Bool {
  every school: Text {
    if is_gone(school, table, accepted, export, allowed, excused) {
      any gone in found { gone.school == school and gone.table == table }
    }
  }
}

fn find_in(
  table: Table,
  accepted: Roster,
  export: Export,
  allowed: [Text],
  excused: Set<Key>,
) -> List<Vanished> {
  claim every gone in result {
    is_gone(gone.school, gone.table, accepted, export, allowed, excused)
  }

  claim export.unreadable.has(table) or names_all(result, table, accepted, export, allowed, excused)

  missing = gone_schools(table, accepted, export, allowed, excused)

  // If the unreadable lines could be all the missing rows, those are held back instead.
  unreadable_count = export.unreadable.get(table)?.size else 0
  if missing.values().sum() <= unreadable_count { return [] }

  in_order(table, missing)
}

fn in_order(table: Table, missing: Map<Text, Int>) -> List<Vanished> {
  claim every gone in result { gone.table == table and missing.has(gone.school) }
  claim every school, _ in missing {
    any gone in result { gone.school == school }
  }

  missing
    .map((school, count) => Vanished { school, table, missing: count })
    .sorted_by(gone => gone.school[..])
}

// Counts the missing records of each school that's gone from the table.
fn gone_schools(
  table: Table,
  accepted: Roster,
  export: Export,
  allowed: [Text],
  excused: Set<Key>,
) -> Map<Text, Int> {
  claim every school: Text {
    result.has(school) == is_gone(school, table, accepted, export, allowed, excused)
  }

  claim every _, count in result { count > 0 }

  var missing = count_missing(table, accepted, export, excused)
  missing.retain((school, _) => not allowed.has(school))
  if not missing.is_empty() { clear_listed(edit missing, table, accepted, export) }
  missing
}

fn count_missing(
  table: Table,
  accepted: Roster,
  export: Export,
  excused: Set<Key>,
) -> Map<Text, Int> {
  claim every school: Text {
    result.has(school) == has_lost_record(school, table, accepted, export, excused)
  }

  claim every _, count in result { count > 0 }

  var missing = Map<Text, Int>()
  for key, _ in accepted.records {
    if key.table == table and not export.listings.has(key) and not excused.has(key) {
      missing.increment(accepted.school_of(key))
    }
  }

  missing
}

// Removes the schools that have a row left in the table.
fn clear_listed(edit missing: Map<Text, Int>, table: Table, accepted: Roster, export: Export) {
  claim every school: Text {
    missing.get(school)
      == if has_row_left(school, table, accepted, export) {
        none
      } else {
        (old missing).get(school)
      }
  }

  for key, listing in export.listings {
    invariant every school, count in missing { (old missing).get(school) == count }
    invariant every school, _ in old missing {
      missing.has(school) or has_row_left(school, table, accepted, export)
    }

    invariant every school, _ in missing {
      every done, own in export.listings {
        _rest.has(done) or done.table != table or not is_row_of(school, accepted, export, done, own)
      }
    }

    if key.table == table { clear_schools(edit missing, accepted, export, key, listing) }
  }
}

// Removes the schools that the listing's rows belong to.
fn clear_schools(
  edit missing: Map<Text, Int>,
  accepted: Roster,
  export: Export,
  key: Key,
  listing: Listing,
) {
  claim every school: Text {
    missing.get(school)
      == if is_row_of(school, accepted, export, key, listing) {
        none
      } else {
        (old missing).get(school)
      }
  }

  if school_of_row(accepted, export, key, listing.first.record) is some(school) {
    missing.swap_remove(school)
  }

  for rival in listing.rivals {
    if school_of_row(accepted, export, key, rival.record) is some(school) {
      missing.swap_remove(school)
    }
  }
}
