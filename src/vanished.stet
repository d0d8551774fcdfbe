// Recognizes a school that has dropped out of a table, as one does when an export ends early.
import ./export { Export, Listing }
import ./problems
import ./reconcile { sound }
import ./roster { Key, Record, Roster, Table, home_school }

// `missing` counts the school's accepted records that the table doesn't list under any school, and
// that aren't excused.
pub data Vanished { school: Text, table: Table, missing: Int }

// A search of `export` for the schools of `roster` that have vanished. The schools in `allowed` may
// do so, and the records in `excused` don't count as missing, although they have no row.
pub data Search { roster: read Roster, export: read Export, allowed: [Text], excused: Set<Key> }

spec fn is_row_of(
  school: Text,
  accepted: Roster,
  export: Export,
  key: Key,
  listing: Listing,
) -> Bool {
  school_of_row(accepted, export, key, listing.first.record) == school
    or any rival in listing.rivals { school_of_row(accepted, export, key, rival.record) == school }
}

pub spec fn has_row_left(school: Text, table: Table, accepted: Roster, export: Export) -> Bool {
  any key, listing in export.listings {
    key.table == table and is_row_of(school, accepted, export, key, listing)
  }
}

pub spec fn Search.lacks(self, key: Key) -> Bool {
  not @export.listings.has(key) and not @excused.has(key)
}

spec fn Search.has_lost_record(self, school: Text, table: Table) -> Bool {
  any key, _ in @roster.records {
    key.table == table and @lacks(key) and home_school(@roster, key) == school
  }
}

spec fn Search.is_gone(self, school: Text, table: Table) -> Bool {
  @has_lost_record(school, table)
    and not has_row_left(school, table, @roster, @export)
    and not @allowed.has(school)
}

spec fn Search.names_all(self, found: [Vanished], table: Table) -> Bool {
  every school: Text {
    if @is_gone(school, table) {
      any gone in found { gone.school == school and gone.table == table }
    }
  }
}

// Finds each school that has lost records from a table and has no row left in it.
pub fn Search.find(self) -> List<Vanished> {
  // No school is blamed wrongly.
  claim every gone in result { @is_gone(gone.school, gone.table) }

  // None is missed, unless the table has unreadable lines, which hold back its withdrawals anyway.
  claim every table: Table { @export.unreadable.has(table) or @names_all(result, table) }

  // So if none is found, every record that could be withdrawn has a row left from its school.
  claim if result.is_empty() {
    every key, _ in @roster.records {
      school = home_school(@roster, key)
      @export.listings.has(key)
        or @excused.has(key)
        or @export.unreadable.has(key.table)
        or @allowed.has(school)
        or has_row_left(school, key.table, @roster, @export)
    }
  }

  Table.all.flat_map(table => @find_in(table))
}

fn Search.find_in(self, table: Table) -> List<Vanished> {
  claim every gone in result { @is_gone(gone.school, gone.table) }
  claim @export.unreadable.has(table) or @names_all(result, table)

  missing = @gone_schools(table)

  // If the unreadable lines could be all the missing rows, those are held back instead.
  unreadable_count = @export.unreadable.get(table)?.size else 0
  if missing.values().sum() <= unreadable_count { return [] }

  in_order(table, missing)
}

fn in_order(table: Table, missing: Map<Text, Int>) -> List<Vanished> {
  claim every gone in result { gone.table == table and missing.has(gone.school) }
  claim every school, _ in missing {
    any gone in result { gone.school == school }
  }

  missing
    .map((school, count) => Vanished { school, table, missing: count })
    .sorted_by(gone => gone.school[..])
}

// Counts the missing records of each school that's gone from the table.
pub fn Search.gone_schools(self, table: Table) -> Map<Text, Int> {
  claim every school: Text { result.has(school) == @is_gone(school, table) }
  claim every _, count in result { count > 0 }

  var missing = @count_missing(table)
  missing.retain((school, _) => not @allowed.has(school))
  if not missing.is_empty() { clear_listed(edit missing, table, @roster, @export) }
  missing
}

fn Search.count_missing(self, table: Table) -> Map<Text, Int> {
  claim every school: Text { result.has(school) == @has_lost_record(school, table) }
  claim every _, count in result { count > 0 }

  var missing = Map<Text, Int>()
  for key, _ in @roster.records {
    if @is_missing_from(table, key) { missing.increment(@roster.school_of(key)) }
  }

  missing
}

pub fn Search.is_missing_from(self, table: Table, key: Key) -> Bool {
  key.table == table and not @export.listings.has(key) and not @excused.has(key)
}

// Removes the schools that have a row left in the table.
fn clear_listed(edit missing: Map<Text, Int>, table: Table, accepted: Roster, export: Export) {
  claim every school: Text {
    missing.get(school)
      == if has_row_left(school, table, accepted, export) {
        none
      } else {
        (old missing).get(school)
      }
  }

  for key, listing in export.listings {
    invariant every school, count in missing { (old missing).get(school) == count }
    invariant every school, _ in old missing {
      missing.has(school) or has_row_left(school, table, accepted, export)
    }

    invariant every school, _ in missing {
      every done, own in export.listings {
        _rest.has(done) or done.table != table or not is_row_of(school, accepted, export, done, own)
      }
    }

    if key.table == table { clear_schools(edit missing, accepted, export, key, listing) }
  }
}

// Removes the schools that the listing's rows belong to.
fn clear_schools(
  edit missing: Map<Text, Int>,
  accepted: Roster,
  export: Export,
  key: Key,
  listing: Listing,
) {
  claim every school: Text {
    missing.get(school)
      == if is_row_of(school, accepted, export, key, listing) {
        none
      } else {
        (old missing).get(school)
      }
  }

  if school_of_row(accepted, export, key, listing.first.record) is some(school) {
    missing.swap_remove(school)
  }

  for rival in listing.rivals {
    if school_of_row(accepted, export, key, rival.record) is some(school) {
      missing.swap_remove(school)
    }
  }
}

// The school that a row shows to be still in its table. A guess would do for a problem's office,
// but here it could hide that a school has vanished.
fn school_of_row(accepted: Roster, export: Export, key: Key, record: Record) -> Text? {
  claim if key.table != :enrollments {
    result == problems.office_for(accepted, export, key, record)
  } else if record.links.first() is some(class)
      and school_of_class(accepted, export, class) is some(school) {
    result == school
  } else {
    // Without a class to go by, an enrollment counts for no school but the one that it had.
    result is none or (accepted.records.has(key) and result == home_school(accepted, key))
  }

  if key.table != :enrollments { return problems.office_for(accepted, export, key, record) }
  if school_of_class(accepted, export, record.enrolled_class()) is some(school) { return school }
  if accepted.records.has(key) { accepted.school_of(key) } else { none }
}

fn school_of_class(accepted: Roster, export: Export, class: Key) -> Text? {
  // A sound row says whose a class is, and no other row takes it from the school that it had.
  claim if sound(export, class) {
    result == problems.office_for(accepted, export, class, export.listings[class].first.record)
  } else if accepted.records.has(class) {
    result == home_school(accepted, class)
  }

  // A new class has a school only if its rows agree.
  claim if not accepted.records.has(class) {
    if export.listings.get(class) is some(own) and own.rivals.is_empty() {
      result == problems.office_for(accepted, export, class, own.first.record)
    } else {
      result is none
    }
  }

  if accepted.records.has(class) and not reconcile.is_sound(export, class) {
    return accepted.school_of(class)
  }

  listing = try export.listings.get(class)
  if not listing.rivals.is_empty() { return none }
  problems.office_for(accepted, export, class, listing.first.record)
}
