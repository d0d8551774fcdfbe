// Decides what the accepted set becomes after an export. A record that's held back stays as it was
// accepted, or isn't added if it's new. Throughout, `left_out` has the records that aren't wanted
// because of a skipped grade, although their rows are sound.
import ./export { Export, Listing }
import ./roster { Key, Roster }

// A row is sound if it isn't broken, and the export has a sound row for all that it links to.
pub spec fn sound(export: Export, key: Key) -> Bool {
  decreases Int(key.table)

  export.listings.get(key) is some(listing)
    and listing.first.blanks.is_empty()
    and listing.rivals.is_empty()
    and every link in listing.first.record.links { sound(export, link) }
}

pub fn is_sound(export: Export, key: Key) -> Bool {
  claim result == sound(export, key)

  listing = export.listings.get(key) else return false
  not listing.is_broken() and listing.first.record.links.all(link => is_sound(export, link))
}

// A record is wanted if it has a row and isn't left out. Any other is due to be withdrawn.
pub spec fn wanted(export: Export, left_out: Set<Key>, key: Key) -> Bool {
  export.listings.has(key) and not left_out.has(key)
}

pub fn is_wanted(export: Export, left_out: Set<Key>, key: Key) -> Bool {
  claim result == wanted(export, left_out, key)

  export.listings.has(key) and not left_out.has(key)
}

spec fn goes_through(export: Export, left_out: Set<Key>, key: Key) -> Bool {
  sound(export, key) and not left_out.has(key)
}

// Only sound rows are left out, and no row that goes through links to one.
pub spec fn can_leave_out(export: Export, left_out: Set<Key>) -> Bool {
  (every key in left_out { sound(export, key) }) and every key, listing in export.listings {
    if goes_through(export, left_out, key) {
      every link in listing.first.record.links { not left_out.has(link) }
    }
  }
}

// A record is in doubt if its row isn't sound. One that isn't wanted is in doubt if an unreadable
// line may be a row of its, or if it depends on a record that's in doubt.
pub spec fn in_doubt(accepted: Roster, export: Export, left_out: Set<Key>, key: Key) -> Bool {
  decreases Int(key.table)

  if wanted(export, left_out, key) { return not sound(export, key) }
  accepted.records.get(key) is some(record)
    and (export.unreadable.has(key.table)
      or any link in record.links { in_doubt(accepted, export, left_out, link) })
}

pub fn is_in_doubt(accepted: Roster, export: Export, left_out: Set<Key>, key: Key) -> Bool {
  claim result == in_doubt(accepted, export, left_out, key)
  claim if wanted(export, left_out, key) { result == not sound(export, key) }
  claim if not wanted(export, left_out, key)
      and accepted.records.has(key)
      and export.unreadable.has(key.table) {
    result
  }

  if is_wanted(export, left_out, key) { return not is_sound(export, key) }
  record = accepted.records.get(key) else return false
  if export.unreadable.has(key.table) { return true }
  for link in record.links {
    if is_in_doubt(accepted, export, left_out, link) { return true }
  }

  false
}

spec fn links_to(listing: Listing, key: Key) -> Bool {
  any row in [listing.first] + listing.rivals { row.record.links.has(key) }
}

// Rows are expected to name a record that's left out, so they're no reason to keep it.
spec fn is_named_by_row(export: Export, left_out: Set<Key>, key: Key) -> Bool {
  not left_out.has(key) and any _, listing in export.listings { links_to(listing, key) }
}

pub spec fn is_parent(roster: Roster, key: Key) -> Bool {
  any _, record in roster.records { record.links.has(key) }
}

pub fn next_roster(accepted: Roster, export: Export, left_out: Set<Key>) -> Roster {
  proved require can_leave_out(export, left_out)

  // Every sound row goes through, unless it's left out.
  claim every key: Key {
    if goes_through(export, left_out, key) {
      result.records.get(key) == export.listings[key].first.record
    }
  }

  // A row that's broken, or depends on one that's broken or absent, changes nothing.
  claim every key: Key {
    if export.listings.has(key) and not sound(export, key) {
      result.records.get(key) == accepted.records.get(key)
    }
  }

  // Nothing is withdrawn that's wanted, or whose table has a line that can't be read.
  claim every key: Key {
    if accepted.records.has(key) and not result.records.has(key) {
      not wanted(export, left_out, key) and not export.unreadable.has(key.table)
    }
  }

  // Nor is anything that depends on a record in doubt, or that a row still names.
  claim every key, _ in accepted.records {
    if in_doubt(accepted, export, left_out, key) or is_named_by_row(export, left_out, key) {
      result.records.has(key)
    }
  }

  // A record that isn't wanted is never added or changed, and is kept only for those reasons.
  claim every key, record in result.records {
    wanted(export, left_out, key) or accepted.records.get(key) == record
  }

  claim has_reasons(result, accepted, export, left_out)

  var next = Roster.empty()
  for key, _ in export.listings {
    invariant is_on_course(next, accepted, export, left_out)
    invariant every done: Key {
      if goes_through(export, left_out, done) and not _rest.has(done) { next.records.has(done) }
    }

    invariant every taken, _ in next.records { goes_through(export, left_out, taken) }

    if is_sound(export, key) and not left_out.has(key) {
      take_row(edit next, export, left_out, key)
    }
  }

  for key, _ in accepted.records {
    invariant is_on_course(next, accepted, export, left_out)
    invariant every done: Key {
      if goes_through(export, left_out, done) { next.records.has(done) }
    }

    invariant every done: Key {
      if accepted.records.has(done)
          and not _rest.has(done)
          and (wanted(export, left_out, done) or export.unreadable.has(done.table)) {
        next.records.has(done)
      }
    }

    invariant every done, _ in accepted.records {
      if not _rest.has(done) and in_doubt(accepted, export, left_out, done) {
        next.records.has(done)
      }
    }

    invariant has_reasons(next, accepted, export, left_out)

    if not next.records.has(key) and is_in_doubt(accepted, export, left_out, key) {
      keep(edit next, accepted, key)
    }
  }

  // A row that still names a record suggests that the record's own row was lost by mistake.
  spec earlier = next
  for key, listing in export.listings {
    invariant has_only_kept(earlier, next, accepted)
    invariant has_reasons(next, accepted, export, left_out)
    invariant every done, own in export.listings {
      _rest.has(done) or sound(export, done) or every named, _ in accepted.records {
        if links_to(own, named) and not left_out.has(named) { next.records.has(named) }
      }
    }

    if not is_sound(export, key) { keep_named(edit next, accepted, left_out, listing) }
  }

  next
}

// Each record is wanted, is in doubt, or is needed by a row or by another record.
spec fn has_reasons(next: Roster, accepted: Roster, export: Export, left_out: Set<Key>) -> Bool {
  every key, _ in next.records {
    wanted(export, left_out, key)
      or in_doubt(accepted, export, left_out, key)
      or is_named_by_row(export, left_out, key)
      or is_parent(next, key)
  }
}

fn keep_named(edit next: Roster, accepted: Roster, left_out: Set<Key>, listing: Listing) {
  claim has_only_kept(old next, next, accepted)
  claim every key, _ in accepted.records {
    if links_to(listing, key) and not left_out.has(key) { next.records.has(key) }
  }

  claim every key, _ in next.records {
    (old next).records.has(key)
      or (links_to(listing, key) and not left_out.has(key))
      or is_parent(next, key)
  }

  rows = listing.rows()
  for at, row in rows {
    invariant has_only_kept(old next, next, accepted)
    invariant every done in rows[..at] {
      every link in done.record.links {
        if accepted.records.has(link) and not left_out.has(link) { next.records.has(link) }
      }
    }

    for link in row.record.links {
      if not left_out.has(link) { keep(edit next, accepted, link) }
    }
  }
}

// Adds a sound row, after the rows that it links to.
fn take_row(edit next: Roster, export: Export, left_out: Set<Key>, key: Key) {
  proved require can_leave_out(export, left_out) and goes_through(export, left_out, key)
  claim next.records.has(key) and has_only_taken(old next, next, export, left_out)

  if next.records.has(key) { return }
  record = export.listings[key].first.record
  for link in record.links { take_row(edit next, export, left_out, link) }

  next.put(key, record)
}

// Carries over an accepted record whose row doesn't go through, after the records that it links to.
fn keep(edit next: Roster, accepted: Roster, key: Key) {
  claim if accepted.records.has(key) { next.records.has(key) }
  claim has_only_kept(old next, next, accepted)
  claim every other, _ in next.records {
    (old next).records.has(other) or other == key or is_parent(next, other)
  }

  if next.records.has(key) { return }
  record = accepted.records.get(key) else return
  for link in record.links {
    invariant has_only_kept(old next, next, accepted)
    invariant every other, _ in next.records {
      (old next).records.has(other) or record.links.has(other) or is_parent(next, other)
    }

    keep(edit next, accepted, link)
  }

  spec parents = next
  next.put(key, record)
  prove next.records.get(key) == record
  prove every other, own in parents.records { next.records.get(other) == own }
  prove every link in record.links { is_parent(next, link) }
}

spec fn has_only_taken(was: Roster, now: Roster, export: Export, left_out: Set<Key>) -> Bool {
  every key: Key {
    now.records.get(key) == was.records.get(key)
      or (goes_through(export, left_out, key)
        and now.records.get(key) == export.listings[key].first.record)
  }
}

spec fn has_only_kept(was: Roster, now: Roster, accepted: Roster) -> Bool {
  every key: Key {
    now.records.get(key) == was.records.get(key)
      or (not was.records.has(key) and now.records.get(key) == accepted.records.get(key))
  }
}

// Each record so far is its row if that goes through, and otherwise as it was accepted.
spec fn is_on_course(next: Roster, accepted: Roster, export: Export, left_out: Set<Key>) -> Bool {
  every key: Key {
    if next.records.get(key) is some(record) {
      if goes_through(export, left_out, key) {
        record == export.listings[key].first.record
      } else {
        accepted.records.get(key) == record
      }
    }
  }
}
