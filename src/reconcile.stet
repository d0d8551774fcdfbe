// Decides what the accepted set becomes after an export. To hold a record back is to leave it as it
// was accepted, or to leave it out if it's new.
import ./export { Export, Listing }
import ./roster { Key, Roster }

// A row is sound if it isn't broken, and the export has a sound row for all that it links to.
pub spec fn sound(export: Export, key: Key) -> Bool {
  decreases Int(key.table)

  export.listings.get(key) is some(listing)
    and listing.first.blanks.is_empty()
    and listing.rivals.is_empty()
    and every link in listing.first.record.links { sound(export, link) }
}

pub fn is_sound(export: Export, key: Key) -> Bool {
  claim result == sound(export, key)

  listing = export.listings.get(key) else return false
  not listing.is_broken() and listing.first.record.links.all(link => is_sound(export, link))
}

// A record is in doubt if its row isn't sound. One without a row is in doubt if an unreadable line
// may be its row, or if it depends on a record that's in doubt.
pub spec fn in_doubt(accepted: Roster, export: Export, key: Key) -> Bool {
  decreases Int(key.table)

  if export.listings.has(key) { return not sound(export, key) }
  accepted.records.get(key) is some(record)
    and (export.unreadable.has(key.table)
      or any link in record.links { in_doubt(accepted, export, link) })
}

pub fn is_in_doubt(accepted: Roster, export: Export, key: Key) -> Bool {
  claim result == in_doubt(accepted, export, key)
  claim if export.listings.has(key) { result == not sound(export, key) }
  claim if not export.listings.has(key)
      and accepted.records.has(key)
      and export.unreadable.has(key.table) {
    result
  }

  if export.listings.has(key) { return not is_sound(export, key) }
  record = accepted.records.get(key) else return false
  if export.unreadable.has(key.table) { return true }
  for link in record.links {
    if is_in_doubt(accepted, export, link) { return true }
  }

  false
}

spec fn links_to(listing: Listing, key: Key) -> Bool {
  any row in [listing.first] + listing.rivals { row.record.links.has(key) }
}

spec fn is_named_by_row(export: Export, key: Key) -> Bool {
  any _, listing in export.listings { links_to(listing, key) }
}

pub spec fn is_parent(roster: Roster, key: Key) -> Bool {
  any _, record in roster.records { record.links.has(key) }
}

pub fn next_roster(accepted: Roster, export: Export) -> Roster {
  // Every sound row goes through.
  claim every key: Key {
    if sound(export, key) { result.records.get(key) == export.listings[key].first.record }
  }

  // A row that's broken, or depends on one that's broken or absent, changes nothing.
  claim every key: Key {
    if export.listings.has(key) and not sound(export, key) {
      result.records.get(key) == accepted.records.get(key)
    }
  }

  // Nothing is withdrawn that has a row, or whose table has a line that can't be read.
  claim every key: Key {
    if accepted.records.has(key) and not result.records.has(key) {
      not export.listings.has(key) and not export.unreadable.has(key.table)
    }
  }

  // Nor is anything that depends on a record in doubt, or that a row still names.
  claim every key, _ in accepted.records {
    if in_doubt(accepted, export, key) or is_named_by_row(export, key) { result.records.has(key) }
  }

  // A record that's kept without a row stays as it was, and every other withdrawal goes ahead.
  claim every key, record in result.records {
    export.listings.has(key) or accepted.records.get(key) == record
  }

  claim has_reasons(result, accepted, export)

  var next = Roster.empty()
  for key, _ in export.listings {
    invariant is_on_course(next, accepted, export)
    invariant every done: Key {
      if sound(export, done) and not _rest.has(done) { next.records.has(done) }
    }

    invariant every taken, _ in next.records { sound(export, taken) }

    if is_sound(export, key) { take_row(edit next, export, key) }
  }

  for key, _ in accepted.records {
    invariant is_on_course(next, accepted, export)
    invariant every done: Key {
      if sound(export, done) { next.records.has(done) }
    }

    invariant every done: Key {
      if accepted.records.has(done)
          and not _rest.has(done)
          and (export.listings.has(done) or export.unreadable.has(done.table)) {
        next.records.has(done)
      }
    }

    invariant every done, _ in accepted.records {
      if not _rest.has(done) and in_doubt(accepted, export, done) { next.records.has(done) }
    }

    invariant has_reasons(next, accepted, export)

    if not next.records.has(key) and is_in_doubt(accepted, export, key) {
      keep(edit next, accepted, key)
    }
  }

  // A row that still names a record is a sign that the record was left out by mistake.
  spec held = next
  for key, listing in export.listings {
    invariant has_only_kept(held, next, accepted)
    invariant has_reasons(next, accepted, export)
    invariant every done, own in export.listings {
      _rest.has(done) or sound(export, done) or every named, _ in accepted.records {
        if links_to(own, named) { next.records.has(named) }
      }
    }

    if not is_sound(export, key) { keep_named(edit next, accepted, listing) }
  }

  next
}

// Each record has a row, is in doubt, or is needed by a row or by another record.
spec fn has_reasons(next: Roster, accepted: Roster, export: Export) -> Bool {
  every key, _ in next.records {
    export.listings.has(key)
      or in_doubt(accepted, export, key)
      or is_named_by_row(export, key)
      or is_parent(next, key)
  }
}

fn keep_named(edit next: Roster, accepted: Roster, listing: Listing) {
  claim has_only_kept(old next, next, accepted)
  claim every key, _ in accepted.records {
    if links_to(listing, key) { next.records.has(key) }
  }

  claim every key, _ in next.records {
    (old next).records.has(key) or links_to(listing, key) or is_parent(next, key)
  }

  for row in listing.rows() {
    for link in row.record.links { keep(edit next, accepted, link) }
  }
}

// Adds a sound row, after the rows that it links to.
fn take_row(edit next: Roster, export: Export, key: Key) {
  proved require sound(export, key)
  claim next.records.has(key) and has_only_taken(old next, next, export)

  if next.records.has(key) { return }
  record = export.listings[key].first.record
  for link in record.links { take_row(edit next, export, link) }

  next.put(key, record)
}

// Carries over an accepted record that has no sound row, after the records that it links to.
fn keep(edit next: Roster, accepted: Roster, key: Key) {
  claim if accepted.records.has(key) { next.records.has(key) }
  claim has_only_kept(old next, next, accepted)
  claim every other, _ in next.records {
    (old next).records.has(other) or other == key or is_parent(next, other)
  }

  if next.records.has(key) { return }
  record = accepted.records.get(key) else return
  for link in record.links {
    invariant has_only_kept(old next, next, accepted)
    invariant every other, _ in next.records {
      (old next).records.has(other) or record.links.has(other) or is_parent(next, other)
    }

    keep(edit next, accepted, link)
  }

  spec parents = next
  next.put(key, record)
  prove next.records.get(key) == record
  prove every other, own in parents.records { next.records.get(other) == own }
  prove every link in record.links { is_parent(next, link) }
}

spec fn has_only_taken(was: Roster, now: Roster, export: Export) -> Bool {
  every key: Key {
    now.records.get(key) == was.records.get(key)
      or (sound(export, key) and now.records.get(key) == export.listings[key].first.record)
  }
}

spec fn has_only_kept(was: Roster, now: Roster, accepted: Roster) -> Bool {
  every key: Key {
    now.records.get(key) == was.records.get(key)
      or (not was.records.has(key) and now.records.get(key) == accepted.records.get(key))
  }
}

// Each record so far is its sound row if it has one, and otherwise as it was accepted.
spec fn is_on_course(next: Roster, accepted: Roster, export: Export) -> Bool {
  every key: Key {
    if next.records.get(key) is some(record) {
      if sound(export, key) {
        record == export.listings[key].first.record
      } else {
        accepted.records.get(key) == record
      }
    }
  }
}
