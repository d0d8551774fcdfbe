// Sets aside the changes that wait for a school's confirmation, so that the others can go ahead.
// Throughout, `next` is what the accepted set would become if nothing waited, and `schools` are the
// ones that wait.
import ./changes { Change }
import ./reconcile { is_parent }
import ./roster { Key, Record, Roster, home_school }

spec fn belongs_to(schools: Set<Text>, roster: Roster, key: Key) -> Bool {
  roster.records.has(key) and schools.has(home_school(roster, key))
}

// A record's change is blocked if the record is or would be a waiting school's, or if its new row
// links to a record whose change is blocked.
spec fn blocked(accepted: Roster, next: Roster, schools: Set<Text>, key: Key) -> Bool {
  decreases Int(key.table)

  accepted.records.get(key) != next.records.get(key)
    and (belongs_to(schools, accepted, key)
      or belongs_to(schools, next, key)
      or (next.records.get(key) is some(record)
        and any link in record.links { blocked(accepted, next, schools, link) }))
}

fn is_blocked(accepted: Roster, next: Roster, schools: Set<Text>, key: Key) -> Bool {
  claim result == blocked(accepted, next, schools, key)

  if accepted.records.get(key) == next.records.get(key) { return false }
  if accepted.records.has(key) and schools.has(accepted.school_of(key)) { return true }
  record = next.records.get(key) else return false
  if schools.has(next.school_of(key)) { return true }
  for link in record.links {
    if is_blocked(accepted, next, schools, link) { return true }
  }

  false
}

// The school has gained no record, lost none and had none altered.
pub spec fn is_untouched(school: Text, before: Roster, after: Roster) -> Bool {
  every key: Key {
    was_own = before.records.has(key) and home_school(before, key) == school
    is_own = after.records.has(key) and home_school(after, key) == school
    was_own == is_own and if was_own { after.records.get(key) == before.records.get(key) }
  }
}

// Returns what the accepted set becomes while `schools` wait.
pub fn go_ahead(accepted: Roster, next: Roster, schools: Set<Text>) -> Roster {
  // A blocked change waits, and so does the withdrawal of a record that's still linked to. Every
  // other change goes ahead.
  claim every key: Key {
    waits = blocked(accepted, next, schools, key)
      or (not next.records.has(key) and is_parent(result, key))
    result.records.get(key) == if waits { accepted.records.get(key) } else { next.records.get(key) }
  }

  // A waiting school's records stay exactly as they were.
  claim every school in schools { is_untouched(school, accepted, result) }

  // Waiting never costs a record that would have stayed.
  claim every key, _ in accepted.records {
    if next.records.has(key) { result.records.has(key) }
  }

  var ahead = Roster.empty()
  for key, _ in next.records {
    invariant is_on_course(ahead, accepted, next, schools)
    invariant every done, _ in next.records {
      _rest.has(done) or ahead.records.get(done) == version(accepted, next, schools, done)
    }

    invariant every other, _ in ahead.records { next.records.has(other) or is_parent(ahead, other) }

    place(edit ahead, accepted, next, schools, key)
  }

  for key, _ in accepted.records {
    invariant is_on_course(ahead, accepted, next, schools)
    invariant every done, _ in next.records {
      ahead.records.get(done) == version(accepted, next, schools, done)
    }

    invariant every done, _ in accepted.records {
      if not _rest.has(done) and blocked(accepted, next, schools, done) { ahead.records.has(done) }
    }

    invariant every other, _ in ahead.records {
      next.records.has(other) or blocked(accepted, next, schools, other) or is_parent(ahead, other)
    }

    if not ahead.records.has(key) and is_blocked(accepted, next, schools, key) {
      place(edit ahead, accepted, next, schools, key)
    }
  }

  prove is_complete(ahead, accepted, next, schools)
  prove every key: Key { stays_put(schools, accepted, ahead, key) } by {
    keeps_school(ahead, accepted, next, schools, key)
  }

  ahead
}

// What a record is while the schools wait, if it's there at all.
spec fn version(accepted: Roster, next: Roster, schools: Set<Text>, key: Key) -> Record? {
  is_current = next.records.has(key) and not blocked(accepted, next, schools, key)
  if is_current { next.records.get(key) } else { accepted.records.get(key) }
}

spec fn is_on_course(ahead: Roster, accepted: Roster, next: Roster, schools: Set<Text>) -> Bool {
  every key, record in ahead.records { version(accepted, next, schools, key) == record }
}

// Only a withdrawal that isn't blocked can have taken a record away.
spec fn is_complete(ahead: Roster, accepted: Roster, next: Roster, schools: Set<Text>) -> Bool {
  every key: Key {
    if ahead.records.has(key) or next.records.has(key) or blocked(accepted, next, schools, key) {
      ahead.records.get(key) == version(accepted, next, schools, key)
    }
  }
}

spec fn stays_put(schools: Set<Text>, accepted: Roster, ahead: Roster, key: Key) -> Bool {
  if belongs_to(schools, accepted, key) or belongs_to(schools, ahead, key) {
    ahead.records.get(key) == accepted.records.get(key)
      and home_school(ahead, key) == home_school(accepted, key)
  }
}

// A record's school is that of its first link, so this goes by induction on that link.
proof fn keeps_school(ahead: Roster, accepted: Roster, next: Roster, schools: Set<Text>, key: Key) {
  require is_complete(ahead, accepted, next, schools)
  claim stays_put(schools, accepted, ahead, key)
  decreases key.table.depth

  if accepted.records.get(key) is some(record) and record.links.first() is some(parent) {
    keeps_school(ahead, accepted, next, schools, parent)
  }

  if ahead.records.get(key) is some(record) and record.links.first() is some(parent) {
    keeps_school(ahead, accepted, next, schools, parent)
    names_own_school(accepted, next, parent)
  }
}

// Only an enrollment can move to another school without a change of its own.
proof fn names_own_school(before: Roster, after: Roster, key: Key) {
  require key.table != :enrollments
  claim if before.records.get(key) == after.records.get(key) {
    home_school(before, key) == home_school(after, key)
  }
}

// Adds a record, unless its addition is blocked, after the records that it links to.
fn place(edit ahead: Roster, accepted: Roster, next: Roster, schools: Set<Text>, key: Key) {
  proved require is_on_course(ahead, accepted, next, schools)
  claim is_on_course(ahead, accepted, next, schools)
  claim ahead.records.get(key) == version(accepted, next, schools, key)
  claim every other, own in (old ahead).records { ahead.records.get(other) == own }
  claim every other, _ in ahead.records {
    (old ahead).records.has(other) or other == key or is_parent(ahead, other)
  }

  if ahead.records.has(key) { return }
  is_current = next.records.has(key) and not is_blocked(accepted, next, schools, key)
  source = if is_current { next } else { accepted }
  record = source.records.get(key) else return
  prove every link in record.links { version(accepted, next, schools, link) is not none }
  for at, link in record.links {
    invariant is_on_course(ahead, accepted, next, schools)
    invariant every done in record.links[..at] { ahead.records.has(done) }
    invariant every other, own in (old ahead).records { ahead.records.get(other) == own }
    invariant every other, _ in ahead.records {
      (old ahead).records.has(other) or record.links.has(other) or is_parent(ahead, other)
    }

    place(edit ahead, accepted, next, schools, link)
  }

  spec parents = ahead
  ahead.put(key, record)
  prove ahead.records.get(key) == record
  prove every other, own in parents.records { ahead.records.get(other) == own }
  prove every link in record.links { is_parent(ahead, link) }
}

// A change waits for its own schools' confirmation, or else for another record's change.
pub type Cause = schools(List<Text>) | record(Key)

// `offices` has the record's school, or both of them if it moves.
pub data Wait { change: Change, offices: List<Text>, cause: Cause }

// Explains the changes in `whole` that `ahead` doesn't have. `whole` leads from `accepted` to
// `next`, and `ahead` is what `go_ahead` made of those.
pub fn explain(
  accepted: Roster,
  next: Roster,
  schools: Set<Text>,
  ahead: Roster,
  whole: [Change],
) -> List<Wait> {
  left = whole.filter(change => ahead.records.get(change.key) != next.records.get(change.key))

  // Nothing in `next` links to a withdrawn record, so whatever still does is waiting too.
  var child_of = Map<Key, Key>()
  for change in left {
    remaining = ahead.records.get(change.key) else continue
    for link in remaining.links { child_of[link] = change.key }
  }

  left.map(change => {
    offices = offices_of(accepted, next, change.key)
    own = offices.filter(school => schools.has(school))
    cause: Cause = if not own.is_empty() {
      :schools(own)
    } else if change.action == :withdraw {
      :record(child_of[change.key])
    } else {
      parent = change.record.links.first_where(link => is_blocked(accepted, next, schools, link))
      :record(parent else panic("nothing else makes an addition or a change wait"))
    }

    Wait { change, offices, cause }
  })
}

fn offices_of(accepted: Roster, next: Roster, key: Key) -> List<Text> {
  var offices = List<Text>()
  if accepted.records.has(key) { offices.push(accepted.school_of(key)) }
  if next.records.has(key) { offices.push_unique(next.school_of(key)) }
  offices
}
