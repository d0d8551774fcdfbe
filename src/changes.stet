// Works out the changes from one roster to the next, in an order that's safe to apply.
import ./roster { Key, Record, Roster, Table, home_school }

pub type Action = add | change | withdraw

// A withdrawal holds the record as it last was.
pub data Change { action: Action, key: Key, record: Record }

// What the learning software holds for `key` once it has applied `changes` to `start`.
pub spec fn record_after(start: Roster, changes: [Change], key: Key) -> Record? {
  last = changes.last() else return start.records.get(key)
  if last.key != key { return record_after(start, changes[..changes.size - 1], key) }
  if last.action == :withdraw { none } else { last.record }
}

// After `done`, the change's own record exists unless it's being added, and so does all that it
// links to. If it's a withdrawal, nothing links to it any more.
pub spec fn can_follow(start: Roster, done: [Change], change: Change) -> Bool {
  (record_after(start, done, change.key) is none) == (change.action == :add)
    and (every link in change.record.links { record_after(start, done, link) is not none })
    and if change.action == :withdraw {
      every other: Key {
        if record_after(start, done, other) is some(record) { not record.links.has(change.key) }
      }
    }
}

pub spec fn is_safe_order(start: Roster, changes: [Change]) -> Bool {
  last = changes.last() else return true
  done = changes[..changes.size - 1]
  is_safe_order(start, done) and can_follow(start, done, last)
}

// Parents arrive before their children, and leave after them. All withdrawals come last, since a
// change may be what moves a record off the parent that's leaving.
pub fn between(before: Roster, after: Roster) -> List<Change> {
  // No change refers to a record that doesn't exist at that step.
  claim is_safe_order(before, result)

  // The changes lead to exactly the new roster.
  claim every key: Key { record_after(before, result, key) == after.records.get(key) }

  // Only what's gone from the new roster is withdrawn.
  claim every change in result {
    (change.action == :withdraw) == not after.records.has(change.key)
  }

  // An addition or a change writes the record's new value, which it didn't have before.
  claim every change in result { change.action == :withdraw or is_news(before, after, change) }

  var changes = List<Change>()
  for at, table in Table.all {
    // The prover can do without this, but it shows how the steps are numbered.
    invariant has_reached(2 * at, before, after, changes)

    push_step(edit changes, before, after, :add, table)
    push_step(edit changes, before, after, :change, table)
  }

  for at, table in reverse Table.all {
    invariant has_reached(12 - at, before, after, changes)

    push_step(edit changes, before, after, :withdraw, table)
  }

  changes
}

spec fn is_news(before: Roster, after: Roster, change: Change) -> Bool {
  after.records.get(change.key) == change.record and before.records.get(change.key) != change.record
}

fn action_for(before: Roster, after: Roster, key: Key) -> Action? {
  was = before.records.get(key) else return :add
  now = after.records.get(key) else return :withdraw
  if now == was { none } else { :change }
}

// Appends every change of one kind to one table.
fn push_step(
  edit changes: List<Change>,
  before: Roster,
  after: Roster,
  action: Action,
  table: Table,
) {
  proved require has_reached(step_of(action, table), before, after, changes)
  claim has_reached(step_of(action, table) + 1, before, after, changes)

  source = if action == :withdraw { before } else { after }
  for key, record in source.records {
    invariant is_safe_order(before, changes)
    invariant every change in changes {
      (change.action == :withdraw) == not after.records.has(change.key)
    }

    invariant every change in changes {
      change.action == :withdraw or is_news(before, after, change)
    }

    invariant every other: Key {
      record_after(before, changes, other) == record_at(
        step_of(action, table) + if _rest.has(other) { 0 } else { 1 },
        before,
        after,
        other,
      )
    }

    if key.table == table and action_for(before, after, key) == action {
      changes.push(Change { action, key, record })
    }
  }
}

// The twelve steps are numbered in the order that `between` takes them.
spec fn step_of(action: Action, table: Table) -> Int {
  match action {
    :add => 2 * Int(table)
    :change => 2 * Int(table) + 1
    :withdraw => 11 - Int(table)
  }
}

// A record has its old value until its own step, and its new one after that.
spec fn record_at(step: Int, before: Roster, after: Roster, key: Key) -> Record? {
  is_done = action_for(before, after, key) is some(action) and step_of(action, key.table) < step
  if is_done { after.records.get(key) } else { before.records.get(key) }
}

spec fn has_reached(step: Int, before: Roster, after: Roster, changes: [Change]) -> Bool {
  is_safe_order(before, changes)
    and (every change in changes {
      (change.action == :withdraw) == not after.records.has(change.key)
    })
    and (every change in changes { change.action == :withdraw or is_news(before, after, change) })
    and every key: Key {
      record_after(before, changes, key) == record_at(step, before, after, key)
    }
}

pub spec fn removed_from(school: Text, accepted: Roster, changes: [Change]) -> Int {
  changes.count(
    change => change.action == :withdraw and home_school(accepted, change.key) == school
  )
}

// Counts the withdrawals from each school that has any.
pub fn count_removals(accepted: Roster, changes: [Change]) -> Map<Text, Size> {
  claim every school: Text {
    (result.get(school) else 0) == removed_from(school, accepted, changes)
  }

  var counts = Map<Text, Size>()
  for at, change in changes {
    invariant every school: Text {
      (counts.get(school) else 0) == removed_from(school, accepted, changes[..at])
    }

    if change.action == :withdraw { counts.get_or_insert(accepted.school_of(change.key), 0) += 1 }
  }

  counts
}
