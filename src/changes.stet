// Works out the changes from one roster to the next, in an order that's safe to apply.
import ./roster { Key, Record, Roster, Table }

pub type Action = add | change | withdraw

// A withdrawal holds the record as it last was.
pub data Change { action: Action, key: Key, record: Record }

// Parents arrive before their children, and leave after them. All withdrawals come last, since a
// change may be what moves a record off the parent that's leaving.
pub fn between(before: Roster, after: Roster) -> List<Change> {
  var changes = List<Change>()
  for table in Table.all {
    for key, record in after.records {
      if key.table == table and not before.records.has(key) {
        changes.push(Change { action: :add, key, record })
      }
    }

    for key, record in after.records {
      if key.table == table and before.records.get(key) is some(was) and was != record {
        changes.push(Change { action: :change, key, record })
      }
    }
  }

  for table in reverse Table.all {
    for key, record in before.records {
      if key.table == table and not after.records.has(key) {
        changes.push(Change { action: :withdraw, key, record })
      }
    }
  }

  changes
}
