// Remembers the withdrawals that a school's own tally doesn't show. A record may move away while
// the school has a code for it, be withdrawn from its new school, and then come back.
import bytes { Bytes }
import ./changes { Change }
import ./roster { Key, Roster, home_school }

// When each school last lost a record, and when each record was last withdrawn. Time goes up by one
// with each batch.
pub type Recent {
  pub readonly now: Size = 0,
  by_school: Map<Text, Size> = Map(),
  by_record: Map<Key, Size> = Map(),
}
  claim every _, time in @by_school { time <= @now }
  claim every _, time in @by_record { time <= @now }

pub Recent is Bytes

pub fn Recent.empty() -> Recent { Recent {} }

// When the record was last withdrawn, if that was after the school last lost any.
pub fn Recent.withdrawn_at(self, school: Text, key: Key) -> Size? {
  claim if result is some(time) { time <= @now }

  time = try @by_record.get(key)
  if time > (@by_school.get(school) else 0) { time } else { none }
}

// Returns what's remembered once `changes` have been written.
pub fn Recent.after(self, accepted: Roster, changes: [Change]) -> Recent {
  claim result.now == @now + 1

  // A school that loses nothing itself sees each withdrawal, whoever's it is, and no other change.
  claim every school: Text, key: Key {
    if accepted.records.has(Key { table: :schools, id: school })
        and not loses_any(school, accepted, changes) {
      result.withdrawn_at(school, key)
        == if withdraws(changes, key) { result.now } else { @withdrawn_at(school, key) }
    }
  }

  now = @now + 1
  var by_school = @by_school, by_record = @by_record
  for at, change in changes {
    invariant every school: Text {
      by_school.get(school)
        == if loses_any(school, accepted, changes[..at]) { now } else { @by_school.get(school) }
    }

    invariant every key: Key {
      by_record.get(key) == if withdraws(changes[..at], key) { now } else { @by_record.get(key) }
    }

    if change.action != :withdraw { continue }
    by_school[accepted.school_of(change.key)] = now
    by_record[change.key] = now
  }

  // Once every school has lost a record since a withdrawal, no code from before it is left.
  oldest = oldest_loss(accepted, by_school, now)
  by_record.retain((_, time) => time > oldest)
  Recent { now, by_school, by_record }
}

spec fn withdraws(changes: [Change], key: Key) -> Bool {
  any change in changes { change.action == :withdraw and change.key == key }
}

spec fn loses_any(school: Text, accepted: Roster, changes: [Change]) -> Bool {
  any change in changes {
    change.action == :withdraw and home_school(accepted, change.key) == school
  }
}

fn oldest_loss(accepted: Roster, by_school: Map<Text, Size>, now: Size) -> Size {
  claim every key, _ in accepted.records {
    if key.table == :schools { result <= (by_school.get(key.id) else 0) }
  }

  var oldest = now
  for key, _ in accepted.records {
    if key.table == :schools { oldest = min(oldest, by_school.get(key.id) else 0) }
  }

  oldest
}
