// Remembers enough of earlier withdrawals to end the schools' codes. A code depends on its school's
// `total`, which changes when the school loses a record. It also depends on `withdrawn_at`, since a
// record may move away, be withdrawn from its new school, and then come back.
import bytes { Bytes }
import ./changes { Change, count_removals, removed_from }
import ./roster { Key, Roster, home_school }

// `totals` counts the records that each school has lost, even one that has closed. Both fields
// omit the batches of versions that didn't keep them.
pub data History { totals: Map<Text, Size> = Map(), stamps: Stamps = Stamps.empty() }

// Each batch marks its withdrawals with a new stamp, which only says what came after what. These
// are the stamps of each school's last loss, and of each record's last withdrawal.
pub type Stamps {
  pub readonly last_stamp: Size = 0,
  by_school: Map<Text, Size> = Map(),
  by_record: Map<Key, Size> = Map(),
}
  claim every _, stamp in @by_school { stamp <= @last_stamp }
  claim every _, stamp in @by_record { stamp <= @last_stamp }

pub Stamps is Bytes { last_stamp as "now" }

pub fn Stamps.empty() -> Stamps { Stamps {} }

pub fn History.total(self, school: Text) -> Size { @totals.get(school) else 0 }

// The stamp of the record's last withdrawal, if that was after the school last lost any.
pub fn History.withdrawn_at(self, school: Text, key: Key) -> Size? {
  claim if result is some(stamp) { stamp <= @stamps.last_stamp }

  stamp = try @stamps.by_record.get(key)
  if stamp > (@stamps.by_school.get(school) else 0) { stamp } else { none }
}

// Returns the history once `changes` have been written.
pub fn History.after(self, accepted: Roster, changes: [Change]) -> History {
  claim every school: Text {
    (result.totals.get(school) else 0)
      == (@totals.get(school) else 0) + removed_from(school, accepted, changes)
  }

  claim result.stamps.last_stamp == @stamps.last_stamp + 1

  // A school that loses nothing itself sees each withdrawal, whoever's it is, and no other change.
  claim every school: Text, key: Key {
    if accepted.records.has(Key { table: :schools, id: school })
        and not loses_any(school, accepted, changes) {
      result.withdrawn_at(school, key)
        == if withdraws(changes, key) {
          result.stamps.last_stamp
        } else {
          @withdrawn_at(school, key)
        }
    }
  }

  var totals = count_removals(accepted, changes)
  for school, earlier in @totals { totals.get_or_insert(school, 0) += earlier }
  History { totals, stamps: @stamps.after(accepted, changes) }
}

fn Stamps.after(self, accepted: Roster, changes: [Change]) -> Stamps {
  stamp = @last_stamp + 1
  var by_school = @by_school, by_record = @by_record
  for at, change in changes {
    invariant every school: Text {
      by_school.get(school)
        == if loses_any(school, accepted, changes[..at]) { stamp } else { @by_school.get(school) }
    }

    invariant every key: Key {
      by_record.get(key) == if withdraws(changes[..at], key) { stamp } else { @by_record.get(key) }
    }

    if change.action != :withdraw { continue }
    by_school[accepted.school_of(change.key)] = stamp
    by_record[change.key] = stamp
  }

  // Once every school has lost a record since a withdrawal, no code from before it is left.
  oldest = oldest_loss(accepted, by_school, stamp)
  by_record.retain((_, own) => own > oldest)
  Stamps { last_stamp: stamp, by_school, by_record }
}

spec fn withdraws(changes: [Change], key: Key) -> Bool {
  any change in changes { change.action == :withdraw and change.key == key }
}

spec fn loses_any(school: Text, accepted: Roster, changes: [Change]) -> Bool {
  any change in changes {
    change.action == :withdraw and home_school(accepted, change.key) == school
  }
}

fn oldest_loss(accepted: Roster, by_school: Map<Text, Size>, last_stamp: Size) -> Size {
  claim every key, _ in accepted.records {
    if key.table == :schools { result <= (by_school.get(key.id) else 0) }
  }

  var oldest = last_stamp
  for key, _ in accepted.records {
    if key.table == :schools { oldest = min(oldest, by_school.get(key.id) else 0) }
  }

  oldest
}
