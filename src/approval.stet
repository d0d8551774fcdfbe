// Decides whether a night's removals have to be confirmed.
import codec
import sha256
import ./changes { Change, count_removals, removed_from }
import ./history { History }
import ./roster { Key, Roster, home_school }
import ./thresholds { Threshold, Thresholds }

// A school that would lose `removals` of its `size` records.
pub data Excess { school: Text, removals: Size, size: Size, threshold: Threshold }

// What the operator is asked to confirm, and the code that confirms it.
pub data Request { excesses: List<Excess>, code: Text }

// A school that waits, and its own code.
pub data SchoolRequest { excess: Excess, code: Text }

spec fn size_of(school: Text, accepted: Roster) -> Int {
  accepted.records.keys().count(key => home_school(accepted, key) == school)
}

pub spec fn loses_too_many(
  school: Text,
  accepted: Roster,
  changes: [Change],
  thresholds: Thresholds,
) -> Bool {
  removed = removed_from(school, accepted, changes)
  match thresholds.for_school(school) {
    :records(most) => removed > most
    :percent(percent) => 100 * removed > percent * size_of(school, accepted)
  }
}

// Returns none if the changes may be written. `batch` is the number of the last accepted batch.
pub fn request(
  accepted: Roster,
  batch: Int,
  changes: [Change],
  thresholds: Thresholds,
  confirmations: [Text],
) -> Request? {
  // Without the code, the changes go ahead just when no school loses more than its threshold.
  claim if not confirmations.has(code_for(batch, changes)) {
    (result is none)
      == every school: Text { not loses_too_many(school, accepted, changes, thresholds) }
  }

  // The code that's shown is the one that lets them through.
  claim if result is some(asked) {
    asked.code == code_for(batch, changes) and not confirmations.has(asked.code)
  }

  over = excesses(accepted, changes, thresholds)
  if over.is_empty() { return none }

  code = code_for(batch, changes)
  if confirmations.has(code) { none } else { Request { excesses: over, code } }
}

// Returns the schools that have to wait, by id.
pub fn school_requests(
  accepted: Roster,
  history: History,
  changes: [Change],
  thresholds: Thresholds,
  confirmations: [Text],
) -> List<SchoolRequest> {
  // A school waits just when it loses more than its threshold and its own code wasn't given.
  claim every school: Text {
    (any asked in result { asked.excess.school == school })
      == (loses_too_many(school, accepted, changes, thresholds)
        and not confirmations.has(own_code(school, accepted, history, changes)))
  }

  // The code that's shown is the one that lets it through.
  claim every asked in result {
    asked.code == own_code(asked.excess.school, accepted, history, changes)
  }

  leaving = group_withdrawals(accepted, changes)
  over = excesses(accepted, changes, thresholds)
  var requests = List<SchoolRequest>()
  for at, excess in over {
    invariant every asked in requests {
      over.has(asked.excess)
        and asked.code == own_code(asked.excess.school, accepted, history, changes)
        and not confirmations.has(asked.code)
    }

    invariant every done in over[..at] {
      confirmations.has(own_code(done.school, accepted, history, changes))
        or any asked in requests { asked.excess.school == done.school }
    }

    code = school_code(excess.school, history, leaving[excess.school])
    if not confirmations.has(code) { requests.push(SchoolRequest { excess, code }) }
  }

  requests
}

fn excesses(accepted: Roster, changes: [Change], thresholds: Thresholds) -> List<Excess> {
  claim every excess in result { loses_too_many(excess.school, accepted, changes, thresholds) }
  claim every school: Text {
    if loses_too_many(school, accepted, changes, thresholds) {
      any excess in result { excess.school == school }
    }
  }

  sizes = count_records(accepted)
  var over = List<Excess>()
  for school, removals in count_removals(accepted, changes) {
    (size, threshold) = (sizes[school], thresholds.for_school(school))
    if threshold.is_exceeded(removals, size) {
      over.push(Excess { school, removals, size, threshold })
    }
  }

  over.sorted_by(excess => excess.school[..])
}

fn count_records(accepted: Roster) -> Map<Text, Size> {
  claim every school: Text { (result.get(school) else 0) == size_of(school, accepted) }

  var counts = Map<Text, Size>()
  for at in 0..accepted.records.size {
    invariant every school: Text {
      (counts.get(school) else 0)
        == accepted.records.keys()[..at].count(key => home_school(accepted, key) == school)
    }

    counts.get_or_insert(accepted.school_of(accepted.records.key_at(at)), 0) += 1
  }

  counts
}

// A code stands for exactly these withdrawals after exactly this batch, so one that's left in a
// nightly job confirms nothing later.
fn code_for(batch: Int, changes: [Change]) -> Text {
  var digest = sha256.Sha256.new()
  digest.add("{batch}\n")
  for change in changes {
    if change.action == :withdraw { digest.add("{change.key.label()}\n") }
  }

  codec.hex(digest.digest()[..8])
}

spec fn leaving_from(school: Text, accepted: Roster, changes: [Change]) -> [Key] {
  changes
    .filter(change => change.action == :withdraw and home_school(accepted, change.key) == school)
    .map(change => change.key)
}

fn group_withdrawals(accepted: Roster, changes: [Change]) -> Map<Text, List<Key>> {
  claim every school: Text {
    (result.get(school) else []) == leaving_from(school, accepted, changes)
  }

  var leaving = Map<Text, List<Key>>()
  for change in changes {
    if change.action == :withdraw {
      leaving.get_or_insert(accepted.school_of(change.key), []).push(change.key)
    }
  }

  leaving
}

pub spec fn own_code(school: Text, accepted: Roster, history: History, changes: [Change]) -> Text {
  school_code(school, history, leaving_from(school, accepted, changes))
}

// A school's total grows whenever its own withdrawals are written, which ends its earlier codes.
// Another school's batch ends only the codes for the records that it withdraws. It may also reorder
// the accepted set, hence the sort.
fn school_code(school: Text, history: History, leaving: [Key]) -> Text {
  var digest = sha256.Sha256.new()
  digest.add("school {school}\n{history.total(school)}\n")
  for label in leaving.map(key => key.label()).sorted() { digest.add("{label}\n") }

  // Without such a withdrawal, the code has to be the one that earlier versions showed.
  if leaving.filter_map(key => history.withdrawn_at(school, key)).max() is some(latest) {
    digest.add("{latest}\n")
  }

  codec.hex(digest.digest()[..8])
}
