// Decides whether a night's removals have to be confirmed.
import codec
import sha256
import ./changes { Change }
import ./roster { Roster }
import ./thresholds { Threshold, Thresholds }

// A school that would lose `removals` of its `held` records.
pub data Excess { school: Text, removals: Size, held: Size, threshold: Threshold }

// What the operator is asked to confirm, and the code that confirms it.
pub data Request { excesses: List<Excess>, code: Text }

// Returns none if the changes may be written. `batch` is the number of the last accepted batch.
pub fn request(
  accepted: Roster,
  batch: Int,
  changes: [Change],
  thresholds: Thresholds,
  confirmation: Text?,
) -> Request? {
  over = excesses(accepted, changes, thresholds)
  if over.is_empty() { return none }

  code = code_for(batch, changes)
  if confirmation == code { none } else { Request { excesses: over, code } }
}

fn excesses(accepted: Roster, changes: [Change], thresholds: Thresholds) -> List<Excess> {
  var removals = Map<Text, Size>(), holdings = Map<Text, Size>()
  for change in changes {
    if change.action == :withdraw {
      removals.get_or_insert(accepted.school_of(change.key), 0) += 1
    }
  }

  for key, _ in accepted.records { holdings.get_or_insert(accepted.school_of(key), 0) += 1 }

  var over = List<Excess>()
  for school, count in removals {
    (held, threshold) = (holdings[school], thresholds.for_school(school))
    if threshold.is_exceeded(count, held) {
      over.push(Excess { school, removals: count, held, threshold })
    }
  }

  over.sorted_by(excess => excess.school[..])
}

// A code stands for exactly these withdrawals after exactly this batch, so one that's left in a
// nightly job confirms nothing later.
fn code_for(batch: Int, changes: [Change]) -> Text {
  var digest = sha256.Sha256.new()
  digest.add("{batch}\n")
  for change in changes {
    if change.action == :withdraw { digest.add("{change.key.label()}\n") }
  }

  codec.hex(digest.digest()[..8])
}
