// Removals above a threshold are confirmed before any are written.
import server/scenarios { CommandResult, read_file }
import ../samples { oak }
import ./machine { after_night, code_in, night, report_rows, set_thresholds, stopped }

test "removals above the threshold wait, with all else, until they're confirmed" with scenarios {
  after_night(oak, () => {
    set_thresholds("S1,1")
    without_bo = oak.filter(row => not row.contains("P2")) + ["classes C2,S1,Music"]
    asked = night(without_bo)
    expect asked == CommandResult {
      exit_code: 4,
      stdout: "school S1 would lose 2 of its 6 records, and its threshold is 1\n",
      stderr: "roster: nothing was accepted: check reports/withdrawals-to-confirm.csv, "
        + "and then run again with --confirm {code_in(asked)}\n",
    }

    // A spreadsheet could take E2 for a number, so it's marked as text.
    expect report_rows("withdrawals-to-confirm.csv") == [
      ["S1", "enrollments.csv", "'E2", "class C1 pupil P2"],
      ["S1", "pupils.csv", "P2", "Bo Ito 4"],
    ]

    expect night(without_bo, "--confirm yes") == asked
    expect night(without_bo, "--confirm {code_in(asked)}")
      == CommandResult { stdout: "changes/000002: 1 to add, 0 to change, 2 to withdraw\n" }
    expect read_file("data/reports/withdrawals-to-confirm.csv") is none
  })
}

test "every code counts, and those that fit nothing are ignored" with scenarios {
  (first, last) = each(("--confirm no", ""), ("", "--confirm no"))
  after_night(oak, () => {
    set_thresholds("")
    code = code_in(night(oak[..5]))
    expect night(oak[..5], "{first} --confirm {code} {last}")
      == CommandResult { stdout: "changes/000002: 0 to add, 0 to change, 1 to withdraw\n" }
  })
}

test "thresholds that can't be read stop the night" with scenarios {
  after_night(oak, () => {
    set_thresholds("S1,lots")
    expect night(oak)
      == stopped(2, "thresholds.csv: line 2: expected a count like 25, or 0% to 100%")
  })
}

test "a threshold for an unknown school gets a warning" with scenarios {
  after_night(oak, () => {
    set_thresholds("*,5\nS1,1\nS01,1")
    expect night(oak) == CommandResult {
      stdout: "no changes\n",
      stderr: "roster: thresholds.csv names an unknown school: S01\n",
    }
  })
}
