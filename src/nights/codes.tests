// A school's code fits just its withdrawals, and only until they're written.
import server/scenarios { CommandResult, read_file }
import ../model
import ../samples { art_and_band, ash_and_birch, edited, oak }
import ./machine {
  after_night, code_in, confirming, expect_output, loaded, night, per_school, records_of, run_args,
  school_codes, set_thresholds, with_ash_and_birch,
}

type Side = ash | birch

fn Side.id(self) -> Text {
  if self == :ash { "A" } else { "B" }
}

// Which school has a pupil, a class and an enrollment tonight, if either does. The enrollment NY
// goes wherever its class does.
data Whereabouts { pupil: Side?, class: Side?, enrollment: Side?, is_confirmed: Bool }

fn Whereabouts.rows(self) -> List<Text> {
  var rows = ash_and_birch
  if @pupil is some(side) { rows.push("pupils PX,{side.id()},Cy,Orr,4") }
  if @enrollment is some(side) { rows.push("enrollments NX,C{side.id()},A1") }
  if @class is some(side) {
    rows += ["classes CY,{side.id()},Yoga", "enrollments NY,CY,A1"]
  }

  rows
}

test "a school's code outlasts other schools' batches, and a new order of rows" with scenarios {
  rows = edited(ash_and_birch, ["pupils A1", "pupils A2", "pupils A3,A,Cy,Orr,4", "enrollments N1"])
  with_ash_and_birch(() => {
    asked = per_school(rows)

    // A2 is back for one night, whose batch puts it ahead of A1 in the accepted set.
    expect per_school(rows + ["pupils A2,A,Bo,Kim,3", "enrollments N4,CB,A2"]).exit_code == 5
    set_thresholds("B,1")
    later = rows.reversed() + ["classes CX,A,Chess"]
    expect per_school(later).stderr == asked.stderr
    expect per_school(later, [code_in(asked)])
      == CommandResult { stdout: "changes/000004: 2 to add, 0 to change, 3 to withdraw\n" }
    expect read_file("data/reports/waiting-A.csv") is none
  })
}

test "a school's code is spent, however its withdrawals were written" with scenarios {
  way = each("own code", "district's code", "higher threshold")
  rows = edited(ash_and_birch, ["pupils A2"])
  with_ash_and_birch(() => {
    code = code_in(per_school(rows))
    if way == "higher threshold" { set_thresholds("A,1") }
    written = match way {
      "own code" => per_school(rows, [code])
      "district's code" => night(rows, "--confirm {code_in(night(rows))}")
      else => night(rows)
    }

    expect_output(written, 0, ["changes/000002: 0 to add, 0 to change, 1 to withdraw"])
    set_thresholds("")
    expect night(ash_and_birch).exit_code == 0
    again = per_school(rows, [code])
    expect again.exit_code == 5
    expect per_school(rows, [code, code_in(again)]).exit_code == 0
  })
}

test "a school's code stays spent if the school closes and opens again" with scenarios {
  after_night(oak, () => {
    closing = "--per-school --allow-vanished S1"
    code = code_in(night([], closing))
    expect night([], "{closing} --confirm {code}").exit_code == 0
    expect night(oak).exit_code == 0
    expect night([], "{closing} --confirm {code}").exit_code == 5
  })
}

test "a school's code is spent once another school has made its withdrawal" with scenarios {
  at_ash = art_and_band + ["classes C3,B,Chess", "enrollments N3,C3,P1"]
  at_birch = edited(at_ash, ["classes C2,B,Band"])
  dropped = edited(at_ash, ["enrollments N2"])
  after_night(at_ash, () => {
    set_thresholds("A,0\nB,5")

    // Earlier versions showed this code too, and a school may still be waiting with it.
    code = code_in(per_school(dropped))
    expect code == "7c4617f31fa0fefd"

    for rows in [at_birch, edited(at_birch, ["enrollments N2"]), at_ash] {
      expect per_school(rows).exit_code == 0
    }

    again = per_school(dropped, [code])
    expect again.exit_code == 5 and code_in(again) != code
    expect per_school(dropped, [code_in(again)])
      == CommandResult { stdout: "changes/000005: 0 to add, 0 to change, 1 to withdraw\n" }
  })
}

test "neither kind of code stands in for the other" with scenarios {
  rows = edited(ash_and_birch, ["pupils A2"])
  with_ash_and_birch(() => {
    (whole, own) = (night(rows), per_school(rows))
    expect (whole.exit_code, own.exit_code) == (4, 5)
    expect per_school(rows, [code_in(whole)]) == own
    expect read_file("data/reports/withdrawals-to-confirm.csv") is none
    expect night(rows, "--confirm {code_in(own)}") == whole
    expect read_file("data/reports/waiting-A.csv") is none
  })
}

test "what's left of a school's confirmed withdrawals gets a new code" with scenarios {
  rows = edited(ash_and_birch, ["pupils B1", "enrollments N2", "enrollments N3"])
    + ["enrollments N4,CB,B2"]
  with_ash_and_birch(() => {
    codes = school_codes(per_school(rows))
    expect_output(per_school(rows, [codes["B"]]), 5, [
      "school A would lose 1 of its 6 records, and its threshold is 0",
      "changes/000002: 1 to add, 0 to change, 1 to withdraw",
      "waiting: 0 to add, 0 to change, 2 to withdraw",
    ])

    rest = per_school(rows, codes.values())
    expect school_codes(rest).keys() == ["B"]
    expect per_school(rows, [code_in(rest)])
      == CommandResult { stdout: "changes/000004: 0 to add, 0 to change, 1 to withdraw\n" }
  })
}

test "a code fits until its school or one of its records has a withdrawal, and never after" (
  nights: [Whereabouts; 12],
) with scenarios {
  set_time_limit(120s)
  with_ash_and_birch(() => {
    var live = Map<(Text, List<Text>), Text>(), spent = List<Text>()
    for drawn in nights {
      (before, after) = (loaded(), records_of(drawn.rows()))
      shown = school_codes(night(drawn.rows(), "--per-school {confirming(spent).join(" ")}"))
      expect shown.keys() == model.excesses([], before, after).keys()
      for school, code in shown {
        leaving = model.own_records(before, school).keys().filter(name => not after.has(name))
        expect live.get_or_insert((school, leaving.sorted()), code) == code
      }

      if drawn.is_confirmed {
        expect run_args(["in", "data", "--per-school"] + confirming(shown.values())).exit_code == 0
        spent += live.filter_map(((school, leaving), code) => {
          if shown.has(school) or leaving.any(name => before.has(name) and not after.has(name)) {
            code
          } else {
            none
          }
        })

        live.retain((_, code) => not spent.has(code))
      }
    }
  })
}
