// With --per-school, a school waits while the others go ahead.
import server/scenarios { CommandResult, read_file, run_command }
import ../main { on_new_machine }
import ../samples { ash_and_birch, edited }
import ./machine {
  after_night, code_in, expect_output, loaded, night, per_school, records_of, school_codes,
  set_thresholds, with_ash_and_birch,
}

test "a school waits for several nights while the others go ahead" with scenarios {
  first = ash_and_birch[..8] + [
    "pupils A3,A,Cy,Orr,4",
    "pupils B3,B,Flo,Day,4",
    "enrollments E1,CA,A1",
    "enrollments E2,CA,A2",
    "enrollments E3,CB,B1",
    "enrollments E4,CB,B2",
    "enrollments E5,CA,B3",
  ]
  on_new_machine(() => {
    set_thresholds("A,20%\nB,2")
    expect night(first, "--per-school")
      == CommandResult { stdout: "changes/000001: 15 to add, 0 to change, 0 to withdraw\n" }

    var rows = edited(first, ["pupils A2", "pupils B2", "enrollments E2", "enrollments E4"])
    rows = edited(rows, ["pupils A1,A,Anne,Lee,3"])
    rows += ["pupils A4,A,Gil,Poe,3", "pupils B4,B,Hal,Ng,3", "enrollments E6,CA,A4"]
    second = night(rows, "--per-school")
    expect school_codes(second).keys() == ["A"]
    expect_output(second, 5, [
      "school A would lose 2 of its 8 records, and its threshold is 20%",
      "changes/000002: 1 to add, 0 to change, 2 to withdraw",
      "waiting: 2 to add, 1 to change, 2 to withdraw",
    ])

    again = night(rows, "--per-school --confirm 0000000000000000 --confirm 1111111111111111")
    expect again.stderr == second.stderr
    expect_output(again, 5, [
      "school A would lose 2 of its 8 records, and its threshold is 20%",
      "no changes",
      "waiting: 2 to add, 1 to change, 2 to withdraw",
    ])

    rows = edited(rows, ["pupils A3,B,Cy,Orr,4", "pupils B3", "enrollments E5"])
    rows += ["enrollments E7,CB,A4", "enrollments E8,CB,B4"]
    third = night(rows, "--per-school")
    ash = "school A would lose 3 of its 8 records, and its threshold is 20%"
    expect school_codes(third).keys() == ["A"]
    expect_output(third, 5, [
      ash,
      "changes/000003: 1 to add, 0 to change, 0 to withdraw",
      "waiting: 3 to add, 2 to change, 4 to withdraw",
    ])

    rows += ["schools C,Cedar", "pupils B5,B,Ivy,,3"]
    whole = night(edited(rows, ["pupils B1", "enrollments E3"]))
    birch = "school B would lose 3 of its 7 records, and its threshold is 2"
    expect whole.stderr.contains("withdrawals-to-confirm.csv")
    expect_output(whole, 4, [ash, birch])

    fourth = run_command("in data --per-school")
    expect school_codes(fourth).keys() == ["A", "B"]
    expect_output(fourth, 5, [
      ash,
      birch,
      "changes/000004: 1 to add, 0 to change, 0 to withdraw",
      "waiting: 3 to add, 2 to change, 6 to withdraw",
      "reports/: 1 problem",
    ])

    fifth = night(rows.filter(row => not row.contains(",CB,")), "--per-school")
    expect fifth.stderr.contains("vanished")
    expect_output(fifth, 3, ["school B has no rows left in enrollments.csv: 2 missing"])

    sixth = night(rows + ["pupils A2,A,Bo,Kim,3", "enrollments E2,CA,A2"], "--per-school")
    expect_output(sixth, 1, [
      "changes/000005: 3 to add, 2 to change, 2 to withdraw",
      "reports/: 1 problem",
    ])
  })
}

test "two schools that wait for each other go ahead once both codes are given" with scenarios {
  rows = edited(ash_and_birch, [
    "classes CA",
    "classes CB",
    "classes CX,A,Chess",
    "classes CY,B,Yoga",
    "enrollments N1,CY,A1",
    "enrollments N2,CY,B1",
    "enrollments N3,CX,B2",
  ])
  with_ash_and_birch(() => {
    codes = school_codes(per_school(rows))
    expect school_codes(per_school(rows, [codes["A"]])).values() == [codes["B"]]
    expect school_codes(per_school(rows, [codes["B"]])).values() == [codes["A"]]
    expect per_school(rows, codes.values())
      == CommandResult { stdout: "changes/000004: 0 to add, 3 to change, 2 to withdraw\n" }
  })
}

test "a school with a long id is shown its code, and its list's real name" with scenarios {
  id = "é /".repeat(400)
  (school, art, band) = ("schools {id},Oak", "classes C1,{id},Art", "classes C2,{id},Band")
  after_night([school, art, band], () => {
    set_thresholds("")
    asked = per_school([school, art])
    name = asked.stderr.cut_text(": check ").1 else panic("it's shown")
    expect read_file("data/{name.cut(',').0}") is not none
    expect per_school([school, art], [code_in(asked)]).exit_code == 0
  })
}

test "whatever fails, a school goes on waiting, and another's code is spent once" with scenarios {
  set_time_limit(120s)
  birch_only = edited(ash_and_birch, ["enrollments N3", "enrollments N4,CB,B1"])
  rows = edited(birch_only, ["pupils A2"])
  with_ash_and_birch(() => {
    codes = school_codes(per_school(rows))
    _ = simulate(() => run_command("in data --per-school --confirm {codes["B"]}"))
    expect school_codes(per_school(rows, [codes["B"]])).values() == [codes["A"]]
    expect loaded() == records_of(birch_only)

    expect night(ash_and_birch + ["enrollments N4,CB,B1"]).exit_code == 0
    expect school_codes(per_school(rows, codes.values())).keys() == ["B"]
  })
}

test "two schools that confirm at once act as if one went after the other" with scenarios {
  set_time_limit(120s)
  rows = edited(ash_and_birch, ["pupils A2", "enrollments N3", "enrollments N4,CB,B1"])
  with_ash_and_birch(() => {
    codes = school_codes(per_school(rows))
    scenarios.check_concurrent(
      "in data --per-school --confirm {codes["A"]}",
      "in data --per-school --confirm {codes["B"]}",
    )
  })
}
