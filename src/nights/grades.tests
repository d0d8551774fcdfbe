// The pupils of a skipped grade are left out.
import server/scenarios { CommandResult, read_file, run_command, write_file }
import ../generated { Skips, district }
import ../main { on_new_machine }
import ../model
import ../samples { ash_and_birch, edited, file_of }
import ./following { input_of }
import ./machine {
  after_night, allowing, code_in, expect_output, loaded, night, report_rows, run_args, saved_files,
  set_thresholds, skip_options, with_ash_and_birch,
}

const with_pk: List<Text> = ash_and_birch[..4] + [
  "pupils A1,A,Ann,Lee,3",
  "pupils A2,A,Bo,Kim,PK",
  "pupils A3,A,Cy,Orr,K",
  "pupils A4,A,Gil,Poe,",
  "pupils B1,B,Di,Fox, PK ",
  "pupils B2,B,Ed,Roy,pk",
  "enrollments E1,CA,A1",
  "enrollments E2,CA,A2",
  "enrollments E3,CA,A3",
  "enrollments E4,CB,B1",
]

test "a grade is left out only while it's skipped" with scenarios {
  on_new_machine(() => {
    set_thresholds("*,10")
    expect night(with_pk, "--skip-grade PK")
      == CommandResult { stdout: "changes/000001: 10 to add, 0 to change, 0 to withdraw\n" }
    expect night(with_pk, "--skip-grade PK --skip-grade TK")
      == CommandResult { stdout: "no changes\n" }
    expect night(with_pk)
      == CommandResult { stdout: "changes/000002: 4 to add, 0 to change, 0 to withdraw\n" }

    both = "--skip-grade PK --skip-grade pk"
    write_file(
      "n.csv",
      "file,rows\nschools.csv,2\nclasses.csv,2\npupils.csv,6\nenrollments.csv,4\n",
    )
    expect night(with_pk, "{both} --counts n.csv")
      == CommandResult { stdout: "changes/000003: 0 to add, 0 to change, 5 to withdraw\n" }

    var rows = edited(with_pk, [
      "pupils A1,A,Anne,Lee,3",
      "pupils A2,A,Bo,Kim,K",
      "pupils A3,A,Cy,Orr,PK",
      "pupils A5,A,Ivy,Day,3",
      "pupils B1,B,Dinah,Fox,PK",
    ])
    expect night(rows, "--per-school {both}")
      == CommandResult { stdout: "changes/000004: 3 to add, 1 to change, 2 to withdraw\n" }

    rows = edited(rows, ["pupils B2", "pupils B3,B,Flo,Ng,PK", "enrollments E5,CB,B3"])
    expect night(rows, "--skip-grade PK") == CommandResult { stdout: "no changes\n" }
  })
}

test "a blank grade is a wrong argument" with scenarios {
  grade = each("", " \t", "\u{a0}")
  after_night(with_pk, () => {
    untouched = saved_files()
    result = run_args(["in", "data", "--skip-grade", "PK", "--skip-grade", grade])
    expect result.exit_code == 2 and result.stdout == "" and saved_files() == untouched
    expect result.stderr == "roster: --skip-grade: can't be blank (see --help)\n"
  })
}

test "the help describes --skip-grade" with scenarios {
  on_new_machine(() => {
    expect run_command("--help").stdout.contains("--skip-grade GRADE")
  })
}

test "a row that's left out shows that its school hasn't vanished" with scenarios {
  after_night(with_pk, () => {
    set_thresholds("*,10")
    expect night(edited(with_pk, ["pupils B2"]), "--skip-grade PK")
      == CommandResult { stdout: "changes/000002: 0 to add, 0 to change, 5 to withdraw\n" }
  })
}

test "a pupil who moves into a skipped grade elsewhere leaves the old school" with scenarios {
  rows = edited(ash_and_birch, ["pupils A1,B,Ann,Lee,PK", "pupils A2,B,Bo,Kim,3"])
  with_ash_and_birch(() => {
    expect_output(night(rows, "--skip-grade PK"), 4, [
      "school A would lose 2 of its 6 records, and its threshold is 0",
    ])
  })
}

test "leaving out accepted records needs confirming, like any other removal" with scenarios {
  is_per_school = each(false, true)
  options = "--skip-grade PK {if is_per_school { "--per-school" } else { "" }}"
  rows = edited(ash_and_birch, ["pupils A1,A,Ann,Lee,PK"])
  with_ash_and_birch(() => {
    before = loaded()
    asked = night(rows, options)
    expect asked.exit_code == (if is_per_school { 5 } else { 4 }) and loaded() == before
    expect night(rows, "{options} --confirm {code_in(asked)}")
      == CommandResult { stdout: "changes/000002: 0 to add, 0 to change, 2 to withdraw\n" }
    expect read_file("data/changes/000002/02-withdraw-pupils.csv")
      == file_of(:pupils, ["pupils A1,A,Ann,Lee,3"])
  })
}

test "a pupil who's left out stays as they were while another school waits" with scenarios {
  rows = edited(ash_and_birch, ["pupils B1,B,Di,Fox,PK"])
  after_night(ash_and_birch, () => {
    set_thresholds("B,1")
    expect_output(night(rows, "--per-school --skip-grade PK"), 5, [
      "school A would lose 1 of its 6 records, and its threshold is 0",
      "no changes",
      "waiting: 0 to add, 0 to change, 2 to withdraw",
    ])

    expect report_rows("waiting-B.csv")
      == [["withdraw", "pupils.csv", "B1", "Di Fox 3", "waits for enrollment N2"]]
  })
}

test "skipping grades that no row has changes nothing" (nights: generated.Nights) with scenarios {
  set_time_limit(120s)
  after_night(district, () => {
    expect run_command("in plain").exit_code == 0
    for drawn in nights {
      input_of(drawn).write()
      input_of(drawn).write("plain")

      // An accepted pupil may still have one of them.
      unused = Skips { picks: [true; 3] }.grades()
        .filter(grade => not model.read(drawn.files()).has_grade(grade))
      options = allowing(["0", "1", "2"])
      expect run_args(["in", "data"] + options + skip_options(unused))
        == run_args(["in", "plain"] + options)
      expect saved_files() == saved_files("plain")
    }
  })
}
