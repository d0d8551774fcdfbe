// Runs the real main on a simulated machine. nights/ has a file of such tests for each rule.
import server/scenarios { run_command, write_file }
import ./samples { art_and_band, band_moved, edited, file_of }
import ./nights/machine {
  code_in, expect_output, expect_vanished, night, set_thresholds, write_export,
}

pub fn on_new_machine(scene: fn()) { scenarios.run(main, autostart: false, scene) }

test "a week of nights meets each safeguard in turn" with scenarios {
  on_new_machine(() => {
    set_thresholds("Z,5")
    write_export(art_and_band + ["pupils P2,A,Bo,Kim,3"])
    write_file("in/schools.csv", "\u{feff}id,name\nA,Ash\nB,Birch\n")
    write_file("in/classes.csv", "Name,room,ID,School_ID\r\nArt,4,C1,A\r\n\r\n Band ,5,C2,A\r\n")
    first = run_command("in data")
    expect first.stderr.contains("unknown school: Z")
    expect_output(first, 0, ["changes/000001: 8 to add, 0 to change, 0 to withdraw"])

    counts = "file,rows\nschools.csv,2\nclasses.csv,2\npupils.csv,2\nenrollments.csv,"
    write_file("wrong.csv", "{counts}2\n")
    miscounted = night(band_moved, "--counts wrong.csv")
    expect miscounted.exit_code == 3 and miscounted.stdout == ""
    expect miscounted.stderr.contains("it says enrollments.csv has 2 rows, but it has 1")

    write_file("right.csv", "{counts}1\n")
    expect_output(night(band_moved, "--per-school --counts right.csv"), 1, [
      "changes/000002: 0 to add, 1 to change, 0 to withdraw",
      "reports/: 2 problems",
    ])

    mended = edited(band_moved, ["pupils P2,A,Bo,Kim,3"])
    expect_vanished(night(mended), "B")

    excess = "school B would lose 1 of its 3 records, and its threshold is 0"
    whole = night(mended, "--allow-vanished B")
    expect code_in(whole) == "58411a16e566c1d3"
    expect_output(whole, 4, [excess])

    own = night(mended, "--allow-vanished B --per-school --confirm {code_in(whole)}")
    expect code_in(own) == "980270cc07b32d16"
    expect_output(own, 5, [excess, "no changes", "waiting: 0 to add, 0 to change, 1 to withdraw"])

    confirmed = night(mended, "--allow-vanished B --per-school --confirm {code_in(own)}")
    expect_output(confirmed, 0, ["changes/000003: 0 to add, 0 to change, 1 to withdraw"])

    write_file("in/pupils.csv", file_of(:pupils, mended).trim_suffix("m,3\n"))
    cut = run_command("in data")
    expect cut.exit_code == 3 and cut.stdout == "" and cut.stderr.contains("cut short")
  })
}
