// An export that was cut short changes nothing.
import server/scenarios { CommandResult, remove_file, run_command, write_file }
import ../roster { Table }
import ../samples { file_of, oak, oak_counts }
import ./machine { after_night, night, saved_files, set_thresholds, stopped }

test "a table that's missing or cut mid-line stops the night" with scenarios {
  after_night(oak, () => {
    write_file("in/classes.csv", "id,school_id,name\nC1,S1,Ar")
    expect run_command("in data") == stopped(
      3,
      "nothing was accepted: classes.csv: "
        + "its last line has no line ending, so it seems to have been cut short",
    )

    remove_file("in/classes.csv")
    expect run_command("in data") == stopped(3, "nothing was accepted: classes.csv: it's missing")
    expect run_command("nowhere data") == stopped(2, "nowhere: no such file or folder")
    expect night(oak).stdout == "no changes\n"
  })
}

test "the exporter's counts show a table that was cut between lines" with scenarios {
  after_night(oak, () => {
    expect night(oak, "--counts n.csv") == stopped(3, "nothing was accepted: n.csv: it's missing")

    write_file("n.csv", oak_counts)
    expect night(oak[..5], "--counts n.csv")
      == stopped(3, "nothing was accepted: n.csv: it says enrollments.csv has 2 rows, but it has 1")
    expect night(oak, "--counts n.csv") == CommandResult { stdout: "no changes\n" }
  })
}

test "an export that's cut at any byte withdraws nothing unasked" with scenarios {
  table = each(Table.all)
  whole = file_of(table, oak)
  after_night(oak, () => {
    set_thresholds("")
    for size in 0..whole.size {
      write_file("in/{table.file_name()}", whole[..size])
      result = run_command("in data")
      expect result.exit_code is 3 | 4 or result.stdout.starts_with("no changes\nreports/")
    }
  })
}

test "with the exporter's counts, every cut stops the night, whatever else is allowed"
    with scenarios {
  table = each(Table.all)
  whole = file_of(table, oak)
  after_night(oak, () => {
    set_thresholds("*,100%")
    write_file("n.csv", oak_counts)
    untouched = saved_files()
    for size in 0..whole.size {
      write_file("in/{table.file_name()}", whole[..size])
      expect run_command("in data --counts n.csv --allow-vanished S1").exit_code == 3
      expect saved_files() == untouched
    }
  })
}
