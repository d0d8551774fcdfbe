// No batch is lost, repeated or seen in part.
import server/scenarios { CommandResult, read_file, run_command }
import ../generated { district }
import ../main { on_new_machine }
import ../samples { oak }
import ./machine { after_night, loaded, night, records_of, write_export }

const second_night: List<Text> = district[..8] + ["pupils 2,0,Cy,Fox,5", "enrollments 3,0,2"]

const third_night: List<Text> = district + ["classes 2,0,Music"]

test "each night with changes gets the next batch" with scenarios {
  after_night(oak, () => {
    expect read_file("data/changes/000001/01-add-schools.csv") == "id,name\nS1,Oak\n"
    expect night(oak) == CommandResult { stdout: "no changes\n" }
    expect night(oak + ["classes C2,S1,Music"])
      == CommandResult { stdout: "changes/000002: 1 to add, 0 to change, 0 to withdraw\n" }
    expect read_file("data/changes/000002/01-add-classes.csv") == "id,school_id,name\nC2,S1,Music\n"
  })
}

test "whatever fails, a batch is whole, and the next night builds on it" with scenarios {
  set_time_limit(120s)
  after_night(district, () => {
    write_export(second_night)
    result = simulate(() => run_command("in data"))
    if result.exit_code == 0 {
      scenarios.power_loss()
      expect loaded() == records_of(second_night)
    }

    expect loaded() == records_of(district) or loaded() == records_of(second_night)
    expect night(third_night).exit_code == 0
    scenarios.power_loss()
    expect loaded() == records_of(third_night)
  })
}

test "whatever fails on the first night, it can be run again" with scenarios {
  set_time_limit(120s)
  on_new_machine(() => {
    write_export(district)
    _ = simulate(() => run_command("in data"))
    expect night(district).exit_code == 0
    expect loaded() == records_of(district)
  })
}

test "two runs at once act as if one ran after the other" with scenarios {
  set_time_limit(120s)
  after_night(district, () => {
    write_export(second_night, "second")
    write_export(third_night, "third")
    scenarios.check_concurrent("second data", "third data")
  })
}
