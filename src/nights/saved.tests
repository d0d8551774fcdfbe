// DATA is never misread or harmed, and what earlier versions saved still opens.
import codec
import server/scenarios { CommandResult, remove_file, run_command, write_file }
import ../samples { art_and_band, band_moved, oak, oak_counts }
import ../store
import ./machine {
  after_night, code_in, night, per_school, saved_files, set_thresholds, stopped, write_export,
}

// What the version before --per-school saved after accepting `oak`, in base64.
const oak_without_tally =
  "gial+MWBtpJsgthdQ9FCUzHAtz+CJHPCqmBhQ09ha4LYXUPRQkMxwIrWgiRzwqqhAthdQ9FCUzHAtz9hQ0FydILY"
    + "XUPRQlAxwIIOgiRzwqqhAthdQ9FCUzHAtz9jQ0FubkNMZWVBM4LYXUPRQlAywIIOgiRzwqqhAthdQ9FCUzHAtz9j"
    + "QkJvQ0l0b0E0gthdQ9FCRTHAUKmCJHPCqqIC2F1D0UJDMcCK1kJQMcCCDmCC2F1D0UJFMsBQqYIkc8KqogLYXUPR"
    + "QkMxwIrWQlAywIIOYAFfLYQ4AGNyYzMy"

// What the last version with only a tally saved after withdrawing a third pupil from `oak`.
const oak_with_only_tally =
  "g5ZhJqX4xWJCUzEBgbaSbILYXUPRQlMxwLc/giRzwqpgYUNPYWuC2F1D0UJDMcCK1oIkc8KqoQLYXUPRQlMxwLc/"
    + "YUNBcnSC2F1D0UJQMcCCDoIkc8KqoQLYXUPRQlMxwLc/Y0NBbm5DTGVlQTOC2F1D0UJQMsCCDoIkc8KqoQLYXUPR"
    + "QlMxwLc/Y0JCb0NJdG9BNILYXUPRQkUxwFCpgiRzwqqiAthdQ9FCQzHAitZCUDHAgg5ggthdQ9FCRTLAUKmCJHPC"
    + "qqIC2F1D0UJDMcCK1kJQMsCCDmACJdWPSQBjcmMzMg=="

// What's saved after a withdrawal and a stranding, so that every field is in use.
const band_moved_saved =
  "hQsET16WYSal+MWDRg2uKEayYkFBAmKC2F1D0UJQM8CCDgICYYLYXUPRQk4ywFCpYkFBAYG2knCC2F1D0UFBwLc/"
    + "giRzwqpgYUNBc2iC2F1D0UFCwLc/giRzwqpgYUVCaXJjaILYXUPRQkMxwIrWgiRzwqqhAthdQ9FBQcC3P2FDQXJ0"
    + "gthdQ9FCQzLAitaCJHPCqqEC2F1D0UFCwLc/YURCYW5kgthdQ9FCUDHAgg6CJHPCqqEC2F1D0UFBwLc/Y0NBbm5D"
    + "TGVlQTOC2F1D0UJOMcBQqYIkc8KqogLYXUPRQkMxwIrWQlAxwIIOYILYXUPRQlAywIIOgiRzwqqhAthdQ9FBQcC3"
    + "P2NCQm9DS2ltQTOC2F1D0UJOMsBQqYIkc8KqogLYXUPRQkMywIrWQlAywIIOYAKrIAG9AGNyYzMy"

test "an input is refused if it's in a folder that the run would remove" with scenarios {
  (folder, is_export) =
    (each("data/reports", "data/reports/in", "data/.pending"), each(true, false))
  after_night(oak, () => {
    write_export(oak, folder)
    write_file("{folder}/n.csv", oak_counts)
    untouched = saved_files()
    result =
      run_command(if is_export { "{folder} data" } else { "in data --counts {folder}/n.csv" })
    expect saved_files() == untouched
    expect result == stopped(2, "data: an input is in reports/ or .pending/, which a run replaces")
  })
}

test "an accepted set that's old, damaged or lost is refused" with scenarios {
  after_night(oak, () => {
    backup = scenarios.read_file_bytes("data/accepted.bin") else panic("it was saved")
    expect night(oak + ["schools S2,Elm"]).exit_code == 0
    write_file("data/accepted.bin", backup)
    expect night(oak) == stopped(2, "data: changes/ has a batch that's newer than accepted.bin")

    write_file("data/accepted.bin", backup[..backup.size - 1])
    expect night(oak) == stopped(2, "data: accepted.bin is damaged")

    remove_file("data/accepted.bin")
    expect night(oak) == stopped(2, "data: it has changes/ or reports/, but no accepted.bin")
  })
}

test "damage to any byte of the accepted set is noticed" with scenarios {
  after_night(oak, () => {
    whole = scenarios.read_file_bytes("data/accepted.bin") else panic("it was saved")
    for at in 0..whole.size {
      write_file("data/accepted.bin", concat([whole[..at], [whole[at] ^ 1], whole[at + 1..]]))
      expect run_command("in data") == stopped(2, "data: accepted.bin is damaged")
    }
  })
}

test "an accepted set that was saved without a checksum is still read" with scenarios {
  after_night(oak, () => {
    write_file("data/accepted.bin", store.without_trailer(1, samples.roster_of(oak)))
    expect night(oak) == CommandResult { stdout: "no changes\n" }
  })
}

test "an accepted set that was saved without a tally of withdrawals is still read" with scenarios {
  after_night(oak, () => {
    write_file("data/accepted.bin", codec.from_base64(oak_without_tally) else panic("it's base64"))
    expect night(oak[..5])
      == CommandResult { stdout: "changes/000002: 0 to add, 0 to change, 1 to withdraw\n" }
  })
}

test "a school that was waiting under an earlier version keeps its code" with scenarios {
  after_night(oak, () => {
    set_thresholds("")
    write_file(
      "data/accepted.bin",
      codec.from_base64(oak_with_only_tally) else panic("it's base64"),
    )
    rows = oak[..5] + ["schools S2,Elm"]
    expect code_in(per_school(rows)) == "1700f17a20f74f06"
    expect per_school(rows, ["1700f17a20f74f06"])
      == CommandResult { stdout: "changes/000004: 0 to add, 0 to change, 1 to withdraw\n" }
  })
}

test "accepted.bin keeps its format, and a code that depends on all of its history" with scenarios {
  after_night(art_and_band + ["pupils P3,A,Cy,Orr,4"], () => {
    expect night(band_moved).exit_code == 1
    expect scenarios.read_file_bytes("data/accepted.bin") == codec.from_base64(band_moved_saved)

    set_thresholds("")
    expect night(band_moved + ["pupils P3,B,Cy,Orr,4"]).exit_code == 1
    expect code_in(night(band_moved, "--per-school --allow-vanished B")) == "af24ddbc5b1f176a"
  })
}
