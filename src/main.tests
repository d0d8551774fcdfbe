// These tests run the real main on a simulated machine.
import codec
import csv
import sha256
import shlex
import server/scenarios { CommandResult, read_file, remove_file, run_command, write_file }
import ./generated { Pick, Skips, district }
import ./model
import ./samples { ash_and_birch, edited, file_of }

const oak: List<Text> = [
  "schools S1,Oak",
  "classes C1,S1,Art",
  "pupils P1,S1,Ann,Lee,3",
  "pupils P2,S1,Bo,Ito,4",
  "enrollments E1,C1,P1",
  "enrollments E2,C1,P2",
]

const oak_counts = "file,rows\nschools.csv,1\nclasses.csv,1\npupils.csv,2\nenrollments.csv,2\n"

fn write_export(rows: [Text], folder: Str = "in") {
  for table in Table.all {
    write_file("{folder}/{table.file_name()}", file_of(table, rows))
  }
}

fn night(rows: [Text], options: Str = "") -> CommandResult {
  write_export(rows)
  run_command("in data {options}")
}

fn set_thresholds(rows: Str, folder: Str = "data") {
  write_file("{folder}/thresholds.csv", "school_id,threshold\n{rows}\n")
}

// Runs `scene` on a machine that has accepted `rows` as its first batch.
fn after_night(rows: [Text], scene: fn()) {
  scenarios.run(main, autostart: false, () => {
    set_thresholds("*,50%")
    expect night(rows).exit_code == 0
    scene()
  })
}

fn stopped(exit_code: Int, message: Str) -> CommandResult {
  CommandResult { exit_code, stderr: "roster: {message}\n" }
}

test "each night with changes gets the next batch" with scenarios {
  after_night(oak, () => {
    expect read_file("data/changes/000001/01-add-schools.csv") == "id,name\nS1,Oak\n"
    expect night(oak) == CommandResult { stdout: "no changes\n" }
    expect night(oak + ["classes C2,S1,Music"])
      == CommandResult { stdout: "changes/000002: 1 to add, 0 to change, 0 to withdraw\n" }
    expect read_file("data/changes/000002/01-add-classes.csv") == "id,school_id,name\nC2,S1,Music\n"
  })
}

test "a table that's missing or cut mid-line stops the night" with scenarios {
  after_night(oak, () => {
    write_file("in/classes.csv", "id,school_id,name\nC1,S1,Ar")
    expect run_command("in data") == stopped(
      3,
      "nothing was accepted: classes.csv: "
        + "its last line has no line ending, so it seems to have been cut short",
    )

    remove_file("in/classes.csv")
    expect run_command("in data") == stopped(3, "nothing was accepted: classes.csv: it's missing")
    expect run_command("nowhere data") == stopped(2, "nowhere: no such file or folder")
    expect night(oak).stdout == "no changes\n"
  })
}

test "a second header stops the night, though it's reordered, renamed, too long or joined on"
    with scenarios {
  (joint, line) = each(
    ("\nid,school_id,family_name,given_name,grade", 3),
    ("\nid,school_id,grade,given_name,last_name", 3),
    ("\nid,school_id,grade,given_name,family_name,", 3),
    ("id,school_id,grade,given_name,family_name", 2),
  )
  pupils = "pupils P1,S1,Ann,Lee,3{joint}\nP2,S1,3,Bo,Kim\nP3,S1,PK,Cy,Orr"
  after_night(oak, () => {
    untouched = saved_files()
    expect night(oak[..2] + [pupils] + oak[4..], each("", "--skip-grade PK"))
      == stopped(3, "nothing was accepted: pupils.csv: line {line} is a second header")
    expect saved_files() == untouched
  })
}

test "no part of an address becomes a school, whatever else is wrong with its quotes"
    with scenarios {
  (damaged, count) = each(
    ("B,Birch, \"Office\n12 High St,Leeds,LS1\nUK\"", 3),
    ("B,Birch,\"Office\n12 High St,Leeds,LS1\nUK\" ", 3),
    ("B,\"Birch,x\nC,Cedar,x\nD,Dale,\"Office\n12 High St,Leeds,LS1\nUK\" ", 5),
  )
  scenarios.run(main, autostart: false, () => {
    write_export(oak)
    write_file("in/schools.csv", "id,name,address\nS1,Oak,x\n{damaged}\nE,Elm,x\n")
    expect_output(run_command("in data"), 1, [
      "changes/000001: 7 to add, 0 to change, 0 to withdraw",
      "reports/: {count} problems",
    ])

    expect read_file("data/changes/000001/01-add-schools.csv") == "id,name\nS1,Oak\nE,Elm\n"
  })
}

test "quotes inside names, a repeated header and a quote that's never closed cost a line each"
    with scenarios {
  rows: List<Text> = [
    "schools ID,Idaho Road",
    "classes C1,ID,Art",
    `pupils P1,ID,Ann,O"Lee,3`,
    "pupils P2,ID,Bo,Kim,3",
    `pupils P3,ID,Cy,D"Orr,3`,
    "pupils id,school_id,given_name,family_name,grade",
    `pupils P4,ID,"Di,Fox,3`,
    "pupils P5,ID,Ed,Roy,3",
    "enrollments N2,C1,P2",
  ]
  scenarios.run(main, autostart: false, () => {
    expect_output(night(rows), 1, [
      "changes/000001: 5 to add, 0 to change, 0 to withdraw",
      "reports/: 4 problems",
    ])
  })
}

test "an input is refused if it's in a folder that the run would remove" with scenarios {
  (folder, is_export) =
    (each("data/reports", "data/reports/in", "data/.pending"), each(true, false))
  after_night(oak, () => {
    write_export(oak, folder)
    write_file("{folder}/n.csv", oak_counts)
    untouched = saved_files()
    result =
      run_command(if is_export { "{folder} data" } else { "in data --counts {folder}/n.csv" })
    expect saved_files() == untouched
    expect result == stopped(2, "data: an input is in reports/ or .pending/, which a run replaces")
  })
}

test "an accepted set that's old, damaged or lost is refused" with scenarios {
  after_night(oak, () => {
    backup = scenarios.read_file_bytes("data/accepted.bin") else panic("it was saved")
    expect night(oak + ["schools S2,Elm"]).exit_code == 0
    write_file("data/accepted.bin", backup)
    expect night(oak) == stopped(2, "data: changes/ has a batch that's newer than accepted.bin")

    write_file("data/accepted.bin", backup[..backup.size - 1])
    expect night(oak) == stopped(2, "data: accepted.bin is damaged")

    remove_file("data/accepted.bin")
    expect night(oak) == stopped(2, "data: it has changes/ or reports/, but no accepted.bin")
  })
}

test "damage to any byte of the accepted set is noticed" with scenarios {
  after_night(oak, () => {
    whole = scenarios.read_file_bytes("data/accepted.bin") else panic("it was saved")
    for at in 0..whole.size {
      write_file("data/accepted.bin", concat([whole[..at], [whole[at] ^ 1], whole[at + 1..]]))
      expect run_command("in data") == stopped(2, "data: accepted.bin is damaged")
    }
  })
}

test "an accepted set that was saved without a checksum is still read" with scenarios {
  after_night(oak, () => {
    write_file("data/accepted.bin", store.without_trailer(1, samples.roster_of(oak)))
    expect night(oak) == CommandResult { stdout: "no changes\n" }
  })
}

// What the version before --per-school saved after accepting `oak`, in base64.
const oak_without_tally =
  "gial+MWBtpJsgthdQ9FCUzHAtz+CJHPCqmBhQ09ha4LYXUPRQkMxwIrWgiRzwqqhAthdQ9FCUzHAtz9hQ0FydILY"
    + "XUPRQlAxwIIOgiRzwqqhAthdQ9FCUzHAtz9jQ0FubkNMZWVBM4LYXUPRQlAywIIOgiRzwqqhAthdQ9FCUzHAtz9j"
    + "QkJvQ0l0b0E0gthdQ9FCRTHAUKmCJHPCqqIC2F1D0UJDMcCK1kJQMcCCDmCC2F1D0UJFMsBQqYIkc8KqogLYXUPR"
    + "QkMxwIrWQlAywIIOYAFfLYQ4AGNyYzMy"

test "an accepted set that was saved without a tally of withdrawals is still read" with scenarios {
  after_night(oak, () => {
    write_file("data/accepted.bin", codec.from_base64(oak_without_tally) else panic("it's base64"))
    expect night(oak[..5])
      == CommandResult { stdout: "changes/000002: 0 to add, 0 to change, 1 to withdraw\n" }
  })
}

// What the last version with only a tally saved after withdrawing a third pupil from `oak`.
const oak_with_only_tally =
  "g5ZhJqX4xWJCUzEBgbaSbILYXUPRQlMxwLc/giRzwqpgYUNPYWuC2F1D0UJDMcCK1oIkc8KqoQLYXUPRQlMxwLc/"
    + "YUNBcnSC2F1D0UJQMcCCDoIkc8KqoQLYXUPRQlMxwLc/Y0NBbm5DTGVlQTOC2F1D0UJQMsCCDoIkc8KqoQLYXUPR"
    + "QlMxwLc/Y0JCb0NJdG9BNILYXUPRQkUxwFCpgiRzwqqiAthdQ9FCQzHAitZCUDHAgg5ggthdQ9FCRTLAUKmCJHPC"
    + "qqIC2F1D0UJDMcCK1kJQMsCCDmACJdWPSQBjcmMzMg=="

test "a school that was waiting under an earlier version keeps its code" with scenarios {
  after_night(oak, () => {
    set_thresholds("")
    write_file(
      "data/accepted.bin",
      codec.from_base64(oak_with_only_tally) else panic("it's base64"),
    )
    rows = oak[..5] + ["schools S2,Elm"]
    expect code_in(per_school(rows)) == "1700f17a20f74f06"
    expect per_school(rows, ["1700f17a20f74f06"])
      == CommandResult { stdout: "changes/000004: 0 to add, 0 to change, 1 to withdraw\n" }
  })
}

test "each office gets its own problems, until they're mended" with scenarios {
  header = "\u{feff}file,line,id,details,problem\r\n"
  after_night(oak, () => {
    expect night(oak + ["schools S2,Elm", "pupils P3,S2,Cy,,5"]) == CommandResult {
      exit_code: 1,
      stdout: "changes/000002: 1 to add, 0 to change, 0 to withdraw\nreports/: 1 problem\n",
    }

    expect read_file("data/reports/district.csv") == header
    expect read_file("data/reports/school-S1.csv") == header
    expect read_file("data/reports/school-S2.csv")
      == "{header}pupils.csv,4,P3,Cy 5,held back: family_name is blank\r\n"

    expect night(oak + ["schools S2,Elm", "pupils P3,S2,Cy,Fox,5"])
      == CommandResult { stdout: "changes/000003: 1 to add, 0 to change, 0 to withdraw\n" }
    expect read_file("data/reports/school-S2.csv") == header
  })
}

test "a school that vanishes stops the night, unless that's allowed" with scenarios {
  after_night(oak + ["schools S2,Elm", "pupils P3,S2,Cy,Fox,5"], () => {
    cut = oak + ["schools S2,Elm", "classes C2,S1,Music"]
    expect night(cut) == CommandResult {
      exit_code: 3,
      stdout: "school S2 has no rows left in pupils.csv: 1 missing\n",
      stderr: "roster: nothing was accepted: a school has vanished. "
        + "If that's intended, name it with --allow-vanished\n",
    }

    expect night(cut, "--allow-vanished S2").stdout
      == "changes/000002: 1 to add, 0 to change, 1 to withdraw\n"
  })
}

test "the exporter's counts show a table that was cut between lines" with scenarios {
  after_night(oak, () => {
    expect night(oak, "--counts n.csv") == stopped(3, "nothing was accepted: n.csv: it's missing")

    write_file("n.csv", oak_counts)
    expect night(oak[..5], "--counts n.csv")
      == stopped(3, "nothing was accepted: n.csv: it says enrollments.csv has 2 rows, but it has 1")
    expect night(oak, "--counts n.csv") == CommandResult { stdout: "no changes\n" }
  })
}

fn report_rows(name: Str) -> List<List<Text>> {
  csv.rows(read_file("data/reports/{name}") else panic("it was written"), ',')[1..]
}

fn code_in(result: CommandResult) -> Text { result.stderr.words().last() else panic("it's shown") }

test "removals above the threshold wait, with all else, until they're confirmed" with scenarios {
  after_night(oak, () => {
    set_thresholds("S1,1")
    without_bo = oak.filter(row => not row.contains("P2")) + ["classes C2,S1,Music"]
    asked = night(without_bo)
    expect asked == CommandResult {
      exit_code: 4,
      stdout: "school S1 would lose 2 of its 6 records, and its threshold is 1\n",
      stderr: "roster: nothing was accepted: check reports/withdrawals-to-confirm.csv, "
        + "and then run again with --confirm {code_in(asked)}\n",
    }

    // A spreadsheet could take E2 for a number, so it's marked as text.
    expect report_rows("withdrawals-to-confirm.csv") == [
      ["S1", "enrollments.csv", "'E2", "class C1 pupil P2"],
      ["S1", "pupils.csv", "P2", "Bo Ito 4"],
    ]

    expect night(without_bo, "--confirm yes") == asked
    expect night(without_bo, "--confirm {code_in(asked)}")
      == CommandResult { stdout: "changes/000002: 1 to add, 0 to change, 2 to withdraw\n" }
    expect read_file("data/reports/withdrawals-to-confirm.csv") is none
  })
}

test "every code counts, and those that fit nothing are ignored" with scenarios {
  (first, last) = each(("--confirm no", ""), ("", "--confirm no"))
  after_night(oak, () => {
    set_thresholds("")
    code = code_in(night(oak[..5]))
    expect night(oak[..5], "{first} --confirm {code} {last}")
      == CommandResult { stdout: "changes/000002: 0 to add, 0 to change, 1 to withdraw\n" }
  })
}

test "allowing a school to vanish doesn't confirm its removals" with scenarios {
  after_night(oak, () => {
    asked = night([], "--allow-vanished S1")
    expect asked.exit_code == 4
    expect night([], "--confirm {code_in(asked)}").exit_code == 3
    expect night([], "--allow-vanished S1 --confirm {code_in(asked)}").stdout
      == "changes/000002: 0 to add, 0 to change, 6 to withdraw\n"
  })
}

test "thresholds that can't be read stop the night" with scenarios {
  after_night(oak, () => {
    set_thresholds("S1,lots")
    expect night(oak)
      == stopped(2, "thresholds.csv: line 2: expected a count like 25, or 0% to 100%")
  })
}

// Loads every batch in order, as the learning software would.
fn loaded() -> model.Records {
  var records = model.Records()
  paths = scenarios.main_host().edit_disk(disk => disk.files.keys())
  for path in paths.filter(name => name.starts_with("data/changes/")).sorted() {
    text = read_file(path) else panic("it was listed")
    expect model.load(edit records, path.cut_last('/').1 else panic("it's in a folder"), text)
  }

  records
}

fn run_args(arguments: [Text]) -> CommandResult { run_command(shlex.join(arguments)) }

fn allowing(schools: [Text]) -> List<Text> { schools.map(school => "--allow-vanished={school}") }

fn allowed_by(command: [Text]) -> List<Text> {
  command.filter_map(word => word.strip_prefix("--allow-vanished=").map(id => copy id))
}

// All that a DATA folder holds, by each file's path inside it.
fn saved_files(folder: Str = "data") -> Map<Text, List<u8>> {
  scenarios.main_host().edit_disk(
    disk => Map.of_pairs(
      disk.files.filter_map((path, bytes) => ("{try path.strip_prefix("{folder}/")}", bytes))
    )
  )
}

// If the model finds a second header, checks that the run stops for it, and changes nothing.
fn stops_for_header(command: [Text], files: Map<Text, List<u8>>) -> Bool {
  (table, line) = model.second_header(files) else return false
  untouched = saved_files()
  expect run_args(command)
    == stopped(3, "nothing was accepted: {table}.csv: line {line} is a second header")
  expect saved_files() == untouched
  true
}

// If the model says that schools have vanished, checks that the run stops for just those, and
// changes nothing. Returns the options that let them go.
fn pass_vanished(command: [Text], gone: [(Text, Text, Int)]) -> List<Text> {
  if gone.is_empty() { return [] }

  untouched = saved_files()
  result = run_args(command)
  expect result.exit_code == 3 and saved_files() == untouched
  expect result.stdout.lines().map(line => copy line) == gone.map(
    ((
      table,
      school,
      missing,
    )) => "school {school} has no rows left in {table}.csv: {missing} missing"
  )

  allowing(gone.map(((_, school, _)) => school))
}

// If the model says that schools would lose too much, checks that the run stops for just those,
// lists every withdrawal and changes only the reports. Returns the code that it shows.
fn pass_thresholds(command: [Text], excesses: [Text], withdrawals: [(Text, Text, Text)]) -> Text? {
  if excesses.is_empty() { return none }

  untouched = without_reports(saved_files())
  result = run_args(command)
  expect result.exit_code == 4 and without_reports(saved_files()) == untouched
  expect result.stdout.lines().map(line => copy line) == excesses
  expect report_rows("withdrawals-to-confirm.csv")
      .map(row => (row[0], row[1], row[2]))
      .map(((school, file, id)) => (unmarked(school), "{file.trim_suffix(".csv")}", unmarked(id)))
      .sorted()
    == withdrawals.sorted()

  code_in(result)
}

fn without_reports(files: Map<Text, List<u8>>) -> Map<Text, List<u8>> {
  files.filter((path, _) => not path.starts_with("reports/"))
}

// A report marks a cell that a spreadsheet would convert. No generated cell has a ' of its own.
fn unmarked(cell: Str) -> Text { cell.trim_prefix("'") }

fn list_name(office: Text?) -> Text { school_file("school", office else return "district.csv") }

fn school_file(prefix: Str, school: Str) -> Text {
  name = school.percent_encode()
  suffix = if name.size > 100 { "-{codec.hex(sha256.sha256(school))}" } else { "" }
  "{prefix}-{name.first_bytes(100)}{suffix}.csv"
}

// Checks that reports/ has just these lists, that each has just these entries, and that every entry
// gives a reason.
fn expect_reports(lists: Map<Text?, List<List<Text>>>, others: [Text]) {
  names = saved_files().keys().filter_map(path => path.strip_prefix("reports/").map(s => copy s))
  expect names.sorted() == (lists.keys().map(list_name) + others).sorted()
  for office, entries in lists {
    rows = report_rows(list_name(office))
    expect rows.map(row => row[..4].map(unmarked)).sorted() == entries.sorted()
    expect rows.all(row => row[4].cut_text(": ").1 is some(reason) and not reason.is_blank())
  }
}

fn skip_options(grades: [Text]) -> List<Text> { grades.map(grade => "--skip-grade={grade}") }

// What a night is given. `limits` has the rows of thresholds.csv.
data Input {
  files: Map<Text, List<u8>>,
  limits: List<(Text, Text)> = [],
  allowed: List<Text> = [],
  skipped: List<Text> = [],
}

fn input_of(drawn: generated.Night, skipped: List<Text> = []) -> Input {
  Input { files: drawn.files(), limits: drawn.thresholds(), skipped }
}

fn Input.write(self, folder: Str = "data") {
  for table, bytes in @files { write_file("in/{table}.csv", bytes) }
  set_thresholds(@limits.map(((id, limit)) => "{id},{limit}").join("\n"), folder)
}

// What the model carries from one run to the next.
data Expected { records: model.Records, stranded: List<Text> = [] }

// Writes the input, and checks what stops the night before its thresholds do. Returns a command
// that gets past that, or none if there isn't one. `codes` are given only in those checks.
fn Expected.begin_night(self, input: Input, options: [Text], codes: [Text]) -> List<Text>? {
  input.write()
  command = ["in", "data"] + options + allowing(input.allowed) + skip_options(input.skipped)
  if stops_for_header(command, input.files) { return none }

  tonight = model.read(input.files, input.skipped)
  gone = model.vanished(@records, tonight, input.allowed, @stranded)
  command + pass_vanished(command + confirming(codes), gone)
}

// Checks that the batches add up to `after`, once `command` has been accepted.
fn Expected.accept(edit self, after: model.Records, tonight: model.Export, command: [Text]) {
  expect loaded() == after
  @stranded = model.stranded_after(@records, after, tonight, allowed_by(command), @stranded)
  @records = after
}

// Runs each night with its own skipped grades, and checks it against the model.
fn follow_model(nights: generated.Nights, skips: [Skips; 3]) {
  after_night(district, () => {
    // The last code stays on the command line, as if it had been left in the nightly job.
    var expected = Expected { records: records_of(district) }, code = "none"
    for at, drawn in nights {
      input = Input { ..input_of(drawn, skips[at].grades()), allowed: drawn.allowed() }
      command = expected.begin_night(input, [], [code]) else continue

      (before, tonight) = (expected.records, model.read(input.files, input.skipped))
      after = model.after_night(before, tonight)
      excesses = model.excesses(input.limits, before, after).values()
      withdrawals = model.withdrawals(before, after)
      lists = model.problem_lists(before, tonight)
      if pass_thresholds(command + confirming([code]), excesses, withdrawals) is some(shown) {
        expect_reports(lists, ["withdrawals-to-confirm.csv"])
        code = shown
      }

      result = run_args(command + confirming([code]))
      expect result.exit_code == if model.is_clean(tonight, after) { 0 } else { 1 }
      expected.accept(after, tonight, command)
      expect_reports(lists, [])

      untouched = without_reports(saved_files())
      again = run_args(command)
      expect again.stdout.starts_with("no changes\n") and again.exit_code == result.exit_code
      expect without_reports(saved_files()) == untouched
    }
  })
}

test "each night goes as a plain model expects" (nights: generated.Nights) with scenarios {
  set_time_limit(120s)
  follow_model(nights, [Skips { picks: [false; 3] }; 3])
}

test "nights that skip grades go as a plain model expects" (
  nights: generated.Nights,
  skips: [Skips; 3],
) with scenarios {
  set_time_limit(120s)
  follow_model(nights, skips)
}

test "skipping grades that no row has changes nothing" (nights: generated.Nights) with scenarios {
  set_time_limit(120s)
  after_night(district, () => {
    expect run_command("in plain").exit_code == 0
    for drawn in nights {
      input_of(drawn).write()
      input_of(drawn).write("plain")

      // An accepted pupil may still have one of them.
      unused = Skips { picks: [true; 3] }.grades()
        .filter(grade => not model.read(drawn.files()).has_grade(grade))
      options = allowing(["0", "1", "2"])
      expect run_args(["in", "data"] + options + skip_options(unused))
        == run_args(["in", "plain"] + options)
      expect saved_files() == saved_files("plain")
    }
  })
}

const second_night: List<Text> = district[..8] + ["pupils 2,0,Cy,Fox,5", "enrollments 3,0,2"]
const third_night: List<Text> = district + ["classes 2,0,Music"]

fn records_of(rows: [Text]) -> model.Records {
  model.after_night(Map(), model.read(generated.files(rows)))
}

test "whatever fails, a batch is whole, and the next night builds on it" with scenarios {
  set_time_limit(120s)
  after_night(district, () => {
    write_export(second_night)
    result = simulate(() => run_command("in data"))
    if result.exit_code == 0 {
      scenarios.power_loss()
      expect loaded() == records_of(second_night)
    }

    expect loaded() == records_of(district) or loaded() == records_of(second_night)
    expect night(third_night).exit_code == 0
    scenarios.power_loss()
    expect loaded() == records_of(third_night)
  })
}

test "whatever fails on the first night, it can be run again" with scenarios {
  set_time_limit(120s)
  scenarios.run(main, autostart: false, () => {
    write_export(district)
    _ = simulate(() => run_command("in data"))
    expect night(district).exit_code == 0
    expect loaded() == records_of(district)
  })
}

test "two runs at once act as if one ran after the other" with scenarios {
  set_time_limit(120s)
  after_night(district, () => {
    write_export(second_night, "second")
    write_export(third_night, "third")
    scenarios.check_concurrent("second data", "third data")
  })
}

test "an export that's cut at any byte withdraws nothing unasked" with scenarios {
  table = each(Table.all)
  whole = file_of(table, oak)
  after_night(oak, () => {
    set_thresholds("")
    for size in 0..whole.size {
      write_file("in/{table.file_name()}", whole[..size])
      result = run_command("in data")
      expect result.exit_code is 3 | 4 or result.stdout.starts_with("no changes\nreports/")
    }
  })
}

test "with the exporter's counts, every cut stops the night, whatever else is allowed"
    with scenarios {
  table = each(Table.all)
  whole = file_of(table, oak)
  after_night(oak, () => {
    set_thresholds("*,100%")
    write_file("n.csv", oak_counts)
    untouched = saved_files()
    for size in 0..whole.size {
      write_file("in/{table.file_name()}", whole[..size])
      expect run_command("in data --counts n.csv --allow-vanished S1").exit_code == 3
      expect saved_files() == untouched
    }
  })
}

test "a threshold for an unknown school gets a warning" with scenarios {
  after_night(oak, () => {
    set_thresholds("*,5\nS1,1\nS01,1")
    expect night(oak) == CommandResult {
      stdout: "no changes\n",
      stderr: "roster: thresholds.csv names an unknown school: S01\n",
    }
  })
}

fn expect_output(result: CommandResult, exit_code: Int, lines: [Str]) {
  expect result.stdout == "{lines.join("\n")}\n"
  expect result.exit_code == exit_code
}

// Checks the wording of standard error, and returns each waiting school's code.
fn school_codes(result: CommandResult) -> Map<Text, Text> {
  var codes = Map<Text, Text>()
  for line in result.stderr.lines() {
    if line.starts_with("roster: thresholds.csv names an unknown school") { continue }
    school = line.trim_prefix("roster: school ").cut_text(": check").0
    codes[school] = line.last_bytes(16)
    expect line
      == "roster: school {school}: check reports/waiting-{school.percent_encode()}.csv, "
        + "and then run again with --confirm {codes[school]}"
  }

  codes
}

test "a school waits for several nights while the others go ahead" with scenarios {
  first = ash_and_birch[..8] + [
    "pupils A3,A,Cy,Orr,4",
    "pupils B3,B,Flo,Day,4",
    "enrollments E1,CA,A1",
    "enrollments E2,CA,A2",
    "enrollments E3,CB,B1",
    "enrollments E4,CB,B2",
    "enrollments E5,CA,B3",
  ]
  scenarios.run(main, autostart: false, () => {
    set_thresholds("A,20%\nB,2")
    expect night(first, "--per-school")
      == CommandResult { stdout: "changes/000001: 15 to add, 0 to change, 0 to withdraw\n" }

    var rows = edited(first, ["pupils A2", "pupils B2", "enrollments E2", "enrollments E4"])
    rows = edited(rows, ["pupils A1,A,Anne,Lee,3"])
    rows += ["pupils A4,A,Gil,Poe,3", "pupils B4,B,Hal,Ng,3", "enrollments E6,CA,A4"]
    second = night(rows, "--per-school")
    expect school_codes(second).keys() == ["A"]
    expect_output(second, 5, [
      "school A would lose 2 of its 8 records, and its threshold is 20%",
      "changes/000002: 1 to add, 0 to change, 2 to withdraw",
      "waiting: 2 to add, 1 to change, 2 to withdraw",
    ])

    again = night(rows, "--per-school --confirm 0000000000000000 --confirm 1111111111111111")
    expect again.stderr == second.stderr
    expect_output(again, 5, [
      "school A would lose 2 of its 8 records, and its threshold is 20%",
      "no changes",
      "waiting: 2 to add, 1 to change, 2 to withdraw",
    ])

    rows = edited(rows, ["pupils A3,B,Cy,Orr,4", "pupils B3", "enrollments E5"])
    rows += ["enrollments E7,CB,A4", "enrollments E8,CB,B4"]
    third = night(rows, "--per-school")
    ash = "school A would lose 3 of its 8 records, and its threshold is 20%"
    expect school_codes(third).keys() == ["A"]
    expect_output(third, 5, [
      ash,
      "changes/000003: 1 to add, 0 to change, 0 to withdraw",
      "waiting: 3 to add, 2 to change, 4 to withdraw",
    ])

    rows += ["schools C,Cedar", "pupils B5,B,Ivy,,3"]
    whole = night(edited(rows, ["pupils B1", "enrollments E3"]))
    birch = "school B would lose 3 of its 7 records, and its threshold is 2"
    expect whole.stderr.contains("withdrawals-to-confirm.csv")
    expect_output(whole, 4, [ash, birch])

    fourth = run_command("in data --per-school")
    expect school_codes(fourth).keys() == ["A", "B"]
    expect_output(fourth, 5, [
      ash,
      birch,
      "changes/000004: 1 to add, 0 to change, 0 to withdraw",
      "waiting: 3 to add, 2 to change, 6 to withdraw",
      "reports/: 1 problem",
    ])

    fifth = night(rows.filter(row => not row.contains(",CB,")), "--per-school")
    expect fifth.stderr.contains("vanished")
    expect_output(fifth, 3, ["school B has no rows left in enrollments.csv: 2 missing"])

    sixth = night(rows + ["pupils A2,A,Bo,Kim,3", "enrollments E2,CA,A2"], "--per-school")
    expect_output(sixth, 1, [
      "changes/000005: 3 to add, 2 to change, 2 to withdraw",
      "reports/: 1 problem",
    ])
  })
}

// Runs `scene` once Ash and Birch have been accepted, with every removal needing a code.
fn with_ash_and_birch(scene: fn()) {
  after_night(ash_and_birch, () => {
    set_thresholds("")
    scene()
  })
}

fn confirming(codes: [Text]) -> List<Text> { codes.map(code => "--confirm={code}") }

fn per_school(rows: [Text], codes: List<Text> = []) -> CommandResult {
  night(rows, "--per-school {confirming(codes).join(" ")}")
}

test "a school's code outlasts other schools' batches, and a new order of rows" with scenarios {
  rows = edited(ash_and_birch, ["pupils A1", "pupils A2", "pupils A3,A,Cy,Orr,4", "enrollments N1"])
  with_ash_and_birch(() => {
    asked = per_school(rows)

    // A2 is back for one night, whose batch puts it ahead of A1 in the accepted set.
    expect per_school(rows + ["pupils A2,A,Bo,Kim,3", "enrollments N4,CB,A2"]).exit_code == 5
    set_thresholds("B,1")
    later = rows.reversed() + ["classes CX,A,Chess"]
    expect per_school(later).stderr == asked.stderr
    expect per_school(later, [code_in(asked)])
      == CommandResult { stdout: "changes/000004: 2 to add, 0 to change, 3 to withdraw\n" }
    expect read_file("data/reports/waiting-A.csv") is none
  })
}

test "a school's code is spent, however its withdrawals were written" with scenarios {
  way = each("own code", "district's code", "higher threshold")
  rows = edited(ash_and_birch, ["pupils A2"])
  with_ash_and_birch(() => {
    code = code_in(per_school(rows))
    if way == "higher threshold" { set_thresholds("A,1") }
    written = match way {
      "own code" => per_school(rows, [code])
      "district's code" => night(rows, "--confirm {code_in(night(rows))}")
      else => night(rows)
    }

    expect_output(written, 0, ["changes/000002: 0 to add, 0 to change, 1 to withdraw"])
    set_thresholds("")
    expect night(ash_and_birch).exit_code == 0
    again = per_school(rows, [code])
    expect again.exit_code == 5
    expect per_school(rows, [code, code_in(again)]).exit_code == 0
  })
}

test "a school's code stays spent if the school closes and opens again" with scenarios {
  after_night(oak, () => {
    closing = "--per-school --allow-vanished S1"
    code = code_in(night([], closing))
    expect night([], "{closing} --confirm {code}").exit_code == 0
    expect night(oak).exit_code == 0
    expect night([], "{closing} --confirm {code}").exit_code == 5
  })
}

const art_and_band: List<Text> = [
  "schools A,Ash",
  "schools B,Birch",
  "classes C1,A,Art",
  "classes C2,A,Band",
  "pupils P1,A,Ann,Lee,3",
  "pupils P2,A,Bo,Kim,3",
  "enrollments N1,C1,P1",
  "enrollments N2,C2,P2",
]

test "a school's code is spent once another school has made its withdrawal" with scenarios {
  at_ash = art_and_band + ["classes C3,B,Chess", "enrollments N3,C3,P1"]
  at_birch = edited(at_ash, ["classes C2,B,Band"])
  dropped = edited(at_ash, ["enrollments N2"])
  after_night(at_ash, () => {
    set_thresholds("A,0\nB,5")

    // Earlier versions showed this code too, and a school may still be waiting with it.
    code = code_in(per_school(dropped))
    expect code == "7c4617f31fa0fefd"

    for rows in [at_birch, edited(at_birch, ["enrollments N2"]), at_ash] {
      expect per_school(rows).exit_code == 0
    }

    again = per_school(dropped, [code])
    expect again.exit_code == 5 and code_in(again) != code
    expect per_school(dropped, [code_in(again)])
      == CommandResult { stdout: "changes/000005: 0 to add, 0 to change, 1 to withdraw\n" }
  })
}

type Side = ash | birch

fn Side.id(self) -> Text {
  if self == :ash { "A" } else { "B" }
}

// Which school has a pupil, a class and an enrollment tonight, if either does. The enrollment NY
// goes wherever its class does.
data Whereabouts { pupil: Side?, class: Side?, enrollment: Side?, is_confirmed: Bool }

fn Whereabouts.rows(self) -> List<Text> {
  var rows = ash_and_birch
  if @pupil is some(side) { rows.push("pupils PX,{side.id()},Cy,Orr,4") }
  if @enrollment is some(side) { rows.push("enrollments NX,C{side.id()},A1") }
  if @class is some(side) {
    rows += ["classes CY,{side.id()},Yoga", "enrollments NY,CY,A1"]
  }

  rows
}

test "a code fits until its school or one of its records has a withdrawal, and never after" (
  nights: [Whereabouts; 12],
) with scenarios {
  set_time_limit(120s)
  with_ash_and_birch(() => {
    var live = Map<(Text, List<Text>), Text>(), spent = List<Text>()
    for drawn in nights {
      (before, after) = (loaded(), records_of(drawn.rows()))
      shown = school_codes(night(drawn.rows(), "--per-school {confirming(spent).join(" ")}"))
      expect shown.keys() == model.excesses([], before, after).keys()
      for school, code in shown {
        leaving = model.own_records(before, school).keys().filter(name => not after.has(name))
        expect live.get_or_insert((school, leaving.sorted()), code) == code
      }

      if drawn.is_confirmed {
        expect run_args(["in", "data", "--per-school"] + confirming(shown.values())).exit_code == 0
        spent += live.filter_map(((school, leaving), code) => {
          if shown.has(school) or leaving.any(name => before.has(name) and not after.has(name)) {
            code
          } else {
            none
          }
        })

        live.retain((_, code) => not spent.has(code))
      }
    }
  })
}

test "neither kind of code stands in for the other" with scenarios {
  rows = edited(ash_and_birch, ["pupils A2"])
  with_ash_and_birch(() => {
    (whole, own) = (night(rows), per_school(rows))
    expect (whole.exit_code, own.exit_code) == (4, 5)
    expect per_school(rows, [code_in(whole)]) == own
    expect read_file("data/reports/withdrawals-to-confirm.csv") is none
    expect night(rows, "--confirm {code_in(own)}") == whole
    expect read_file("data/reports/waiting-A.csv") is none
  })
}

test "what's left of a school's confirmed withdrawals gets a new code" with scenarios {
  rows = edited(ash_and_birch, ["pupils B1", "enrollments N2", "enrollments N3"])
    + ["enrollments N4,CB,B2"]
  with_ash_and_birch(() => {
    codes = school_codes(per_school(rows))
    expect_output(per_school(rows, [codes["B"]]), 5, [
      "school A would lose 1 of its 6 records, and its threshold is 0",
      "changes/000002: 1 to add, 0 to change, 1 to withdraw",
      "waiting: 0 to add, 0 to change, 2 to withdraw",
    ])

    rest = per_school(rows, codes.values())
    expect school_codes(rest).keys() == ["B"]
    expect per_school(rows, [code_in(rest)])
      == CommandResult { stdout: "changes/000004: 0 to add, 0 to change, 1 to withdraw\n" }
  })
}

test "two schools that wait for each other go ahead once both codes are given" with scenarios {
  rows = edited(ash_and_birch, [
    "classes CA",
    "classes CB",
    "classes CX,A,Chess",
    "classes CY,B,Yoga",
    "enrollments N1,CY,A1",
    "enrollments N2,CY,B1",
    "enrollments N3,CX,B2",
  ])
  with_ash_and_birch(() => {
    codes = school_codes(per_school(rows))
    expect school_codes(per_school(rows, [codes["A"]])).values() == [codes["B"]]
    expect school_codes(per_school(rows, [codes["B"]])).values() == [codes["A"]]
    expect per_school(rows, codes.values())
      == CommandResult { stdout: "changes/000004: 0 to add, 3 to change, 2 to withdraw\n" }
  })
}

test "a school with a long id is shown its code, and its list's real name" with scenarios {
  id = "é /".repeat(400)
  (school, art, band) = ("schools {id},Oak", "classes C1,{id},Art", "classes C2,{id},Band")
  after_night([school, art, band], () => {
    set_thresholds("")
    asked = per_school([school, art])
    name = asked.stderr.cut_text(": check ").1 else panic("it's shown")
    expect read_file("data/{name.cut(',').0}") is not none
    expect per_school([school, art], [code_in(asked)]).exit_code == 0
  })
}

test "whatever fails, a school goes on waiting, and another's code is spent once" with scenarios {
  set_time_limit(120s)
  birch_only = edited(ash_and_birch, ["enrollments N3", "enrollments N4,CB,B1"])
  rows = edited(birch_only, ["pupils A2"])
  with_ash_and_birch(() => {
    codes = school_codes(per_school(rows))
    _ = simulate(() => run_command("in data --per-school --confirm {codes["B"]}"))
    expect school_codes(per_school(rows, [codes["B"]])).values() == [codes["A"]]
    expect loaded() == records_of(birch_only)

    expect night(ash_and_birch + ["enrollments N4,CB,B1"]).exit_code == 0
    expect school_codes(per_school(rows, codes.values())).keys() == ["B"]
  })
}

test "two schools that confirm at once act as if one went after the other" with scenarios {
  set_time_limit(120s)
  rows = edited(ash_and_birch, ["pupils A2", "enrollments N3", "enrollments N4,CB,B1"])
  with_ash_and_birch(() => {
    codes = school_codes(per_school(rows))
    scenarios.check_concurrent(
      "in data --per-school --confirm {codes["A"]}",
      "in data --per-school --confirm {codes["B"]}",
    )
  })
}

fn expect_waiting_list(school: Str, entries: [model.WaitingEntry]) {
  rows = report_rows(school_file("waiting", school)).map(row => row.map(unmarked))
  expect rows.size == entries.size
  expect entries.all(entry => rows.any(row => {
    row[..4] == entry.cells and entry.reasons.any(reason => row[4].contains(reason))
  }))

  // That's withdraw, change and then add.
  expect rows.map(row => row[0]).reversed().is_sorted()
}

// Runs one export with --per-school until no school waits, and checks each run against the model.
// The second run repeats the first, and each later one adds the code of a school that `order`
// picks.
fn Expected.confirm_one_by_one(edit self, input: Input, order: [Pick]) {
  // Only the first run may find that a school has vanished.
  var command = @begin_night(input, ["--per-school"], []) else return
  tonight = model.read(input.files, input.skipped)
  whole = model.after_night(@records, tonight)

  var confirmed = Map<Text, Set<Text>>()
  for round in 0..20 {
    before = @records
    leaving = Map.of(model.withdrawals(before, whole), ((school, _, _)) => {
      (school, Set.of(model.own_records(before, school).keys().filter(name => not whole.has(name))))
    })

    over = model.excesses(input.limits, before, whole)
      .filter((id, _) => confirmed.get(id) != leaving[id])
    split = model.set_aside(before, whole, over.keys())

    result = run_args(command)
    after = split.written
    @accept(after, tonight, command)
    expect over.keys().all(id => model.own_records(after, id) == model.own_records(before, id))

    (lists, waits) =
      (model.problem_lists(before, tonight), model.waiting_lists(before, whole, split))
    expect_reports(lists, waits.keys().map(school => school_file("waiting", school)))
    for school, entries in waits { expect_waiting_list(school, entries) }

    codes = school_codes(result)
    expect codes.keys() == over.keys()
    if over.is_empty() {
      expect result.exit_code == if model.is_clean(tonight, whole) { 0 } else { 1 }
      expect after == whole
      return
    }

    lines = result.stdout.lines().map(line => copy line)
    expect result.exit_code == 5 and lines[..over.size] == over.values()
    expect lines[over.size].ends_with(
      if after == before { "no changes" } else { ": {model.summary(before, after)}" }
    )
    expect lines[over.size + 1] == "waiting: {model.summary(after, whole)}"

    if round == 0 { continue }
    chosen = over.keys()[Int(order[round % order.size]) % over.size]
    confirmed[chosen] = leaving[chosen]
    command += confirming([codes[chosen]])
  }

  panic("the schools never stopped waiting")
}

// Starts from `rows`, and confirms each night's schools one by one.
fn follow_model_by_school(rows: [Text], nights: [Input], order: [Pick]) {
  after_night(rows, () => {
    var expected = Expected { records: records_of(rows) }
    for input in nights { expected.confirm_one_by_one(input, order) }
  })
}

// Gives each of the three schools a threshold of `percent` or of nothing.
fn limits_of(is_lenient: [Bool; 3], percent: Int) -> List<(Text, Text)> {
  Pick.all.map(id => ("{Int(id)}", "{if is_lenient[Int(id)] { percent } else { 0 }}%"))
}

test "damaged nights go school by school as a plain model expects" (
  nights: generated.Nights,
  order: [Pick; 3],
) with scenarios {
  set_time_limit(120s)
  follow_model_by_school(district, nights.map(drawn => input_of(drawn)), order)
}

test "schools that share records go one by one as a plain model expects" (
  layouts: [generated.Layout; 2],
  is_lenient: [Bool; 3],
  order: [Pick; 3],
) with scenarios {
  set_time_limit(120s)
  limits = limits_of(is_lenient, 50)
  inputs = layouts.map(layout => Input { files: generated.files(layout.rows()), limits })
  follow_model_by_school(district, inputs, order)
}

test "damaged nights that skip grades go school by school as a plain model expects" (
  nights: generated.Nights,
  skips: [Skips; 3],
  order: [Pick; 3],
) with scenarios {
  set_time_limit(120s)
  inputs = List.filled_by(nights.size, at => input_of(nights[at], skips[at].grades()))
  follow_model_by_school(district, inputs, order)
}

test "schools that share left-out records go one by one as a plain model expects" (
  layouts: [(generated.Layout, Skips); 2],
  order: [Pick; 3],
) with scenarios {
  set_time_limit(120s)
  inputs = layouts.map(((layout, skips)) => Input {
    files: generated.files(layout.rows()),
    skipped: skips.grades(),
  })

  follow_model_by_school(district, inputs, order)
}

// N2 is held for its pupil's sake, and moves with its class to a school that has no enrollments.
const band_moved: List<Text> =
  edited(art_and_band, ["classes C2,B,Band", "pupils P2,A,Bo,,3", "enrollments N2"])

test "a night that moves a held enrollment can be repeated" with scenarios {
  after_night(art_and_band, () => {
    expect_output(night(band_moved), 1, [
      "changes/000002: 0 to add, 1 to change, 0 to withdraw",
      "reports/: 2 problems",
    ])

    untouched = saved_files()
    expect_output(night(band_moved), 1, ["no changes", "reports/: 2 problems"])
    expect saved_files() == untouched
  })
}

test "however classes move while records are held, no school vanishes on a repeat" (
  nights: [generated.Upheaval; 4],
  is_lenient: [Bool; 3],
  order: [Pick; 3],
) with scenarios {
  set_time_limit(120s)
  (rows, limits) = (generated.sparse_district, limits_of(is_lenient, 100))
  inputs = nights.map(drawn => Input { files: generated.files(rows, drawn.edits()), limits })
  follow_model_by_school(rows, inputs, order)
}

fn expect_vanished(result: CommandResult, school: Str) {
  expect_output(result, 3, ["school {school} has no rows left in enrollments.csv: 1 missing"])
}

test "a stranded enrollment stops no later night, until it would be withdrawn" with scenarios {
  after_night(art_and_band, () => {
    expect night(band_moved).exit_code == 1
    expect night(band_moved + ["pupils P3,A,Cy,Orr,4"]).exit_code == 1
    expect night(band_moved).exit_code == 1

    mended = edited(band_moved, ["pupils P2,A,Bo,Kim,3"])
    expect_vanished(night(mended), "B")
    expect night(mended, "--allow-vanished B").exit_code == 0
  })
}

test "a school whose last row really drops out stops the night, though the record is held"
    with scenarios {
  (was_stranded, row) = (each(true, false), each("enrollments N2,C2,P2", "enrollments N2,C2,"))
  after_night(art_and_band, () => {
    if was_stranded { expect night(band_moved).exit_code == 1 }
    expect night(band_moved + [row]).exit_code == 1
    expect_vanished(night(band_moved), "B")
  })
}

test "a school that was let off for one night isn't let off for the next" with scenarios {
  after_night(edited(art_and_band, ["classes C2,B,Band"]), () => {
    expect night(band_moved, "--allow-vanished B").exit_code == 1
    expect_vanished(night(band_moved), "B")
    expect night(band_moved + ["enrollments ???"]).exit_code == 1
    expect_vanished(night(band_moved), "B")
  })
}

test "a night can be repeated if a school's last row has moved away with its class" with scenarios {
  rows = edited(art_and_band, [
    "classes C2,B,Band",
    "pupils P1,A,Ann,,3",
    "enrollments N1",
    "enrollments N2,,P2",
  ])
  after_night(art_and_band, () => {
    expect night(rows).exit_code == 1
    expect_output(night(rows), 1, ["no changes", "reports/: 3 problems"])
  })
}

test "whatever fails while an enrollment is stranded or comes back, the night can be run again"
    with scenarios {
  set_time_limit(120s)
  is_back = each(false, true)
  rows = if is_back { band_moved + ["enrollments N2,C2,P2"] } else { band_moved }
  after_night(art_and_band, () => {
    if is_back { expect night(band_moved).exit_code == 1 }
    write_export(rows)
    _ = simulate(() => run_command("in data"))
    expect night(rows).exit_code == 1
    expect loaded() == records_of(edited(art_and_band, ["classes C2,B,Band"]))
    expect night(band_moved).exit_code == if is_back { 3 } else { 1 }
  })
}

const with_pk: List<Text> = ash_and_birch[..4] + [
  "pupils A1,A,Ann,Lee,3",
  "pupils A2,A,Bo,Kim,PK",
  "pupils A3,A,Cy,Orr,K",
  "pupils A4,A,Gil,Poe,",
  "pupils B1,B,Di,Fox, PK ",
  "pupils B2,B,Ed,Roy,pk",
  "enrollments E1,CA,A1",
  "enrollments E2,CA,A2",
  "enrollments E3,CA,A3",
  "enrollments E4,CB,B1",
]

test "a grade is left out only while it's skipped" with scenarios {
  scenarios.run(main, autostart: false, () => {
    set_thresholds("*,10")
    expect night(with_pk, "--skip-grade PK")
      == CommandResult { stdout: "changes/000001: 10 to add, 0 to change, 0 to withdraw\n" }
    expect night(with_pk, "--skip-grade PK --skip-grade TK")
      == CommandResult { stdout: "no changes\n" }
    expect night(with_pk)
      == CommandResult { stdout: "changes/000002: 4 to add, 0 to change, 0 to withdraw\n" }

    both = "--skip-grade PK --skip-grade pk"
    write_file(
      "n.csv",
      "file,rows\nschools.csv,2\nclasses.csv,2\npupils.csv,6\nenrollments.csv,4\n",
    )
    expect night(with_pk, "{both} --counts n.csv")
      == CommandResult { stdout: "changes/000003: 0 to add, 0 to change, 5 to withdraw\n" }

    var rows = edited(with_pk, [
      "pupils A1,A,Anne,Lee,3",
      "pupils A2,A,Bo,Kim,K",
      "pupils A3,A,Cy,Orr,PK",
      "pupils A5,A,Ivy,Day,3",
      "pupils B1,B,Dinah,Fox,PK",
    ])
    expect night(rows, "--per-school {both}")
      == CommandResult { stdout: "changes/000004: 3 to add, 1 to change, 2 to withdraw\n" }

    rows = edited(rows, ["pupils B2", "pupils B3,B,Flo,Ng,PK", "enrollments E5,CB,B3"])
    expect night(rows, "--skip-grade PK") == CommandResult { stdout: "no changes\n" }
  })
}

test "a blank grade is a wrong argument" with scenarios {
  grade = each("", " \t", "\u{a0}")
  after_night(with_pk, () => {
    untouched = saved_files()
    result = run_args(["in", "data", "--skip-grade", "PK", "--skip-grade", grade])
    expect result.exit_code == 2 and result.stdout == "" and saved_files() == untouched
    expect result.stderr == "roster: --skip-grade: can't be blank (see --help)\n"
  })
}

test "the help describes --skip-grade" with scenarios {
  scenarios.run(main, autostart: false, () => {
    expect run_command("--help").stdout.contains("--skip-grade GRADE")
  })
}

test "a row that's left out shows that its school hasn't vanished" with scenarios {
  after_night(with_pk, () => {
    set_thresholds("*,10")
    expect night(edited(with_pk, ["pupils B2"]), "--skip-grade PK")
      == CommandResult { stdout: "changes/000002: 0 to add, 0 to change, 5 to withdraw\n" }
  })
}

test "a pupil who moves into a skipped grade elsewhere leaves the old school" with scenarios {
  rows = edited(ash_and_birch, ["pupils A1,B,Ann,Lee,PK", "pupils A2,B,Bo,Kim,3"])
  with_ash_and_birch(() => {
    expect_output(night(rows, "--skip-grade PK"), 4, [
      "school A would lose 2 of its 6 records, and its threshold is 0",
    ])
  })
}

test "leaving out accepted records needs confirming, like any other removal" with scenarios {
  is_per_school = each(false, true)
  options = "--skip-grade PK {if is_per_school { "--per-school" } else { "" }}"
  rows = edited(ash_and_birch, ["pupils A1,A,Ann,Lee,PK"])
  with_ash_and_birch(() => {
    before = loaded()
    asked = night(rows, options)
    expect asked.exit_code == (if is_per_school { 5 } else { 4 }) and loaded() == before
    expect night(rows, "{options} --confirm {code_in(asked)}")
      == CommandResult { stdout: "changes/000002: 0 to add, 0 to change, 2 to withdraw\n" }
    expect read_file("data/changes/000002/02-withdraw-pupils.csv")
      == file_of(:pupils, ["pupils A1,A,Ann,Lee,3"])
  })
}

test "a pupil who's left out stays as they were while another school waits" with scenarios {
  rows = edited(ash_and_birch, ["pupils B1,B,Di,Fox,PK"])
  after_night(ash_and_birch, () => {
    set_thresholds("B,1")
    expect_output(night(rows, "--per-school --skip-grade PK"), 5, [
      "school A would lose 1 of its 6 records, and its threshold is 0",
      "no changes",
      "waiting: 0 to add, 0 to change, 2 to withdraw",
    ])

    expect report_rows("waiting-B.csv")
      == [["withdraw", "pupils.csv", "B1", "Di Fox 3", "waits for enrollment N2"]]
  })
}

// What's saved after a withdrawal and a stranding, so that every field is in use.
const band_moved_saved =
  "hQsET16WYSal+MWDRg2uKEayYkFBAmKC2F1D0UJQM8CCDgICYYLYXUPRQk4ywFCpYkFBAYG2knCC2F1D0UFBwLc/"
    + "giRzwqpgYUNBc2iC2F1D0UFCwLc/giRzwqpgYUVCaXJjaILYXUPRQkMxwIrWgiRzwqqhAthdQ9FBQcC3P2FDQXJ0"
    + "gthdQ9FCQzLAitaCJHPCqqEC2F1D0UFCwLc/YURCYW5kgthdQ9FCUDHAgg6CJHPCqqEC2F1D0UFBwLc/Y0NBbm5D"
    + "TGVlQTOC2F1D0UJOMcBQqYIkc8KqogLYXUPRQkMxwIrWQlAxwIIOYILYXUPRQlAywIIOgiRzwqqhAthdQ9FBQcC3"
    + "P2NCQm9DS2ltQTOC2F1D0UJOMsBQqYIkc8KqogLYXUPRQkMywIrWQlAywIIOYAKrIAG9AGNyYzMy"

test "accepted.bin keeps its format, and a code that depends on all of its history" with scenarios {
  after_night(art_and_band + ["pupils P3,A,Cy,Orr,4"], () => {
    expect night(band_moved).exit_code == 1
    expect scenarios.read_file_bytes("data/accepted.bin") == codec.from_base64(band_moved_saved)

    set_thresholds("")
    expect night(band_moved + ["pupils P3,B,Cy,Orr,4"]).exit_code == 1
    expect code_in(night(band_moved, "--per-school --allow-vanished B")) == "af24ddbc5b1f176a"
  })
}

test "a week of nights meets each safeguard in turn" with scenarios {
  scenarios.run(main, autostart: false, () => {
    set_thresholds("Z,5")
    write_export(art_and_band + ["pupils P2,A,Bo,Kim,3"])
    write_file("in/schools.csv", "\u{feff}id,name\nA,Ash\nB,Birch\n")
    write_file("in/classes.csv", "Name,room,ID,School_ID\r\nArt,4,C1,A\r\n\r\n Band ,5,C2,A\r\n")
    first = run_command("in data")
    expect first.stderr.contains("unknown school: Z")
    expect_output(first, 0, ["changes/000001: 8 to add, 0 to change, 0 to withdraw"])

    counts = "file,rows\nschools.csv,2\nclasses.csv,2\npupils.csv,2\nenrollments.csv,"
    write_file("wrong.csv", "{counts}2\n")
    miscounted = night(band_moved, "--counts wrong.csv")
    expect miscounted.exit_code == 3 and miscounted.stdout == ""
    expect miscounted.stderr.contains("it says enrollments.csv has 2 rows, but it has 1")

    write_file("right.csv", "{counts}1\n")
    expect_output(night(band_moved, "--per-school --counts right.csv"), 1, [
      "changes/000002: 0 to add, 1 to change, 0 to withdraw",
      "reports/: 2 problems",
    ])

    mended = edited(band_moved, ["pupils P2,A,Bo,Kim,3"])
    expect_vanished(night(mended), "B")

    excess = "school B would lose 1 of its 3 records, and its threshold is 0"
    whole = night(mended, "--allow-vanished B")
    expect code_in(whole) == "58411a16e566c1d3"
    expect_output(whole, 4, [excess])

    own = night(mended, "--allow-vanished B --per-school --confirm {code_in(whole)}")
    expect code_in(own) == "980270cc07b32d16"
    expect_output(own, 5, [excess, "no changes", "waiting: 0 to add, 0 to change, 1 to withdraw"])

    confirmed = night(mended, "--allow-vanished B --per-school --confirm {code_in(own)}")
    expect_output(confirmed, 0, ["changes/000003: 0 to add, 0 to change, 1 to withdraw"])

    write_file("in/pupils.csv", file_of(:pupils, mended).trim_suffix("m,3\n"))
    cut = run_command("in data")
    expect cut.exit_code == 3 and cut.stdout == "" and cut.stderr.contains("cut short")
  })
}
