// Helpers that run nights on a simulated machine, and read what they leave.
import csv
import shlex
import server/scenarios { CommandResult, read_file, run_command, write_file }
import ../generated
import ../main { on_new_machine }
import ../model
import ../roster { Table }
import ../samples { ash_and_birch, file_of }

// ## Setting the scene

// Runs `scene` on a machine that has accepted `rows` as its first batch.
pub fn after_night(rows: [Text], scene: fn()) {
  on_new_machine(() => {
    set_thresholds("*,50%")
    expect night(rows).exit_code == 0
    scene()
  })
}

// Runs `scene` once Ash and Birch have been accepted, with every removal needing a code.
pub fn with_ash_and_birch(scene: fn()) {
  after_night(ash_and_birch, () => {
    set_thresholds("")
    scene()
  })
}

pub fn write_export(rows: [Text], folder: Str = "in") {
  for table in Table.all {
    write_file("{folder}/{table.file_name()}", file_of(table, rows))
  }
}

pub fn set_thresholds(rows: Str, folder: Str = "data") {
  write_file("{folder}/thresholds.csv", "school_id,threshold\n{rows}\n")
}

// ## Running a night

pub fn night(rows: [Text], options: Str = "") -> CommandResult {
  write_export(rows)
  run_command("in data {options}")
}

pub fn per_school(rows: [Text], codes: List<Text> = []) -> CommandResult {
  night(rows, "--per-school {confirming(codes).join(" ")}")
}

pub fn run_args(arguments: [Text]) -> CommandResult { run_command(shlex.join(arguments)) }

pub fn confirming(codes: [Text]) -> List<Text> { codes.map(code => "--confirm={code}") }

pub fn allowing(schools: [Text]) -> List<Text> {
  schools.map(school => "--allow-vanished={school}")
}

pub fn skip_options(grades: [Text]) -> List<Text> { grades.map(grade => "--skip-grade={grade}") }

// ## What a run prints

pub fn stopped(exit_code: Int, message: Str) -> CommandResult {
  CommandResult { exit_code, stderr: "roster: {message}\n" }
}

pub fn expect_output(result: CommandResult, exit_code: Int, lines: [Str]) {
  expect result.stdout == "{lines.join("\n")}\n"
  expect result.exit_code == exit_code
}

pub fn expect_vanished(result: CommandResult, school: Str) {
  expect_output(result, 3, ["school {school} has no rows left in enrollments.csv: 1 missing"])
}

pub fn code_in(result: CommandResult) -> Text {
  result.stderr.words().last() else panic("it's shown")
}

// Checks the wording of standard error, and returns each waiting school's code.
pub fn school_codes(result: CommandResult) -> Map<Text, Text> {
  var codes = Map<Text, Text>()
  for line in result.stderr.lines() {
    if line.starts_with("roster: thresholds.csv names an unknown school") { continue }
    school = line.trim_prefix("roster: school ").cut_text(": check").0
    codes[school] = line.last_bytes(16)
    expect line
      == "roster: school {school}: check reports/waiting-{school.percent_encode()}.csv, "
        + "and then run again with --confirm {codes[school]}"
  }

  codes
}

// ## What a run leaves

// All that a DATA folder holds, by each file's path inside it.
pub fn saved_files(folder: Str = "data") -> Map<Text, List<u8>> {
  scenarios.main_host().edit_disk(
    disk => Map.of_pairs(
      disk.files.filter_map((path, bytes) => ("{try path.strip_prefix("{folder}/")}", bytes))
    )
  )
}

pub fn report_rows(name: Str) -> List<List<Text>> {
  csv.rows(read_file("data/reports/{name}") else panic("it was written"), ',')[1..]
}

// Loads every batch in order, as the learning software would.
pub fn loaded() -> model.Records {
  var records = model.Records()
  paths = scenarios.main_host().edit_disk(disk => disk.files.keys())
  for path in paths.filter(name => name.starts_with("data/changes/")).sorted() {
    text = read_file(path) else panic("it was listed")
    expect model.load(edit records, path.cut_last('/').1 else panic("it's in a folder"), text)
  }

  records
}

pub fn records_of(rows: [Text]) -> model.Records {
  model.after_night(Map(), model.read(generated.files(rows)))
}
