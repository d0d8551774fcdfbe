// Helpers that check whole runs against the plain model.
import codec
import sha256
import server/scenarios { write_file }
import ../generated { Pick, Skips, district }
import ../model
import ./machine {
  after_night, allowing, code_in, confirming, loaded, records_of, report_rows, run_args,
  saved_files, school_codes, set_thresholds, skip_options, stopped,
}

// What a night is given. `limits` has the rows of thresholds.csv.
pub data Input {
  files: Map<Text, List<u8>>,
  limits: List<(Text, Text)> = [],
  allowed: List<Text> = [],
  skipped: List<Text> = [],
}

pub fn input_of(drawn: generated.Night, skipped: List<Text> = []) -> Input {
  Input { files: drawn.files(), limits: drawn.thresholds(), skipped }
}

pub fn Input.write(self, folder: Str = "data") {
  for table, bytes in @files { write_file("in/{table}.csv", bytes) }
  set_thresholds(@limits.map(((id, limit)) => "{id},{limit}").join("\n"), folder)
}

// Runs each night with its own skipped grades, and checks it against the model.
pub fn follow_model(nights: generated.Nights, skips: [Skips; 3]) {
  after_night(district, () => {
    // The last code stays on the command line, as if it had been left in the nightly job.
    var expected = Expected { records: records_of(district) }, code = "none"
    for at, drawn in nights {
      input = Input { ..input_of(drawn, skips[at].grades()), allowed: drawn.allowed() }
      command = expected.begin_night(input, [], [code]) else continue

      (before, tonight) = (expected.records, model.read(input.files, input.skipped))
      after = model.after_night(before, tonight)
      excesses = model.excesses(input.limits, before, after).values()
      withdrawals = model.withdrawals(before, after)
      lists = model.problem_lists(before, tonight)
      if pass_thresholds(command + confirming([code]), excesses, withdrawals) is some(shown) {
        expect_reports(lists, ["withdrawals-to-confirm.csv"])
        code = shown
      }

      result = run_args(command + confirming([code]))
      expect result.exit_code == if model.is_clean(tonight, after) { 0 } else { 1 }
      expected.accept(after, tonight, command)
      expect_reports(lists, [])

      untouched = without_reports(saved_files())
      again = run_args(command)
      expect again.stdout.starts_with("no changes\n") and again.exit_code == result.exit_code
      expect without_reports(saved_files()) == untouched
    }
  })
}

// Starts from `rows`, and confirms each night's schools one by one.
pub fn follow_model_by_school(rows: [Text], nights: [Input], order: [Pick]) {
  after_night(rows, () => {
    var expected = Expected { records: records_of(rows) }
    for input in nights { expected.confirm_one_by_one(input, order) }
  })
}

// Gives each of the three schools a threshold of `percent` or of nothing.
pub fn limits_of(is_lenient: [Bool; 3], percent: Int) -> List<(Text, Text)> {
  Pick.all.map(id => ("{Int(id)}", "{if is_lenient[Int(id)] { percent } else { 0 }}%"))
}

// ## One night

// What the model carries from one run to the next.
data Expected { records: model.Records, stranded: List<Text> = [] }

// Writes the input, and checks what stops the night before its thresholds do. Returns a command
// that gets past that, or none if there isn't one. `codes` are given only in those checks.
fn Expected.begin_night(self, input: Input, options: [Text], codes: [Text]) -> List<Text>? {
  input.write()
  command = ["in", "data"] + options + allowing(input.allowed) + skip_options(input.skipped)
  if stops_for_header(command, input.files) { return none }

  tonight = model.read(input.files, input.skipped)
  gone = model.vanished(@records, tonight, input.allowed, @stranded)
  command + pass_vanished(command + confirming(codes), gone)
}

// Checks that the batches add up to `after`, once `command` has been accepted.
fn Expected.accept(edit self, after: model.Records, tonight: model.Export, command: [Text]) {
  expect loaded() == after
  @stranded = model.stranded_after(@records, after, tonight, allowed_by(command), @stranded)
  @records = after
}

// Runs one export with --per-school until no school waits, and checks each run against the model.
// The second run repeats the first, and each later one adds the code of a school that `order`
// picks.
fn Expected.confirm_one_by_one(edit self, input: Input, order: [Pick]) {
  // Only the first run may find that a school has vanished.
  var command = @begin_night(input, ["--per-school"], []) else return
  tonight = model.read(input.files, input.skipped)
  whole = model.after_night(@records, tonight)

  var confirmed = Map<Text, Set<Text>>()
  for round in 0..20 {
    before = @records
    leaving = Map.of(model.withdrawals(before, whole), ((school, _, _)) => {
      (school, Set.of(model.own_records(before, school).keys().filter(name => not whole.has(name))))
    })

    over = model.excesses(input.limits, before, whole)
      .filter((id, _) => confirmed.get(id) != leaving[id])
    split = model.set_aside(before, whole, over.keys())

    result = run_args(command)
    after = split.written
    @accept(after, tonight, command)
    expect over.keys().all(id => model.own_records(after, id) == model.own_records(before, id))

    (lists, waits) =
      (model.problem_lists(before, tonight), model.waiting_lists(before, whole, split))
    expect_reports(lists, waits.keys().map(school => school_file("waiting", school)))
    for school, entries in waits { expect_waiting_list(school, entries) }

    codes = school_codes(result)
    expect codes.keys() == over.keys()
    if over.is_empty() {
      expect result.exit_code == if model.is_clean(tonight, whole) { 0 } else { 1 }
      expect after == whole
      return
    }

    lines = result.stdout.lines().map(line => copy line)
    expect result.exit_code == 5 and lines[..over.size] == over.values()
    expect lines[over.size].ends_with(
      if after == before { "no changes" } else { ": {model.summary(before, after)}" }
    )
    expect lines[over.size + 1] == "waiting: {model.summary(after, whole)}"

    if round == 0 { continue }
    chosen = over.keys()[Int(order[round % order.size]) % over.size]
    confirmed[chosen] = leaving[chosen]
    command += confirming([codes[chosen]])
  }

  panic("the schools never stopped waiting")
}

fn allowed_by(command: [Text]) -> List<Text> {
  command.filter_map(word => word.strip_prefix("--allow-vanished=").map(id => copy id))
}

// ## What stops a night

// If the model finds a second header, checks that the run stops for it, and changes nothing.
fn stops_for_header(command: [Text], files: Map<Text, List<u8>>) -> Bool {
  (table, line) = model.second_header(files) else return false
  untouched = saved_files()
  expect run_args(command)
    == stopped(3, "nothing was accepted: {table}.csv: line {line} is a second header")
  expect saved_files() == untouched
  true
}

// If the model says that schools have vanished, checks that the run stops for just those, and
// changes nothing. Returns the options that let them go.
fn pass_vanished(command: [Text], gone: [(Text, Text, Int)]) -> List<Text> {
  if gone.is_empty() { return [] }

  untouched = saved_files()
  result = run_args(command)
  expect result.exit_code == 3 and saved_files() == untouched
  expect result.stdout.lines().map(line => copy line) == gone.map(
    ((
      table,
      school,
      missing,
    )) => "school {school} has no rows left in {table}.csv: {missing} missing"
  )

  allowing(gone.map(((_, school, _)) => school))
}

// If the model says that schools would lose too much, checks that the run stops for just those,
// lists every withdrawal and changes only the reports. Returns the code that it shows.
fn pass_thresholds(command: [Text], excesses: [Text], withdrawals: [(Text, Text, Text)]) -> Text? {
  if excesses.is_empty() { return none }

  untouched = without_reports(saved_files())
  result = run_args(command)
  expect result.exit_code == 4 and without_reports(saved_files()) == untouched
  expect result.stdout.lines().map(line => copy line) == excesses
  expect report_rows("withdrawals-to-confirm.csv")
      .map(row => (row[0], row[1], row[2]))
      .map(((school, file, id)) => (unmarked(school), "{file.trim_suffix(".csv")}", unmarked(id)))
      .sorted()
    == withdrawals.sorted()

  code_in(result)
}

fn without_reports(files: Map<Text, List<u8>>) -> Map<Text, List<u8>> {
  files.filter((path, _) => not path.starts_with("reports/"))
}

// ## Reports

// Checks that reports/ has just these lists, that each has just these entries, and that every entry
// gives a reason.
fn expect_reports(lists: Map<Text?, List<List<Text>>>, others: [Text]) {
  names = saved_files().keys().filter_map(path => path.strip_prefix("reports/").map(s => copy s))
  expect names.sorted() == (lists.keys().map(list_name) + others).sorted()
  for office, entries in lists {
    rows = report_rows(list_name(office))
    expect rows.map(row => row[..4].map(unmarked)).sorted() == entries.sorted()
    expect rows.all(row => row[4].cut_text(": ").1 is some(reason) and not reason.is_blank())
  }
}

fn expect_waiting_list(school: Str, entries: [model.WaitingEntry]) {
  rows = report_rows(school_file("waiting", school)).map(row => row.map(unmarked))
  expect rows.size == entries.size
  expect entries.all(entry => rows.any(row => {
    row[..4] == entry.cells and entry.reasons.any(reason => row[4].contains(reason))
  }))

  // That's withdraw, change and then add.
  expect rows.map(row => row[0]).reversed().is_sorted()
}

// A report marks a cell that a spreadsheet would convert. No generated cell has a ' of its own.
fn unmarked(cell: Str) -> Text { cell.trim_prefix("'") }

fn list_name(office: Text?) -> Text { school_file("school", office else return "district.csv") }

fn school_file(prefix: Str, school: Str) -> Text {
  name = school.percent_encode()
  suffix = if name.size > 100 { "-{codec.hex(sha256.sha256(school))}" } else { "" }
  "{prefix}-{name.first_bytes(100)}{suffix}.csv"
}
