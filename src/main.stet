// roster EXPORT DATA
import cli
import error
import io
import printf
import system
import ./approval { Excess, SchoolRequest }
import ./batch
import ./changes { Action }
import ./counts
import ./export { Export, is_all_readable, keeps_file, speaks_for_files, surely_lacks }
import ./history { History }
import ./plan { Plan }
import ./problems
import ./reconcile
import ./reports
import ./roster { Key, Roster, Table, home_school }
import ./sheet
import ./skipping
import ./store { Accepted, Store, StoreError }
import ./stranding
import ./thresholds { Thresholds }
import ./vanished { Search }
import ./waiting

// ## What every run guarantees
// Throughout, `accepted` is the roster that the run starts from, `next` is what tonight's export
// makes of it if nothing waits, and `saved` is what the run saves. `whole` has the changes that
// lead to `next`, and `made` has those that lead to `saved`.

// A run has one command line, one accepted set, one export and one set of thresholds, so the `last`
// of each in the claims below is the only one. They come from the folders that the operator named.
claim before Store.open(folder) {
  Store.open never called
    and last cli.read<Options> returned options
    and folder == options.data.path()
}

claim before read_thresholds(folder) {
  read_thresholds never called
    and last cli.read<Options> returned options
    and folder == options.data.path()
}

claim before read_export(folder) {
  read_export never called
    and last cli.read<Options> returned options
    and folder == options.export.path()
}

// Just the records that tonight's export and the operator's grades call for are left out.
claim before reconcile.next_roster(_, _, left_out) { is_left_out_tonight(left_out) }
claim before problems.find(_, _, _, left_out) { is_left_out_tonight(left_out) }

spec fn is_left_out_tonight(keys: Set<Key>) -> Bool {
  last cli.read<Options> returned options and last read_export returned tonight and every key: Key {
    keys.has(key) == skipping.is_left_out(tonight, options.skip_grade, key)
  }
}

// No batch adds a pupil of a skipped grade, or changes a pupil's grade to one.
claim before Store.commit(store, saved, _) {
  last cli.read<Options> returned options
    and last changes.between returned made
    and (every key, record in saved.roster.records {
      not skipping.pupil_in(options.skip_grade, key, record)
        or store.accepted.roster.records.get(key) == record
    })
    and every change in made {
      change.action == :withdraw
        or not skipping.pupil_in(options.skip_grade, change.key, change.record)
    }
}

// A run writes at most one batch. The roster that it saves is the one that tonight's export makes
// of the accepted set, less what waits, and its files hold the changes between the two.
claim before Store.commit(store, saved, files) {
  Store.commit never called
    and (any Store.open(_) returned opened { identical(opened.accepted, store.accepted) })
    and last read_export returned tonight
    and last reconcile.next_roster(accepted, given, _) returned next
    and identical((accepted, given), (store.accepted.roster, tonight))
    and is_all_that_may_go(accepted, next, saved.roster)
    and last changes.between(was, now) returned made
    and identical((was, now), (accepted, saved.roster))
    and batch.files(made) returned files
}

// Only --per-school sets anything aside, and only for the schools that are asked for their codes.
spec fn is_all_that_may_go(accepted: Roster, next: Roster, saved: Roster) -> Bool {
  last cli.read<Options> returned options
    and if options.per_school {
      last approval.school_requests returned requests
        and if requests.is_empty() {
          identical(saved, next)
        } else {
          last waiting.go_ahead(was, now, schools) returned ahead
            and identical((was, now, ahead), (accepted, next, saved))
            and every school: Text {
              schools.has(school) == any asked in requests { asked.excess.school == school }
            }
        }
    } else {
      identical(saved, next)
    }
}

// Every batch adds its withdrawals to the history that the schools' codes depend on.
claim before Store.commit(store, saved, _) {
  last changes.between returned made
    and last History.after(earlier, accepted, counted) returned later
    and identical((earlier, accepted), (store.accepted.history, store.accepted.roster))
    and identical((counted, later), (made, saved.history))
}

// A row that fails to parse is never taken as a withdrawal: a record leaves the accepted set only
// if the bytes of its table's file leave no doubt that it's gone, or that it's left out.
claim before Store.commit(store, saved, _) {
  last cli.read<Options> returned options
    and last read_export returned tonight
    and every key, _ in store.accepted.roster.records {
      saved.roster.records.has(key) or any read_table(_, table) returned bytes {
        table == key.table
          and if skipping.is_left_out(tonight, options.skip_grade, key) {
            is_all_readable(bytes, table)
          } else {
            surely_lacks(bytes, key)
          }
      }
    }
}

// Nor does a record leave a table in which its school has no row left, unless the operator named
// that school. One that's left out still has its own row, which may have moved to another school.
claim before Store.commit(store, saved, _) {
  last cli.read<Options> returned options
    and last read_export returned tonight
    and every key, _ in store.accepted.roster.records {
      school = home_school(store.accepted.roster, key)
      saved.roster.records.has(key)
        or skipping.is_left_out(tonight, options.skip_grade, key)
        or options.allow_vanished.has(school)
        or vanished.has_row_left(school, key.table, store.accepted.roster, tonight)
    }
}

// Without --per-school, the changes have passed the thresholds that were read, or else the operator
// gave their code.
claim before Store.commit(store, _, _) {
  last cli.read<Options> returned options
    and if not options.per_school {
      last read_thresholds returned limits
        and last changes.between returned made
        and last approval.request(accepted, number, checked, applied, codes) returned none
        and identical((accepted, number), (store.accepted.roster, store.accepted.batch))
        and identical((checked, applied), (made, limits))
        and codes == options.confirm
    }
}

// With it, a school that the whole night would take over its threshold stays exactly as it was,
// unless the operator gave its own code. No school loses a record that the whole night would keep.
claim before Store.commit(store, saved, _) {
  last cli.read<Options> returned options
    and if options.per_school {
      accepted = store.accepted.roster
      last read_thresholds returned limits
        and last reconcile.next_roster returned next
        and (every key, _ in accepted.records {
          saved.roster.records.has(key) or not next.records.has(key)
        })
        and any changes.between(was, now) returned whole {
          identical((was, now), (accepted, next)) and every school: Text {
            not approval.loses_too_many(school, accepted, whole, limits)
              or options.confirm.has(
                approval.own_code(school, accepted, store.accepted.history, whole)
              )
              or waiting.is_untouched(school, accepted, saved.roster)
          }
        }
    }
}

// Nothing is saved if a school that the operator didn't name has vanished from tonight's export, or
// if the export doesn't match the counts that the operator gave.
claim before Store.commit(store, _, _) { is_export_whole(store.accepted) }
claim before Store.save_stranded(store, _) { is_export_whole(store.accepted) }
claim before Store.save_reports(store, _) { is_export_whole(store.accepted) }

spec fn is_export_whole(accepted: Accepted) -> Bool {
  last cli.read<Options> returned options
    and last read_export returned tonight
    and last Search.find(search) returned gone
    and identical(search.roster, accepted.roster)
    and identical(search.export, tonight)
    and (every key in search.excused { accepted.stranded.has(key) })
    and search.allowed == options.allow_vanished
    and gone.is_empty()
    and if options.counts is some(named) {
      any check_counts(file, counted) returned _ { identical((file, counted), (named, tonight)) }
    }
}

// The reports that are saved begin with the lists of tonight's problems, and nothing is accepted
// until they have been saved.
claim before Store.save_reports(store, files) {
  last read_export returned tonight
    and last reconcile.next_roster(accepted, compared, _) returned next
    and identical((accepted, compared), (store.accepted.roster, tonight))
    and last problems.find(was, given, now, _) returned found
    and identical((was, given, now), (accepted, tonight, next))
    and last reports.problem_lists(_, found) returned lists
    and lists.is_prefix_of(files)
}

claim before Store.commit(_, _, _) { last Store.save_reports returned _ }

claim never uses files except [
  files.read,
  Store.open,
  Store.commit,
  Store.save_stranded,
  Store.save_reports,
]

// ## The command

type Grade = Text where not it.is_blank(), "can't be blank"

// Compares a night's roster export with the last accepted one, and writes ordered change files.
data Options {
  export: cli.File,  // the folder with schools.csv, classes.csv, pupils.csv and enrollments.csv
  data: cli.File,  // the folder for the accepted set, the change files and the reports
  counts: cli.File?,  // the exporter's row counts, which the tables have to match
  allow_vanished: List<Text>,  // let this school drop out of the export, as when it closes
  confirm: List<Text>,  // go ahead with the removals that an earlier run gave this code for
  per_school: Bool,  // let a school that's over its threshold wait, while the others go ahead
  skip_grade: List<Grade>,  // leave out the pupils in this grade, and their enrollments
}

Options is cli.Cli {
  export as "EXPORT",
  data as "DATA",
  allow_vanished as "--allow-vanished SCHOOL",
  confirm as "--confirm CODE",
  skip_grade as "--skip-grade GRADE"
}

table Exit    | code: u8 {
  accepted    | 0
  held_back   | 1
  failed      | 2
  incomplete  | 3
  unconfirmed | 4
  waiting     | 5
}

// Ends a run early, with a message for its operator.
data Stop { exit: Exit, message: Text }

fn main() -> u8 {
  options = cli.read<Options>("roster") catch e { return cli.report(e) }
  exit = run(options) catch e {
    return match e {
      Stop(stop) => report(stop.exit, stop.message)
      StoreError(reason) => report(:failed, "{options.data.text()}: {reason.message}")
      io.Error(reason) => report(:failed, reason.unquoted())
      error.Error(reason) =>
        report(:failed, "the reports can't be saved: {reason.operator_message()}")
    }
  }

  exit.code
}

fn run(options: Options) -> Exit {
  // A run that ends well has saved its reports and any changes, and says whether a school waits, or
  // else whether it had problems.
  claim if succeeds {
    Store.save_reports returned _
      and last changes.between returned made
      and (made.is_empty() or Store.commit returned _)
      and last problems.find returned found
      and if any approval.school_requests returned requests { not requests.is_empty() } {
        result == :waiting
      } else {
        result == if found.is_empty() { :accepted } else { :held_back }
      }
  }

  store = open_store(options)
  accepted = store.accepted.roster
  limits = read_thresholds(options.data.path())
  export = read_export(options.export.path())
  if options.counts is some(file) { check_counts(file, export) }
  warn_of_unknown_schools(limits, accepted, export)
  proof speaks_for_files(export)

  left_out = skipping.left_out(export, options.skip_grade)
  excused = stranding.still_held(store.accepted.stranded, accepted, export, left_out)
  search = Search { roster: accepted, export, allowed: options.allow_vanished, excused }
  check_vanished(search)

  var plan = Plan(accepted, export, left_out)
  requests = check_thresholds(store, plan, limits, options)
  aside = plan.set_aside(accepted, waiting_schools(requests))

  // This is the export's last use, so the steps below can have its memory.
  stranded = stranding.after_night(search, plan.roster)
  postponed = plan.list_waiting(accepted, aside)
  problem_count = plan.problem_count
  accept(store, take plan, stranded)
  conclude(requests, postponed, problem_count)
}

// ## Reading

fn open_store(options: Options) -> Store {
  check_place(options.export, options.data.path())
  if options.counts is some(file) { check_place(file, options.data.path()) }
  Store.open(options.data.path())
}

fn check_place(input: cli.File, folder: Path) {
  // A pipe is in no folder, and a missing input is reported when it's read.
  if io.stat(input.path())?.kind is not some(:file | :folder) { return }
  for replaced in Store.replaced_folders(folder) {
    if io.is_within(input.path(), replaced) { fail StoreError.holds_input }
  }
}

fn read_thresholds(folder: Path) -> Thresholds {
  // The thresholds are those in the file. Without a file, none are set.
  claim if succeeds {
    (io.read failed io.Error { reason: :missing, .. } and result.by_school.is_empty())
      or any io.read(_, _) returned contents {
        last thresholds.parse(contents) returned parsed and identical(parsed, result)
      }
  }

  bytes = io.read("{folder}/thresholds.csv") catch io.Error { reason: :missing, .. } {
    return Thresholds {}
  }

  thresholds.parse(bytes) catch thresholds.Invalid(invalid) {
    fail Stop { exit: :failed, message: "thresholds.csv: {invalid.reason}" }
  }
}

fn read_table(folder: Path, table: Table) -> List<u8> {
  // The bytes that the other claims speak of are all of a file's, as they were read.
  claim if succeeds { last io.read(_, _) returned contents and result == contents }

  io.read("{folder}/{table.file_name()}")
}

fn read_export(folder: Path) -> Export {
  // The export accounts for every line of every table's file.
  claim if succeeds {
    every table: Table {
      any read_table(from, named) returned bytes {
        from == folder and named == table and result.has_file(table, bytes)
      }
    }
  }

  // A wrong path is the operator's mistake, whereas a missing table is the exporter's.
  present = io.list_names(folder)

  var export = Export.empty()
  for at, table in Table.all {
    invariant every done: Table {
      if Int(done) < at {
        any read_table(from, named) returned bytes {
          from == folder and named == done and export.has_file(done, bytes)
        }
      }
    }

    name = table.file_name()
    if not present.has(name) { fail incomplete(name, "it's missing") }

    spec earlier = export
    export.add_table(table, read_table(folder, table)) catch sheet.Damage(damage) {
      fail incomplete(name, damage.message())
    }

    prove every done: Table, bytes: List<u8> {
      if earlier.has_file(done, bytes) { export.has_file(done, bytes) }
    } by {
      keeps_file(earlier, export, done, bytes)
    }
  }

  export
}

// ## Checking

fn check_counts(file: cli.File, export: Export) {
  claim if succeeds {
    last io.read(path, _) returned contents
      and path == file.path()
      and last counts.mismatch(stated, counted) returned none
      and stated == contents
      and identical(counted, export)
  }

  bytes = io.read(file.path()) catch io.Error { reason: :missing, .. } {
    fail incomplete(file.text(), "it's missing")
  }

  if counts.mismatch(bytes, export) is some(reason) { fail incomplete(file.text(), reason) }
}

fn warn_of_unknown_schools(limits: Thresholds, accepted: Roster, export: Export) {
  unknown = limits.unknown_schools(id => {
    key = Key { table: :schools, id }
    accepted.records.has(key) or export.listings.has(key)
  })

  for school in unknown {
    Log.line("roster: thresholds.csv names an unknown school: {school}")
  }
}

fn check_vanished(search: Search) {
  schools = search.find()
  if schools.is_empty() { return }

  for gone in schools {
    print(
      "school {gone.school} has no rows left in {gone.table.file_name()}: {gone.missing} missing"
    )
  }

  message =
    "nothing was accepted: a school has vanished. If that's intended, name it with --allow-vanished"
  fail Stop { exit: :incomplete, message }
}

// Returns the schools that have to wait. Without --per-school none does, since the night stops.
fn check_thresholds(
  store: Store,
  plan: Plan,
  limits: Thresholds,
  options: Options,
) -> List<SchoolRequest> {
  Accepted { batch: number, roster: accepted, history, .. } = store.accepted
  if options.per_school {
    requests = approval.school_requests(accepted, history, plan.changes, limits, options.confirm)
    for request in requests { print_excess(request.excess) }
    return requests
  }

  request = approval.request(accepted, number, plan.changes, limits, options.confirm) else return []
  store.save_reports(plan.reports + [reports.withdrawal_list(accepted, plan.changes)])
  for excess in request.excesses { print_excess(excess) }

  message = "nothing was accepted: check reports/{reports.withdrawals_name}, "
    + "and then run again with --confirm {request.code}"
  fail Stop { exit: :unconfirmed, message }
}

fn waiting_schools(requests: [SchoolRequest]) -> Set<Text> {
  claim result.is_empty() == requests.is_empty()
  claim every school: Text {
    result.has(school) == any asked in requests { asked.excess.school == school }
  }

  Set.of(requests.map(request => request.excess.school))
}

// ## Saving

// The reports go first, so that nothing is accepted without them.
fn accept(store: Store, take plan: Plan, take stranded: Set<Key>) {
  store.save_reports(plan.reports)
  if plan.changes.is_empty() {
    store.save_stranded(stranded)
    return print("no changes")
  }

  saved = Accepted {
    batch: store.accepted.batch + 1,
    roster: plan.roster,
    history: store.accepted.history.after(store.accepted.roster, plan.changes),
    stranded,
  }

  name = store.commit(saved, batch.files(plan.changes))
  print("changes/{name}: {summary(plan.changes.map(change => change.action))}")
}

// ## Telling the operator

// Says what's still to be done once a night has been accepted.
fn conclude(requests: [SchoolRequest], postponed: [Action], problem_count: Size) -> Exit {
  claim if not requests.is_empty() {
    result == :waiting
  } else {
    result == if problem_count == 0 { :accepted } else { :held_back }
  }

  if not requests.is_empty() { print("waiting: {summary(postponed)}") }
  if problem_count > 0 {
    print("reports/: {problem_count.with_noun("problem", "problems")}")
  }

  for request in requests { ask_for_code(request) }

  if not requests.is_empty() { return :waiting }
  if problem_count == 0 { :accepted } else { :held_back }
}

fn summary(actions: [Action]) -> Text {
  Action.all.map(action => "{actions.count(other => other == action)} to {action.name}").join(", ")
}

fn print_excess(excess: Excess) {
  print(
    "school {excess.school} would lose {excess.removals} of its {excess.size} records, "
      + "and its threshold is {excess.threshold.label()}"
  )
}

fn ask_for_code(request: SchoolRequest) {
  school = request.excess.school
  message = "school {school}: check reports/{reports.waiting_name(school)}, "
    + "and then run again with --confirm {request.code}"
  Log.line("roster: {system.unquoted_line(message)}")
}

fn incomplete(file: Str, reason: Str) -> Stop {
  Stop { exit: :incomplete, message: "nothing was accepted: {file}: {reason}" }
}

fn print(line: Str) { Console.print(printf.replace_control_chars(line)) }

fn report(exit: Exit, message: Str) -> u8 {
  io.report(exit.code, "roster: {system.unquoted_line(message)}")
}
