// Lays out the lists that people open in a spreadsheet.
import codec
import csv
import sha256
import ./batch { File }
import ./changes { Action, Change }
import ./problems { Problem }
import ./roster { Roster }
import ./waiting { Cause, Wait }

// Well inside the 255 bytes that a file's name may have.
const longest_plain_name = 100

// Returns a list for the district, and one for each of `schools`, even if it has no problems.
pub fn problem_lists(schools: [Text], problems: [Problem]) -> List<File> {
  // Those offices get a list, and so does any other that has a problem.
  claim has_list(result, none, problems)
  claim every school in schools { has_list(result, school, problems) }
  claim every problem in problems { has_list(result, problem.school, problems) }

  // No list shows an office another's problems.
  claim every file in result {
    any office: Text? { is_list_of(file, office, problems) }
  }

  by_office(schools, problems)
    .map((office, own) => File { name: list_name(office), text: problem_list(own) })
}

spec fn is_list_of(file: File, office: Text?, problems: [Problem]) -> Bool {
  file.name == list_name(office)
    and file.text == problem_list(problems.filter(problem => problem.school == office))
}

spec fn has_list(files: [File], office: Text?, problems: [Problem]) -> Bool {
  any file in files { is_list_of(file, office, problems) }
}

fn by_office(schools: [Text], problems: [Problem]) -> Map<Text?, List<Problem>> {
  claim result.has(none) and every school in schools { result.has(school) }
  claim every problem in problems { result.has(problem.school) }
  claim every office, own in result { own == problems.filter(problem => problem.school == office) }

  var lists = Map<Text?, List<Problem>>()
  lists[none] = []
  for school in schools { lists[school] = [] }
  for at, problem in problems {
    invariant every office: Text? {
      (lists.get(office) else []) == problems[..at].filter(done => done.school == office)
    }

    lists.get_or_insert(problem.school, []).push(problem)
  }

  lists
}

pub const withdrawals_name = "withdrawals-to-confirm.csv"

pub fn withdrawal_list(accepted: Roster, changes: [Change]) -> File {
  var writer = new_sheet(["school_id", "file", "id", "details"])
  for change in changes {
    if change.action != :withdraw { continue }
    (key, record) = (change.key, change.record)
    details = if key.table == :enrollments {
      record.links.map(link => link.label())
    } else {
      record.details
    }

    writer.write_row([accepted.school_of(key), key.table.file_name(), key.id, describe(details)])
  }

  File { name: withdrawals_name, text: finish(edit writer) }
}

// Returns a list for each school that has a record whose change waits. `next` is what the accepted
// set would become if nothing waited.
pub fn waiting_lists(accepted: Roster, next: Roster, waits: [Wait]) -> List<File> {
  var writers = Map<Text, csv.Writer>()
  for action in [Action.withdraw, :change, :add] {
    source = if action == :withdraw { accepted } else { next }
    for wait in waits {
      if wait.change.action != action { continue }
      (key, details) = (wait.change.key, details_by_name(source, wait.change))
      row = [action.name, key.table.file_name(), key.id, details, reason_for(wait.cause)]
      for school in wait.offices {
        writers
          .get_or_insert_by(school, () => new_sheet(["action", "file", "id", "details", "reason"]))
          .write_row(row)
      }
    }
  }

  var lists = List<File>()
  for school, edit writer in writers {
    lists.push(File { name: waiting_name(school), text: finish(edit writer) })
  }

  lists
}

// An enrollment has no details of its own, so it goes by its pupil's and its class's names.
fn details_by_name(source: Roster, change: Change) -> Text {
  [class, pupil] = change.record.links else return describe(change.record.details)
  "{describe(source.records[pupil].pupil_names())} in {describe(source.records[class].details)}"
}

fn reason_for(cause: Cause) -> Text {
  match cause {
    :schools(schools) => schools.map(school => "school {school} waits for confirmation").join("; ")
    :record(key) => "waits for {key.label()}"
  }
}

pub fn waiting_name(school: Text) -> Text { school_file_name("waiting", school) }

fn list_name(office: Text?) -> Text {
  school = office else return "district.csv"
  school_file_name("school", school)
}

// An id is data, and may have a slash in it or be of any length.
fn school_file_name(prefix: Str, school: Text) -> Text {
  encoded = school.percent_encode()
  if encoded.size <= longest_plain_name { return "{prefix}-{encoded}.csv" }
  "{prefix}-{encoded.first_bytes(longest_plain_name)}-{codec.hex(sha256.sha256(school))}.csv"
}

fn problem_list(problems: [Problem]) -> Text {
  var writer = new_sheet(["file", "line", "id", "details", "problem"])
  for problem in problems {
    line = problem.line.map(number => "{number}") else ""
    writer.write_row([
      problem.table.file_name(),
      line,
      problem.id,
      describe(problem.details),
      problem.reason,
    ])
  }

  finish(edit writer)
}

fn describe(details: [Text]) -> Text { details.filter(detail => not detail.is_empty()).join(" ") }

// A writer for people keeps a cell from running as a formula, and an id like 007 from changing.
fn new_sheet(header: [Text]) -> csv.Writer {
  var writer = csv.Writer.for_people(',', header.map(_ => csv.ColumnFormat.words))
  writer.write_row(header)
  writer
}

// Excel needs the byte-order mark to show accented names.
fn finish(edit writer: csv.Writer) -> Text { "\u{feff}{writer.take_text()}" }
