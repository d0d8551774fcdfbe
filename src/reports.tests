import ./changes as diff
import ./samples { ash_and_birch, edited, roster_of }

test "no id makes a path, or the name of another list" {
  expect problem_lists(["../S1", "district"], []).map(file => file.name)
    == ["district.csv", "school-..%2FS1.csv", "school-district.csv"]

  long = "é".repeat(300)
  expect list_name(long).size < 255 and list_name(long) != list_name(long + "x")
}

test "a name can't run as a formula" {
  problem = Problem {
    school: "S1",
    table: :pupils,
    line: 2,
    id: "007",
    details: ["=1+1", ""],
    reason: "why",
  }

  expect csv.rows(problem_list([problem]), ',')[1] == ["pupils.csv", "2", "'007", "'=1+1", "why"]
}

// Returns each waiting list's rows, without their quotes, by the list's name.
fn lists_when(edits: [Text], ids: [Str]) -> Map<Text, List<Text>> {
  (accepted, next) = (roster_of(ash_and_birch), roster_of(edited(ash_and_birch, edits)))
  schools = Set.of(ids.map(id => "{id}"))
  ahead = waiting.go_ahead(accepted, next, schools)
  waits = waiting.explain(accepted, next, schools, ahead, diff.between(accepted, next))
  lists = waiting_lists(accepted, next, waits)
  expect lists.all(file => file.text.starts_with("\u{feff}action,file,id,details,reason\r\n"))
  Map.of(lists, file => (file.name, csv.rows(file.text, ',')[1..].map(row => row.join(","))))
}

test "a waiting list has withdrawals, then changes, then additions, and gives names" {
  edits: List<Text> = [
    "classes CA,A,Painting",
    "pupils A3,A,=Cy,Orr,4",
    "enrollments N1",
    "enrollments 007,CA,A3",
    "pupils B2,B,Ed,Roy,4",
  ]
  lists = lists_when(edits, ["A"])
  expect lists.keys() == ["waiting-A.csv"]
  expect lists["waiting-A.csv"] == [
    "withdraw,enrollments.csv,N1,Ann Lee in Art,school A waits for confirmation",
    "change,classes.csv,CA,Painting,school A waits for confirmation",
    "add,pupils.csv,A3,'=Cy Orr 4,school A waits for confirmation",
    "add,enrollments.csv,'007,'=Cy Orr in Painting,school A waits for confirmation",
  ]
}

test "a move is on both schools' lists, and names those that wait" {
  (schools, reason) = each(
    ("A", "school A waits for confirmation"),
    ("B", "school B waits for confirmation"),
    ("A B", "school A waits for confirmation; school B waits for confirmation"),
  )
  lists = lists_when(["pupils A2,B,Bo,Kim,3"], schools.words().list())
  expect lists["waiting-A.csv"] == ["change,pupils.csv,A2,Bo Kim 3,{reason}"]
  expect lists["waiting-B.csv"] == lists["waiting-A.csv"]
}

test "a school that doesn't wait is told which record each of its changes waits for" {
  edits: List<Text> = [
    "pupils B1",
    "enrollments N2",
    "pupils A3,A,Cy,Orr,4",
    "enrollments N4,CB,A3",
  ]
  expect lists_when(edits, ["A"])["waiting-B.csv"] == [
    "withdraw,pupils.csv,B1,Di Fox 3,waits for enrollment N2",
    "add,enrollments.csv,N4,Cy Orr in Band,waits for pupil A3",
  ]
}

expect waiting_name("../S1") == "waiting-..%2FS1.csv"
