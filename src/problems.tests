import ./generated { Sample }
import ./samples { class, enrollment, export_from, export_of, one_school, pupil, school }
import ./skipping

fn problems_of(rows: [Text], skipped: List<Text> = []) -> List<Text> {
  export = export_of(rows)
  left_out = skipping.left_out(export, skipped)
  find(one_school(), export, reconcile.next_roster(one_school(), export, left_out), left_out)
    .map(problem => "{problem.school else "district"} {problem.id}: {problem.reason}")
}

expect problems_of([school, class, pupil, enrollment]).is_empty()
expect problems_of([school]).is_empty()

test "a row that has lost its school goes to the school that it had" {
  expect problems_of([school, class, "pupils P1,,Ann,,3"]) == [
    "S1 P1: held back: school_id is blank; family_name is blank",
    "S1 E1: not in the export, but not withdrawn: pupil P1 is held back",
  ]
}

test "both schools hear of a pupil who is listed in each" {
  expect problems_of([school, "schools S2,Elm", class, pupil, "pupils P1,S2,Ann,Lee,3", enrollment])
    == [
      "S1 P1: held back: line 3 has the same id with different values",
      "S2 P1: held back: line 2 has the same id with different values",
      "S1 E1: held back: pupil P1 is held back",
    ]
}

// Two rows for one id, in either order.
fn rivals(table_and_id: Str, details: Str) -> List<Text> {
  rows: List<Text> = ["{table_and_id},S2,{details}", "{table_and_id},S1,{details}"]
  if each(true, false) { rows.reversed() } else { rows }
}

// The office and the id of each problem, when these rows follow the two schools'.
fn offices_of(rows: List<Text>) -> List<Text> {
  problems_of([school, "schools S2,Elm"] + rows).map(problem => "{problem.cut(':').0}").sorted()
}

test "a class that two schools claim leads to the one that it was accepted with" {
  expect offices_of(rivals("classes C1", "Art") + [pupil, enrollment])
    == ["S1 C1", "S1 E1", "S2 C1"]
}

test "so does a pupil, for an enrollment with no class to go by" {
  expect offices_of(rivals("pupils P1", "Ann,Lee,3") + [class, enrollment, "enrollments E2,C9,P1"])
    == ["S1 E1", "S1 E2", "S1 P1", "S2 P1"]
}

test "a new class that two schools claim leads to neither, so the pupil is tried" {
  others: List<Text> = ["pupils P2,S2,Bo,Ito,4", "enrollments E2,C2,P2", "enrollments E3,C2,P9"]
  expect offices_of(rivals("classes C2", "Band") + others)
    == ["S1 C2", "S2 C2", "S2 E2", "district E3"]
}

test "the district hears of what has no known school" {
  expect problems_of([school, "classes C2,S9,Art", "pupils P1"]) == [
    "district : this line can't be read: it has 1 cell, not 5",
    "district C2: held back: school S9 isn't in the export",
    "S1 P1: not in the export, but not withdrawn: "
      + "pupils.csv has a line that can't be read, which is on the district's list",
    "S1 C1: not in the export, but not withdrawn: a held record refers to it",
    "S1 E1: not in the export, but not withdrawn: pupil P1 is held back",
  ]
}

test "an enrollment in an unknown class goes to the pupil's school" {
  expect problems_of([school, pupil, "enrollments E2,C9,P1"])
    == ["S1 E2: held back: class C9 isn't in the export"]
}

test "being left out isn't a problem, but a broken row still is" {
  expect problems_of([school, class, pupil, enrollment], ["3"]).is_empty()
  expect problems_of([school, class, pupil, "pupils P2,S1,Bo,,PK"], ["PK"])
    == ["S1 P2: held back: family_name is blank"]
}

test "an office hears why a record that's left out hasn't been withdrawn" {
  expect problems_of([school, class, pupil, "enrollments E1,,P1"], ["3"]) == [
    "S1 E1: held back: class_id is blank",
    "S1 P1: left out, but not withdrawn: a held record refers to it",
  ]

  expect problems_of([school, class, pupil, enrollment, "pupils P1"], ["3"]) == [
    "district : this line can't be read: it has 1 cell, not 5",
    "S1 P1: left out, but not withdrawn: "
      + "pupils.csv has a line that can't be read, which is on the district's list",
    "S1 E1: left out, but not withdrawn: pupil P1 is held back",
  ]
}

// Who hears of which record, when the district's export has these classes, pupils and enrollments.
fn heard(edits: [generated.Edit]) -> Set<(Text?, Table, Text, List<Text>)> {
  accepted = samples.roster_of(generated.district)
  export = export_from(generated.files(generated.district[..2], edits))
  found = find(accepted, export, reconcile.next_roster(accepted, export, Set()), Set())
  Set.of(found.map(problem => (problem.school, problem.table, problem.id, problem.details)))
}

test "the order of the rows never decides which office hears of a problem" (
  drawn: List<(Sample, u8)>,
) {
  // Which lines an open quote makes unreadable does depend on their order.
  rows = drawn.filter(((sample, _)) => sample.flaw != :stray_quote)
  shuffled = rows.sorted_by(((_, rank)) => rank)
  expect heard(rows.map(((sample, _)) => generated.Edit.repeat(sample)))
    == heard(shuffled.map(((sample, _)) => generated.Edit.repeat(sample)))
}
