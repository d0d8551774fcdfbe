import ./changes
import ./model
import ./roster
import ./samples { export_of, one_school }

const school = "schools S1,Oak"
const class = "classes C1,S1,Art"
const pupil = "pupils P1,S1,Ann,Lee,3"
const enrollment = "enrollments E1,C1,P1"

fn changes_for(rows: [Str]) -> List<Text> {
  changes.between(one_school(), next_roster(one_school(), export_of(rows)))
    .map(change => "{change.action.name} {change.key.id}")
}

test "sound rows are added, changed and withdrawn" {
  expect changes_for([school, class, pupil, enrollment]).is_empty()
  expect changes_for([school, "classes C1,S1,Music", "pupils P2,S1,Bo,Ito,4"])
    == ["change C1", "add P2", "withdraw E1", "withdraw P1"]
}

test "a broken new pupil holds back their enrollment, and nothing else" {
  added = ["pupils P2,S1,,Ito,4", "pupils P3,S1,Cy,Fox,4", "enrollments E2,C1,P2"]
  expect changes_for([school, class, pupil, enrollment, added[0], added[1], added[2]]) == ["add P3"]
}

test "a broken school holds back all that's in it" {
  expect changes_for(["schools S1,", "classes C1,S1,Music", "pupils P2,S1,Bo,Ito,4"]).is_empty()
}

test "a line that can't be read isn't a withdrawal" {
  line = each("pupils P1,S1,\"Ann,Lee,3", "pupils ,S1,Ann,Lee,3", "pupils P1;S1;Ann;Lee;3")
  expect changes_for([school, class, line, enrollment]).is_empty()
  expect changes_for([school, class, line]).is_empty()
}

test "an unreadable line doesn't hold back withdrawals above it" {
  expect changes_for([school, pupil, "pupils ???"]) == ["withdraw E1", "withdraw C1"]
}

test "a pupil isn't withdrawn while a row names them" {
  expect changes_for([school, class, enrollment]).is_empty()
  expect changes_for([school, class, "enrollments E2,C1,P1"]) == ["withdraw E1"]
}

test "a held record keeps the parents that it had" {
  expect changes_for(["schools S2,Elm", "pupils P1,S2,,Lee,3"]) == ["add S2"]
}

test "agrees with a plain model" (nights: List<List<model.Edit>>) {
  var accepted = Roster.empty(), expected = model.Records()
  for rows in [model.district] + nights.map(model.edited) {
    accepted = next_roster(accepted, export_of(rows.map(row => row[..])))
    expected = model.after_night(expected, rows)
    expect Map.of_pairs(
      accepted.records.map(
        (key, record) => ("{key.table.name} {key.id}", roster.cells(key, record).join(","))
      )
    ) == expected
  }
}
