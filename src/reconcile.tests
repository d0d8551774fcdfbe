import ./changes
import ./generated
import ./model
import ./roster { Table }
import ./samples { class, enrollment, export_from, export_of, one_school, pupil, school }
import ./skipping

fn changes_for(rows: [Text], skipped: List<Text> = []) -> List<Text> {
  export = export_of(rows)
  next = next_roster(one_school(), export, skipping.left_out(export, skipped))
  changes.between(one_school(), next).map(change => "{change.action.name} {change.key.id}")
}

test "sound rows are added, changed and withdrawn" {
  expect changes_for([school, class, pupil, enrollment]).is_empty()
  expect changes_for([school, "classes C1,S1,Music", "pupils P2,S1,Bo,Ito,4"])
    == ["change C1", "add P2", "withdraw E1", "withdraw P1"]
}

test "a broken new pupil holds back their enrollment, and nothing else" {
  added: List<Text> = ["pupils P2,S1,,Ito,4", "pupils P3,S1,Cy,Fox,4", "enrollments E2,C1,P2"]
  expect changes_for([school, class, pupil, enrollment] + added) == ["add P3"]
}

test "a broken school holds back all that's in it" {
  expect changes_for(["schools S1,", "classes C1,S1,Music", "pupils P2,S1,Bo,Ito,4"]).is_empty()
}

test "a line that can't be read isn't a withdrawal" {
  line = each("pupils P1,S1,\"Ann,Lee,3", "pupils ,S1,Ann,Lee,3", "pupils P1;S1;Ann;Lee;3")
  expect changes_for([school, class, line, enrollment]).is_empty()
  expect changes_for([school, class, line]).is_empty()
}

test "a row that a spreadsheet has squeezed into its first cell isn't a withdrawal" {
  line = each(`pupils "P1,S1,Ann,Lee,3",,,,`, "pupils P1;S1;Ann;Lee;3,,,,", "pupils P,,,,")
  expect changes_for([school, class, line]).is_empty()
}

test "an unreadable line doesn't hold back withdrawals above it" {
  expect changes_for([school, pupil, "pupils ???"]) == ["withdraw E1", "withdraw C1"]
}

test "a pupil isn't withdrawn while a row names them" {
  expect changes_for([school, class, enrollment]).is_empty()
  expect changes_for([school, class, "enrollments E2,C1,P1"]) == ["withdraw E1"]
}

test "a held record keeps the parents that it had" {
  expect changes_for(["schools S2,Elm", "pupils P1,S2,,Lee,3"]) == ["add S2"]
}

fn changes_without_pk(rows: [Text]) -> List<Text> { changes_for(rows, ["PK"]) }

const pupil_in_pk = "pupils P1,S1,Ann,Lee,PK"

test "a record that's left out isn't added, and is withdrawn" {
  added: List<Text> = ["pupils P2,S1,Bo,Ito,PK", "enrollments E2,C1,P2"]
  expect changes_without_pk([school, class, pupil, enrollment] + added).is_empty()
  expect changes_without_pk([school, class, pupil_in_pk, enrollment])
    == ["withdraw E1", "withdraw P1"]
  expect changes_without_pk([school, class, pupil, added[0], "enrollments E1,C1,P2"])
    == ["withdraw E1"]
}

test "a skipped grade doesn't withdraw a pupil whose row is held" {
  expect changes_without_pk([school, class, "pupils P1,S1,Ann,,PK", enrollment]).is_empty()
  expect changes_without_pk([school, class, pupil_in_pk, pupil, enrollment]).is_empty()
  expect changes_without_pk(["schools S1,", class, pupil_in_pk, enrollment]).is_empty()
}

test "an unreadable line keeps a record that's left out as it was" {
  line = each("pupils P1,S1,\"Ann,Lee,K", "enrollments E1;C1;P2")
  expect changes_without_pk([school, class, pupil_in_pk, enrollment, line]).is_empty()
}

test "a held enrollment keeps a pupil who's left out, if it was accepted with them" {
  expect changes_without_pk([school, class, pupil_in_pk, "enrollments E1,,P1"]).is_empty()
  expect changes_without_pk([school, "classes C1,S1,", pupil_in_pk, enrollment]).is_empty()
  expect changes_without_pk([school, class, pupil_in_pk, enrollment, "enrollments E2,,P1"])
    == ["withdraw E1", "withdraw P1"]
}

// These may turn an id into another that's just as good, which nothing can detect.
fn could_be_in_id(byte: u8) -> Bool { byte is '\t' | '\n' | ' '..='~' and byte is not ',' | '"' }

test "no stray byte gets a record withdrawn, unless it makes another id" {
  // Nothing names these records, so only their own lines can keep them.
  (table, line) = each(
    (Table.schools, "S2,Elm\n"),
    (Table.classes, "C2,S1,Art\n"),
    (Table.pupils, "P2,S1,Bo,Ito,4\n"),
    (Table.enrollments, "E2,C1,P1\n"),
  )

  rows = [school, class, pupil, enrollment]
  row = "{table.name} {line.trim()}"
  accepted = samples.roster_of([school, class, pupil, enrollment, row])
  kept = accepted.records.keys().sorted_by(key => key.label())
  whole = export_of(rows)
  for at in 0..line.size - 1 {
    for removed in 0..=1 {
      for byte in u8(0)..=255 {
        if at + removed <= 2 and could_be_in_id(byte) { continue }
        damaged = concat([line[..at], [byte], line[at + removed..]])
        var export = copy whole
        export.add_table(table, concat([model.header_of(table.name), "\n", damaged]))
        expect next_roster(accepted, export, Set()).records.keys().sorted_by(key => key.label())
          == kept
      }
    }
  }
}

// Each night is its edits to the district, and the grades that it skips.
fn follow_model(nights: [(List<generated.Edit>, List<Text>)]) {
  var accepted = Roster.empty(), expected = model.Records()
  for (edits, grades) in [(List<generated.Edit>(), List<Text>())] + nights {
    files = generated.files(generated.district, edits)
    if model.second_header(files) is not none {
      expect export_from(files) fails _
      continue
    }

    export = export_from(files)
    accepted = next_roster(accepted, export, skipping.left_out(export, grades))
    expected = model.after_night(expected, model.read(files, grades))
    expect Map.of_pairs(
      accepted.records.map(
        (key, record) => ("{key.table.name} {key.id}", roster.cells(key, record))
      )
    ) == expected
  }
}

test "agrees with a plain model" (nights: List<List<generated.Edit>>) {
  set_time_limit(120s)
  follow_model(nights.map(edits => (edits, List<Text>())))
}

test "agrees with a plain model while grades are skipped" (
  nights: List<(List<generated.Edit>, generated.Skips)>,
) {
  set_time_limit(120s)
  follow_model(nights.map(((edits, skips)) => (edits, skips.grades())))
}
