import ./generated
import ./model
import ./reconcile
import ./samples { class, enrollment, export_from, export_of, one_school, pupil, school }

fn find(accepted: Roster, export: Export, allowed: [Text]) -> List<Vanished> {
  Search { roster: accepted, export, allowed, excused: Set() }.find()
}

fn gone_from(rows: [Text], allowed: [Text] = []) -> List<Table> {
  find(one_school(), export_of(rows), allowed).map(gone => gone.table)
}

test "a school can vanish from any table" {
  expect gone_from([school, class, pupil, enrollment]).is_empty()
  expect gone_from([class, pupil, enrollment]) == [:schools]
  expect gone_from([school, pupil, enrollment]) == [:classes]
  expect gone_from([school, class, enrollment]) == [:pupils]
  expect gone_from([school, class, pupil]) == [:enrollments]
}

test "only the school that's named may vanish" {
  expect gone_from([], ["S1"]).is_empty()
  expect gone_from([], ["S2"]).size == 4
}

test "a new term's classes, or pupils who have all moved, aren't a vanishing" {
  expect gone_from([school, "classes C2,S1,Art", pupil, "enrollments E2,C2,P1"]).is_empty()
  expect gone_from([school, "schools S2,Elm", class, "pupils P1,S2,Ann,Lee,3", enrollment])
    .is_empty()
}

test "an unreadable line explains one missing row, and no more" {
  expect gone_from(["schools S1", class, pupil, enrollment]).is_empty()

  two_pupils = samples.roster_of([school, pupil, "pupils P2,S1,Bo,Ito,4"])
  expect find(two_pupils, export_of([school, "pupils ???"]), [])
    == [Vanished { school: "S1", table: :pupils, missing: 2 }]
}

test "a row is left even if an earlier one has its id" {
  (other, own) = ("classes C2,S2,Art", "classes C2,S1,Art")
  expect gone_from([school, "schools S2,Elm", own, other, pupil, enrollment]).is_empty()
  expect gone_from([school, "schools S2,Elm", other, own, pupil, enrollment]).is_empty()
}

// S2's pupil takes a class in each school.
const two_schools: List<Text> = [
  school,
  "schools S2,Elm",
  "classes C2,S2,Art",
  "pupils P2,S2,Bo,Ito,4",
]

// Looks at an export that has these rows for S1, and has lost S2's enrollment.
fn after_cut(rows: List<Text>) -> List<Vanished> {
  accepted =
    samples.roster_of(two_schools + [class, "enrollments E1,C1,P2", "enrollments E2,C2,P2"])
  find(accepted, export_of(two_schools + rows), [])
}

test "one school's broken row doesn't hide that another's enrollments have vanished" {
  gone = [Vanished { school: "S2", table: :enrollments, missing: 1 }]
  expect after_cut([class, "enrollments E1,,P2", "enrollments E3,C1,P2"]) == gone
  expect after_cut(["classes C1,S2,Art", class, "enrollments E1,C1,P2"]) == gone
}

test "however a class and its enrollment are broken, the same school has vanished" {
  broken = each("classes C1,S2,", "classes C1,S9,Art", "classes C1,,Art")
  classes: List<Text> = match each(0..6) {
    0 => [class]
    1 => [broken]
    2 => [broken, class]
    3 => [class, broken]
    4 => ["classes C1,S2,Art", broken]
    else => ["classes C3,S1,Art"]
  }

  link = each("C1", "C9", "")
  enrollments: List<Text> = ["enrollments E1,{link},P2", "enrollments E3,{link},P2"]
  expect after_cut(classes + enrollments)
    == [Vanished { school: "S2", table: :enrollments, missing: 1 }]
}

test "the order of the rows doesn't matter" (added: List<generated.Sample>) {
  accepted = samples.roster_of(generated.district)
  edits = added.map(sample => generated.Edit.repeat(sample))
  expect find(accepted, export_from(generated.files([], edits)), [])
    == find(accepted, export_from(generated.files([], edits.reversed())), [])
}

test "agrees with a plain model" (nights: generated.Nights) {
  set_time_limit(120s)
  first = generated.files(generated.district)
  var accepted = reconcile.next_roster(Roster.empty(), export_from(first), Set())
  var before = model.after_night(Map(), model.read(first))
  for night in nights {
    if model.second_header(night.files()) is not none { continue }

    (export, tonight) = (export_from(night.files()), model.read(night.files()))
    found = find(accepted, export, night.allowed())
    expect found.map(gone => ("{gone.table.name}", gone.school, gone.missing))
      == model.vanished(before, tonight, night.allowed())

    accepted = reconcile.next_roster(accepted, export, Set())
    before = model.after_night(before, tonight)
  }
}
