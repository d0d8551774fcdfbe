import ./samples { export_of, one_school }
import ./vanished { Vanished }

test "a held enrollment that has moved with its class is missing there, unless it's excused" {
  export =
    export_of(["schools S1,Oak", "schools S2,Elm", "classes C1,S2,Art", "pupils P1,S1,,Lee,3"])
  accepted = one_school()
  allowed: List<Text> = ["S1"]
  search = Search { roster: accepted, export, allowed, excused: Set() }
  expect search.find().is_empty()

  next = reconcile.next_roster(accepted, export, Set())
  expect Search { ..search, roster: next }.find()
    == [Vanished { school: "S2", table: :enrollments, missing: 1 }]
  expect Search { ..search, roster: next, excused: after_night(search, next) }.find().is_empty()
}
