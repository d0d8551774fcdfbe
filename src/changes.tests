import ./samples { one_school, roster_of }

fn steps(before: Roster, after: Roster) -> List<Text> {
  between(before, after).map(change => "{change.action.name} {change.key.id}")
}

expect steps(one_school(), one_school()).is_empty()
expect steps(Roster.empty(), one_school()) == ["add S1", "add C1", "add P1", "add E1"]

expect steps(one_school(), Roster.empty())
  == ["withdraw E1", "withdraw P1", "withdraw C1", "withdraw S1"]

test "a pupil moves after the new school opens, and before the old one closes" {
  after = roster_of([
    "schools S2,Elm",
    "classes C2,S2,Art",
    "pupils P1,S2,Ann,Lee,3",
    "enrollments E1,C2,P1",
  ])
  expect steps(one_school(), after)
    == ["add S2", "add C2", "change P1", "change E1", "withdraw C1", "withdraw S1"]
}
