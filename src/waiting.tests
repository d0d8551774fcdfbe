import ./changes as diff
import ./samples { ash_and_birch, edited, roster_of }

// The changes that are left over when Ash waits.
fn left_waiting(edits: [Text]) -> List<Text> {
  next = roster_of(edited(ash_and_birch, edits))
  ahead = go_ahead(roster_of(ash_and_birch), next, Set.of(["A"]))
  diff.between(ahead, next).map(change => "{change.action.name} {change.key.id}")
}

test "a waiting school's changes wait, and another's go ahead" {
  expect left_waiting(["schools A,Aspen", "classes CX,A,Chess", "pupils A2", "enrollments N2"])
    == ["change A", "add CX", "withdraw N2", "withdraw A2"]
  expect left_waiting(["schools B,Beech", "classes CX,B,Chess", "pupils B2", "enrollments N3"])
    .is_empty()
}

test "moves in and out wait" {
  expect left_waiting(["pupils A2,B,Bo,Kim,3", "pupils B2,A,Ed,Roy,3"])
    == ["change A2", "change B2"]
  expect left_waiting(["enrollments N1,CB,A1", "enrollments N3,CA,B2"])
    == ["change N1", "change N3"]
}

test "a waiting school gains no enrollment through a class that was to leave it" {
  expect left_waiting(["classes CA,B,Art", "enrollments N4,CA,B2"]) == ["change CA", "add N4"]
}

test "a row waits for a record that it links to only if that record's own change waits" {
  expect left_waiting(["pupils A3,A,Cy,Orr,4", "enrollments N4,CB,A3"]) == ["add A3", "add N4"]
  expect left_waiting(["pupils A2,A,Bo,Kim,4", "enrollments N3,CB,A2"])
    == ["change A2", "change N3"]
  expect left_waiting(["schools A,Aspen", "enrollments N4,CB,A2"]) == ["change A"]
}

test "a withdrawal waits while a remaining record links to it, at any remove" {
  birch: List<Text> = [
    "schools B", "classes CB", "pupils B1", "pupils B2", "enrollments N2", "enrollments N3",
  ]
  expect left_waiting(birch) == ["withdraw N2", "withdraw B1", "withdraw B"]
  expect left_waiting(["classes CB", "enrollments N3,CA,B2"]) == ["change N3", "withdraw CB"]
}
