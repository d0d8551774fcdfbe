import ./changes as diff
import ./samples { ash_and_birch, edited, roster_of }

fn History.after_dropping(self, name: Str) -> History {
  accepted = roster_of(ash_and_birch)
  @after(accepted, diff.between(accepted, roster_of(edited(ash_and_birch, [name]))))
}

test "a withdrawal is remembered until every other school has lost a record too" {
  (a2, n3) = (Key { table: :pupils, id: "A2" }, Key { table: :enrollments, id: "N3" })
  first = History {}.after_dropping("pupils A2")
  expect first.withdrawn_at("A", a2) is none and first.withdrawn_at("B", a2) == 1

  second = first.after_dropping("enrollments N1")
  expect second.withdrawn_at("B", a2) == 1
  expect second.after_dropping("enrollments N3").stamps.by_record.keys() == [n3]
}
