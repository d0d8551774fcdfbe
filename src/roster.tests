expect Table.enrollments.columns() == ["id", "class_id", "pupil_id"]
expect Table.pupils.columns() == ["id", "school_id", "given_name", "family_name", "grade"]

test "a table's parents come before it" {
  child = each(Table.all)
  expect child.parents().all(parent => Int(parent) < Int(child))
}

test "a record's cells follow its table's columns" {
  record = Record { links: [Key { table: :schools, id: "S1" }], details: ["Art"] }
  expect cells(Key { table: :classes, id: "C1" }, record) == ["C1", "S1", "Art"]
}
