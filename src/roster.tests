expect Table.enrollments.columns() == ["id", "class_id", "pupil_id"]
expect Table.pupils.columns() == ["id", "school_id", "given_name", "family_name", "grade"]

test "a table's parents come before it" {
  child = each(Table.all)
  expect child.parents().all(parent => Int(parent) < Int(child))
}

test "a record's cells follow its table's columns" {
  record = Record { links: [Key { table: :schools, id: "S1" }], details: ["Art"] }
  expect cells(Key { table: :classes, id: "C1" }, record) == ["C1", "S1", "Art"]
}

test "a named part of a record comes from the column of that name" {
  pupil = record_of(:pupils, Table.pupils.columns())
  expect pupil.pupil_names() == ["given_name", "family_name"] and pupil.pupil_grade() == "grade"
  expect record_of(:enrollments, Table.enrollments.columns()).enrolled_class()
    == Key { table: :classes, id: "class_id" }
}
