test "no id makes a path, or the name of another list" {
  expect problem_lists(["../S1", "district"], []).map(file => file.name)
    == ["district.csv", "school-..%2FS1.csv", "school-district.csv"]

  long = "é".repeat(300)
  expect list_name(long).size < 255 and list_name(long) != list_name(long + "x")
}

test "a name can't run as a formula" {
  problem = Problem {
    school: "S1",
    table: :pupils,
    line: 2,
    id: "007",
    details: ["=1+1", ""],
    reason: "why",
  }

  expect csv.rows(problem_list([problem]), ',')[1] == ["pupils.csv", "2", "'007", "'=1+1", "why"]
}
