import ./samples { export_of }

// Broken, repeated and unreadable rows were all exported, so they count.
fn with_last_line(line: Str) -> Text? {
  export = export_of(["schools S1,Oak", "schools S1,Oak", "schools S2,", "schools ???"])
  mismatch("file,rows\nclasses.csv,0\npupils.csv,0\nenrollments.csv,0\n{line}", export)
}

expect with_last_line("schools.csv,4\nteachers.csv,9\n") is none
expect with_last_line("schools.csv,5\n") == "it says schools.csv has 5 rows, but it has 4"
expect with_last_line("schools.csv,3\n") == "it says schools.csv has 3 rows, but it has 4"
expect with_last_line("") == "it has no count for schools.csv"
expect with_last_line("schools.csv,-4\n") == "line 5 isn't a file's name and a count"
expect with_last_line("schools.csv,4") == sheet.Damage.unfinished_line.message()
