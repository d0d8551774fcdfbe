// The exporter's own count of each table's rows, which shows a file that was cut between two lines.
import ./export { Export }
import ./roster { Table }
import ./sheet

// Returns what's wrong, unless the file gives the right count for every table.
pub fn mismatch(bytes: [u8], export: Export) -> Text? {
  var stated = List<(Text, u64)>()
  sheet.each_line(bytes, ["file", "rows"], (number, line) => {
    :cells([file, rows]) = line else fail BadLine { number }
    stated.push((file, rows.to_u64() else fail BadLine { number }))
  }) catch e {
    return match e {
      sheet.Damage(damage) => damage.message()
      BadLine(bad) => "line {bad.number} isn't a file's name and a count"
    }
  }

  for table in Table.all {
    name = table.file_name()
    found = export.row_counts[Int(table)]
    if not stated.any(((file, _)) => file == name) { return "it has no count for {name}" }
    for (file, rows) in stated {
      if file == name and rows != found {
        return "it says {name} has {rows} rows, but it has {found}"
      }
    }
  }

  none
}

data BadLine { number: Int }
