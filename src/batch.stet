// Lays out a night's changes as numbered files.
import csv
import ./changes { Change }
import ./roster

pub data File { name: Text, text: Text }

// Each run of one action on one table becomes a file, so reading the files in the order of their
// names gives the changes in their own order.
pub fn files(changes: [Change]) -> List<File> {
  var written = List<File>()
  for run in changes.chunks_by(change => (change.action, change.key.table)) {
    (action, table) = (run[0].action, run[0].key.table)
    var writer = csv.Writer.for_programs(',', line_ending: :lf)
    writer.write_row(table.columns())
    for change in run { writer.write_row(roster.cells(change.key, change.record)) }

    name = "{(written.size + 1).zero_pad(2)}-{action.name}-{table.file_name()}"
    written.push(File { name, text: writer.take_text() })
  }

  written
}
