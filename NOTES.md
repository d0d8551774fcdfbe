# Notes

## Rules that must always hold
1. No change refers to a record that doesn't exist at that step.
2. The change files, applied in order, give exactly the accepted set. No batch is lost, repeated or
   seen in part, even after a crash.
3. A row that fails to parse is never taken as a withdrawal. No record comes from a second header or a
   line inside a quoted cell, as README.md defines them.
4. A broken row is held back, along with anything that depends on it, and the rest goes through,
   unless it waits for a confirmation.
5. An export that's seen to be cut short, or from which a school has vanished, changes nothing.
   Repeating an accepted run, even with more codes, never finds a vanished school.
6. Removals above a school's threshold are confirmed before any are written. With `--per-school`, that
   means any of that school's, and only its own code confirms them. While it waits, none of its accepted
   records is gained, lost or altered, however often the run is repeated.
7. Confirming schools one at a time on one export, in any order and keeping the earlier codes, until
   none waits, ends in the same accepted records as confirming the whole night.
8. A school's code fits only that school and exactly its withdrawals, for as long as it waits with them.
   It never fits again once any withdrawal is written for that school, or one of those records is
   withdrawn from another, with or without `--per-school`.
9. No batch adds a pupil of a skipped grade, or changes a pupil's grade to one. Skipping a grade that no
   pupil's row has makes no difference at all.
10. The order of rows with one id never decides which office hears of a problem.

## Other rules that a user would notice

### Reading
- Headers match in any case and order. Cells are trimmed, blank lines are skipped, and ids are
  compared exactly. A byte-order mark at the start of any line is dropped.
- Exports carry no date, so an old one is taken as tonight's, subject to the thresholds.
- Rows that repeat each other exactly count as one record. For `--counts`, every line below the header
  counts unless it's blank, even if it's such a repeat, is unreadable or is inside a quoted cell.
- The spaces before an opening quote may be any that a cell is trimmed of, such as tabs. Whether a row
  with line breaks is well-formed depends only on its quotes, and not on how many cells it has.

### Whose a record is
- A pupil may be enrolled in another school's class. An enrollment counts toward its class's school.
- A row's problems go to the school that its links lead to, through the export or else the accepted set.
  An enrollment's class is tried before its pupil, and then the links that the record was accepted with.
  A link to an id whose rows name different schools leads to the school that it was accepted with, or to
  none if it's new. A blank or unknown school counts as a different one.

### Vanished schools
- One row shows that its school hasn't vanished, even if it's new or held. For that, a held class stays in
  the school that it had, and a new class whose rows disagree is in none. An enrollment's pupil doesn't
  count, so one with no class to go by counts for the school that it had, if any.
- A school hasn't vanished if the table's unreadable lines could be all the missing rows of such
  schools. Those records are held instead.
- `--allow-vanished` is ignored for a school that hasn't vanished.
- An enrollment stops being stranded once a night is accepted in which it has a row, its school has one
  in enrollments.csv, or `--allow-vanished` names that school. That's saved even if there's no batch.

### Thresholds
- Moves are changes, as is giving an enrollment another pupil, and have no threshold.
- Two thresholds for one school stop the run. One for an unknown school only gets a warning, so a school
  whose id is misspelled there has the general threshold.
- A confirmation isn't remembered. So when two schools' withdrawals each wait for a move to the other,
  neither code does anything alone.

### Skipped grades
- GRADE isn't trimmed, so one with a space around it matches nobody. One that's all spaces is blank.
- A held enrollment keeps a pupil who's left out only if it was accepted with that pupil. The pupil's
  other enrollments are still withdrawn.
- A pupil who moves to another school and into a skipped grade is a withdrawal from the old school. The
  row counts as a move in the search for vanished schools.

### Reports
- A record whose withdrawal is held or waits is listed as it was last accepted, for the school that has it.
  Anything else is described by tonight's rows. A move between two waiting schools names both in its reason.
- In a report's name, a school's id is percent-encoded. In its cells, a ' comes before what a spreadsheet
  would run as a formula or change as a number, such as `=1+1` or `007`. Change files have the values unaltered.

### The folders
- Batches may be removed from changes/ once they're loaded. The numbering carries on. But an older
  accepted.bin that's restored after that can't be recognized, and its batch numbers are used again.
- A run refuses a DATA folder whose accepted.bin is lost, damaged or older than a batch in changes/.
  One that has no checksum is read as it is, and gets one with the next batch.
- A run refuses an export or counts inside DATA's reports/ or .pending/, since it would remove them. It
  also refuses a symbolic link that leads out of EXPORT or DATA.
- A second run on the same folder waits for the first.
- A batch that was accepted just before a crash appears in changes/ when the next run starts.
