# Notes

## Open questions about the spec
SPEC.md is a short brief, so these were decided without the district.

- **What does the export look like?** Four CSV files with the columns in README.md, one row to a
  line. A line break inside quotes isn't supported, since two stray quotes could then hide every row
  between them, and those rows would look withdrawn. Every line of such a row is unreadable, and counts
  as a row for `--counts`.
- **Does the exporter end its last line?** It has to. Nothing else tells "Smith" cut to "Smi" from a
  new name, so a file without a last line ending counts as cut short.
- **How far should one unreadable line reach?** Its id and its school can't be trusted, so it holds
  back every withdrawal from its table, in all schools, until it's mended.
- **What's a school's threshold until somebody sets one?** Zero, so every removal needs confirming.
- **May other changes go ahead while removals wait for confirmation?** No. The whole night waits, for
  all schools.
- **Can the exporter give row counts?** They're optional. Without them, a cut between two lines passes
  for withdrawals, if it leaves each school a row and is within the thresholds. Requiring them stops that.
- **Should a held row with a new id hold back its table's withdrawals?** It doesn't, or each new pupil
  with a blank cell would. So a row whose id is garbled or shifted into another column is a withdrawal.
- **Has a school vanished if all its records are replaced, or move?** No. One row keeps it there, even a
  new one. Moves are changes, as is giving an enrollment another pupil, and have no threshold.
- **Should a threshold for an unknown school stop the run?** It only gets a warning, so a school whose id
  is misspelled there has the general threshold, which may be looser.

## Rules that must always hold
1. No change refers to a record that doesn't exist at that step.
2. A row that fails to parse is never taken as a withdrawal.
3. A broken row is held back, along with anything that depends on it, and the rest goes through.
4. Removals above a school's threshold are confirmed before any are written.
5. An export that's seen to be cut short, or from which a school has vanished, changes nothing.
6. The change files, applied in order, give exactly the accepted set. No batch is lost, repeated or
   seen in part, even after a crash.

## Other rules that a user would notice
- Headers match in any case and order. Cells are trimmed, blank lines are skipped, and ids are
  compared exactly. A byte-order mark at the start of any line is dropped.
- A line is unreadable if it has a misplaced quote, the wrong number of cells, a blank id, a control
  character other than a tab or bytes that aren't UTF-8, or if it repeats the header. So is a
  class, pupil or enrollment that has nothing but an id. It goes on the district's list.
- Rows that repeat each other exactly count as one record, though each counts for `--counts`.
- A pupil may be enrolled in another school's class. An enrollment counts toward its class's school.
- A row belongs to the school that its links lead to, through the export or else the accepted set. An
  enrollment's class is tried before its pupil, and then the links that the record was accepted with.
  That school's office gets its problems. If the links lead to no school, they go to the district.
- A row, even if it's held, shows that its school hasn't vanished. For that, an enrollment's pupil
  doesn't count, a held class stays in the school that it had, and a new class whose rows disagree is in
  none. An enrollment with no class to go by counts for the school that it had, if any.
- A school hasn't vanished if the table's unreadable lines could be all the missing rows of such
  schools. Those records are held instead.
- A code that isn't needed is ignored, and so is `--allow-vanished` for a school that hasn't vanished.
- Two thresholds for one school stop the run.
- In a report's name, a school's id is percent-encoded. In its cells, a ' comes before anything that a
  spreadsheet would run or convert. Change files have the values unaltered.
- Batches may be removed from changes/ once they're loaded. The numbering carries on. But an older
  accepted.bin that's restored after that can't be recognized, and its batch numbers are used again.
- A run refuses a DATA folder whose accepted.bin is lost, damaged or older than a batch in changes/.
  One that has no checksum is read as it is, and gets one with the next batch.
- A run refuses an export or counts inside DATA's reports/ or .pending/, since it would remove them.
- A symbolic link that leads out of EXPORT or DATA is refused.
- A held enrollment moves with its class, so its new school may count as vanished on the next run.
- A second run on the same folder waits for the first.
- A batch that was accepted just before a crash appears in changes/ when the next run starts.
- Exports carry no date, so an old one is taken as tonight's, subject to the thresholds.
