# Notes

## Open questions about the spec
- **Does "not counting ignored columns" mean their names, or the cells below them?** It's taken as their
  names, since a second header may put any column anywhere. So `A,Ash,ID,name` under
  `id,name,state,sort_by` stops the night, though it's a sound row (bug 6 in REVIEWS.md).
- **Should a stranded enrollment be withdrawn unasked once nothing holds it?** It isn't. If its school
  still has no enrollment rows, that night stops until `--allow-vanished` names the school. It isn't a
  repeat, and a school with no row left in a table never loses a record there unasked.

## Rules that must always hold
1. No change refers to a record that doesn't exist at that step.
2. A row that fails to parse is never taken as a withdrawal.
3. A broken row is held back, along with anything that depends on it, and the rest goes through,
   unless it waits for a confirmation.
4. Removals above a school's threshold are confirmed before any are written. With `--per-school`, that
   means any of that school's, and only its own code confirms them.
5. An export that's seen to be cut short, or from which a school has vanished, changes nothing.
6. The change files, applied in order, give exactly the accepted set. No batch is lost, repeated or
   seen in part, even after a crash.
7. A waiting school's accepted records stay exactly as they were, with none gained, lost or altered,
   however often the run is repeated.
8. Confirming schools one at a time on one export, in any order and keeping the earlier codes, until
   none waits, ends in the same accepted records as confirming the whole night.
9. A school's code fits only that school and exactly its withdrawals, for as long as it waits with them.
   Once they're written, with or without `--per-school`, it never fits again, whichever school had them then.
10. No batch adds a pupil of a skipped grade, or changes a pupil's grade to one.
11. If no pupil's row has a skipped grade, the night goes exactly as it does without `--skip-grade`.
12. No record comes from a second header or a line inside a quoted cell, as README.md defines them.
13. The order of rows with one id never decides which office hears of a problem.
14. Repeating an accepted run, even with more codes, never finds a vanished school.

## Other rules that a user would notice
- Each line of a row with line breaks inside quotes counts as a row for `--counts`, unless it's blank.
- The spaces before an opening quote may be any that a cell is trimmed of, such as tabs. Whether a row
  with line breaks is well-formed depends only on its quotes, and not on how many cells it has.
- Headers match in any case and order. Cells are trimmed, blank lines are skipped, and ids are
  compared exactly. A byte-order mark at the start of any line is dropped.
- A line is unreadable if it has a misplaced quote, the wrong number of cells, a blank id, a control
  character other than a tab or bytes that aren't UTF-8, or if it repeats the header. So is a
  class, pupil or enrollment that has nothing but an id. It goes on the district's list.
- A held row with a new id doesn't hold back its table's withdrawals. So a row whose id is garbled or
  shifted into another column is a withdrawal.
- Without `--counts`, a cut between two lines passes for withdrawals, if it leaves each school a row and
  is within the thresholds. With `--per-school`, it does so for each school that's within its own.
- Rows that repeat each other exactly count as one record, though each counts for `--counts`.
- A pupil may be enrolled in another school's class. An enrollment counts toward its class's school.
- A row belongs to the school that its links lead to, through the export or else the accepted set. An
  enrollment's class is tried before its pupil, and then the links that the record was accepted with.
  That school's office gets its problems. If the links lead to no school, they go to the district.
- For the problem lists, a link to an id whose rows name different schools leads to the school that it
  was accepted with, or to none if it's new. A blank or unknown school counts as a different one. Each of
  those rows stays on the list of the school that it names.
- A row, even if it's held, shows that its school hasn't vanished. For that, an enrollment's pupil
  doesn't count, a held class stays in the school that it had, and a new class whose rows disagree is in
  none. An enrollment with no class to go by counts for the school that it had, if any.
- One row keeps a school from vanishing, even a new one. Moves are changes, as is giving an enrollment
  another pupil, and have no threshold.
- A school hasn't vanished if the table's unreadable lines could be all the missing rows of such
  schools. Those records are held instead.
- A code that isn't needed is ignored, and so is `--allow-vanished` for a school that hasn't vanished.
- A confirmation isn't remembered. So when two schools' withdrawals each wait for a move to the other,
  neither code does anything alone.
- Any withdrawal that's written for a school ends all the codes that the school had been given. So a
  code doesn't cover what's left once some of its withdrawals have been written. A withdrawal also ends
  any other school's code that covered that record.
- GRADE isn't trimmed, so one with a space around it matches nobody. One that's all spaces is blank.
- A held enrollment keeps a pupil who's left out only if it was accepted with that pupil. The pupil's
  other enrollments are still withdrawn.
- A record that's left out but not withdrawn is listed as it was accepted, for the school that has it.
- A pupil who moves to another school and into a skipped grade is a withdrawal from the old school. The
  row counts as a move in the search for vanished schools.
- Two thresholds for one school stop the run. One for an unknown school only gets a warning, so a school
  whose id is misspelled there has the general threshold.
- A waiting list describes a withdrawal as it was last accepted, and anything else by tonight's rows. A
  move between two waiting schools names both in its reason.
- In a report's name, a school's id is percent-encoded. In its cells, a ' comes before anything that a
  spreadsheet would run or convert. Change files have the values unaltered.
- Batches may be removed from changes/ once they're loaded. The numbering carries on. But an older
  accepted.bin that's restored after that can't be recognized, and its batch numbers are used again.
- A run refuses a DATA folder whose accepted.bin is lost, damaged or older than a batch in changes/.
  One that has no checksum is read as it is, and gets one with the next batch.
- A run refuses an export or counts inside DATA's reports/ or .pending/, since it would remove them.
- A symbolic link that leads out of EXPORT or DATA is refused.
- An enrollment stops being stranded once a night is accepted in which it has a row, its school has one
  in enrollments.csv, or `--allow-vanished` names that school. That's saved even if there's no batch. One
  that an earlier version stranded isn't known as such, so its school still needs `--allow-vanished`.
- A second run on the same folder waits for the first.
- A batch that was accepted just before a crash appears in changes/ when the next run starts.
- Exports carry no date, so an old one is taken as tonight's, subject to the thresholds.
