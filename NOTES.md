# Notes

## Open questions about the spec
SPEC.md is a short brief, so these were decided without the district.

- **What does the export look like?** Four CSV files with the columns in README.md, one row to a
  line. A line break inside quotes isn't supported, since two stray quotes could then hide every row
  between them, and those rows would look withdrawn.
- **Does the exporter end its last line?** It has to. Nothing else tells "Smith" cut to "Smi" from a
  new name, so a file without a last line ending counts as cut short.
- **How far should one unreadable line reach?** Its id and its school can't be trusted, so it holds
  back every withdrawal from its table, in all schools, until it's mended.
- **What's a school's threshold until somebody sets one?** Zero, so every removal needs confirming.
- **May other changes go ahead while removals wait for confirmation?** No. The whole night waits, for
  all schools.

## Rules that must always hold
1. No change refers to a record that doesn't exist at that step.
2. A row that fails to parse is never taken as a withdrawal.
3. A broken row is held back, along with anything that depends on it, and the rest goes through.
4. Removals above a school's threshold are confirmed before any are written.
5. An export that was cut short, or from which a school has vanished, changes nothing.
6. The change files, applied in order, give exactly the accepted set. No batch is lost, repeated or
   seen in part, even after a crash.
