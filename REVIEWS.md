# Reviews

## 2027-01-08, at 1805875
Two bugs, both in reading a file. Neither is new with `--skip-grade`.

### What was tried
- About 21,000 random nights, some with damaged rows, with drawn thresholds and skipped grades. Every
  batch went into a strict loader. Clean nights gave just the export less the skipped grades, repeats
  changed nothing, waiting schools were untouched, and one school at a time ended as the whole night did.
- 127 kills, each followed by three runs at once, and accepted.bin cut at every byte. Nothing was lost.
- Odd grades (`-1`, `PK,TK`, Unicode spaces) and school ids, links, DATA inside EXPORT, a batch fed back
  in as an export, an export replaced during a run, joined files and line breaks in quotes.
- 3.5 million rows (11 to 23 s, 2.5 GB), 20,000 schools, 1.2 million rows with one id, and 200,000 stray
  quotes. None was slow.

### Bugs
Each case starts with this export accepted, and a threshold of `*,5`. Then one file is replaced.

| File | Rows below the usual header |
|-|-|
| schools.csv | `A,Ash` |
| classes.csv | `C1,A,Art` |
| pupils.csv | `P1,A,Ann,Lee,3` and `P2,A,Bo,Kim,3` |
| enrollments.csv | `N1,C1,P1` and `N2,C1,P2` |

**1. A second header that renames one column is read as a row, and the rows below it go into the wrong
columns.** Run with `--skip-grade PK` and this pupils.csv:

    id,school_id,given_name,family_name,grade
    P1,A,Ann,Lee,3
    id,school_id,grade,given_name,last_name
    P2,A,3,Bo,Kim
    P3,A,PK,Cy,Orr

- Right: exit 3, with nothing accepted. README.md stops a night for a second header with the columns in
  another order, and for a header that lacks a column.
- Seen: exit 1, and a batch that changes Bo Kim to "3 Bo" in grade "Kim". It also adds the PK pupil, as
  "PK Cy" in grade "Orr". The only problem listed is the district's "school school_id isn't in the export".
- It can withdraw too. In enrollments.csv, put `pupil_id,class_id,enrollment_id` and `P2,C1,N2` in place
  of N2's row. N2 is withdrawn, although it's in the file.
- It can be silent. Add `id,school_name` and `B,Birch` to schools.csv. The run exits with 0, and adds a
  school with the id "id", named "school_name".

**2. A line inside a quoted cell becomes a record, if its row has another fault or is cut short.** Run
with this schools.csv, which has a space before the opening quote:

    id,name,address
    A,Ash,x
    B,Birch, "Office
    12 High St,Leeds,LS1
    UK"

- Right: no change, with lines 3 to 5 unreadable, as happens without the space. NOTES.md says that every
  line of a row with a line break inside quotes is unreadable.
- Seen: exit 1, and a batch that adds the school "12 High St", named "Leeds". Only lines 3 and 5 are listed.
- The same school is added if the space follows the closing quote instead. So it is if there's no space
  at all, and the file is cut after line 4.

### For the owner to decide
Each was seen, and could hurt a user. README.md or NOTES.md already names these:
- **Held rows outrank `--skip-grade`,** though the ticket makes no exception. A new PK pupil with a blank
  name goes on the office's list, and the run exits with 1. An accepted PK pupil stays, and is still paid
  for, while their own name or their class's is blank.
- **One unreadable line keeps left-out pupils in every school.** A line of `,,` in enrollments.csv kept
  every enrolled PK pupil, and put each on a problem list.
- **Without `--counts`, a cut between lines withdraws records** with exit 0, within the thresholds.
- **A row whose cells have shifted withdraws its record,** even though the row is held as broken.
- **One new row keeps a school from vanishing,** and moving all its pupils away needs no confirmation.
- **A misspelled school in thresholds.csv only gets a warning.** With `b,0` and `*,100`, B lost records unasked.
- **An old export is taken as tonight's,** and undid a later night's moves with exit 0.
- **An old accepted.bin that's restored after batches were removed** wrote a second, different batch 000002.
- **Repeating an accepted night can exit with 3,** after a held enrollment has moved with its class.

These aren't named anywhere:
- **A school whose pupils are all left out can drop from pupils.csv and enrollments.csv unnoticed.** An
  export that had lost those rows, and another school's pupil, exited with 3 in a folder that never used
  `--skip-grade`. In one that did, it exited with 0 and withdrew that pupil.
- **An export that's replaced during a run is mixed.** The old schools.csv and the new enrollments.csv
  were accepted together, with exit 0.
- **A report's own permissions last only one night.** school-A.csv went from 640 back to 644, so they
  can't keep one office from reading another's list. The folder's 700 or 750 is kept.
- **A line with only a byte-order mark or a no-break space is unreadable,** though it looks blank. So it
  holds back its table's withdrawals.
