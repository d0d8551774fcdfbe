# Reviews
Bugs 1 to 5 are fixed, within the limits that README.md gives for second headers and for line breaks inside
quotes. So is the gap about repeating an accepted night. Bug 6 is one of those limits. Bugs 7 and 8 are open.

## 2027-01-08, at 1805875
Two bugs, both in reading a file. Neither is new with `--skip-grade`.

### What was tried
- About 21,000 random nights, some with damaged rows, with drawn thresholds and skipped grades. Every
  batch went into a strict loader. Clean nights gave just the export less the skipped grades, repeats
  changed nothing, waiting schools were untouched, and one school at a time ended as the whole night did.
- 127 kills, each followed by three runs at once, and accepted.bin cut at every byte. Nothing was lost.
- Odd grades (`-1`, `PK,TK`, Unicode spaces) and school ids, links, DATA inside EXPORT, a batch fed back
  in as an export, an export replaced during a run, joined files and line breaks in quotes.
- 3.5 million rows (11 to 23 s, 2.5 GB), 20,000 schools, 1.2 million rows with one id, and 200,000 stray
  quotes. None was slow.

### Bugs
Each case starts with this export accepted, and a threshold of `*,5`. Then one file is replaced.

| File | Rows below the usual header |
|-|-|
| schools.csv | `A,Ash` |
| classes.csv | `C1,A,Art` |
| pupils.csv | `P1,A,Ann,Lee,3` and `P2,A,Bo,Kim,3` |
| enrollments.csv | `N1,C1,P1` and `N2,C1,P2` |

**1. A second header that renames one column is read as a row, and the rows below it go into the wrong
columns.** Run with `--skip-grade PK` and this pupils.csv:

    id,school_id,given_name,family_name,grade
    P1,A,Ann,Lee,3
    id,school_id,grade,given_name,last_name
    P2,A,3,Bo,Kim
    P3,A,PK,Cy,Orr

- Right: exit 3, with nothing accepted. README.md stops a night for a second header with the columns in
  another order, and for a header that lacks a column.
- Seen: exit 1, and a batch that changes Bo Kim to "3 Bo" in grade "Kim". It also adds the PK pupil, as
  "PK Cy" in grade "Orr". The only problem listed is the district's "school school_id isn't in the export".
- It can withdraw too. In enrollments.csv, put `pupil_id,class_id,enrollment_id` and `P2,C1,N2` in place
  of N2's row. N2 is withdrawn, although it's in the file.
- It can be silent. Add `id,school_name` and `B,Birch` to schools.csv. The run exits with 0, and adds a
  school with the id "id", named "school_name".

**2. A line inside a quoted cell becomes a record, if its row has another fault or is cut short.** Run
with this schools.csv, which has a space before the opening quote:

    id,name,address
    A,Ash,x
    B,Birch, "Office
    12 High St,Leeds,LS1
    UK"

- Right: no change, with lines 3 to 5 unreadable, as happens without the space. NOTES.md says that every
  line of a row with a line break inside quotes is unreadable.
- Seen: exit 1, and a batch that adds the school "12 High St", named "Leeds". Only lines 3 and 5 are listed.
- The same school is added if the space follows the closing quote instead. So it is if there's no space
  at all, and the file is cut after line 4.

### For the owner to decide
Each was seen, and could hurt a user. README.md or NOTES.md already names these:
- **Held rows outrank `--skip-grade`,** though the ticket makes no exception. A new PK pupil with a blank
  name goes on the office's list, and the run exits with 1. An accepted PK pupil stays, and is still paid
  for, while their own name or their class's is blank.
- **One unreadable line keeps left-out pupils in every school.** A line of `,,` in enrollments.csv kept
  every enrolled PK pupil, and put each on a problem list.
- **Without `--counts`, a cut between lines withdraws records** with exit 0, within the thresholds.
- **A row whose cells have shifted withdraws its record,** even though the row is held as broken.
- **One new row keeps a school from vanishing,** and moving all its pupils away needs no confirmation.
- **A misspelled school in thresholds.csv only gets a warning.** With `b,0` and `*,100`, B lost records unasked.
- **An old export is taken as tonight's,** and undid a later night's moves with exit 0.
- **An old accepted.bin that's restored after batches were removed** wrote a second, different batch 000002.
- **Repeating an accepted night can exit with 3,** after a held enrollment has moved with its class.

These aren't named anywhere:
- **A school whose pupils are all left out can drop from pupils.csv and enrollments.csv unnoticed.** An
  export that had lost those rows, and another school's pupil, exited with 3 in a folder that never used
  `--skip-grade`. In one that did, it exited with 0 and withdrew that pupil.
- **An export that's replaced during a run is mixed.** The old schools.csv and the new enrollments.csv
  were accepted together, with exit 0.
- **A report's own permissions last only one night.** school-A.csv went from 640 back to 644, so they
  can't keep one office from reading another's list. The folder's 700 or 750 is kept.
- **A line with only a byte-order mark or a no-break space is unreadable,** though it looks blank. So it
  holds back its table's withdrawals.

## 2027-01-08, a second review, at 3905937
Six more bugs, numbered on from those above, which are still open. Only bug 3 wrote wrong values.

### What was tried
- 32,000 random nights, each from a plain export and from one with shuffled rows and columns, mixed
  quoting and padding. The plain one's folder was begun by two older versions (ca4d2fa and acdc875). The
  exit codes and loaded records always agreed. Problems had the right line numbers, and about 5,800
  lists to confirm matched what their codes then wrote.
- Damaged second headers, rows that resemble headers, footers, odd thresholds and cells in reports.
- Codes that are kept for later nights, odd arguments and paths, closed streams, links inside DATA, one
  DATA inside another, owners and groups, and a write that fails partway.
- Every bit of a small accepted.bin flipped, and every tail overwritten. Each was refused.
- A 4.4 GB file, a 180 MB cell, 200,000 columns and 20,000 codes at once. None took over 6 s.

### Bugs
Unless it says otherwise, each case starts from the first review's accepted export and threshold.

**3. A second header in another order is missed if its line is unreadable, and the rows below it go into
the wrong columns.** Unlike in bug 1, every column has its right name. Run with `--skip-grade PK` and this
pupils.csv, whose line 3 ends in a comma:

    id,school_id,given_name,family_name,grade
    P1,A,Ann,Lee,3
    id,school_id,grade,given_name,family_name,
    P2,A,3,Bo,Kim
    P3,A,PK,Cy,Orr

- Right: exit 3, with nothing accepted, as happens without the comma. README.md stops a night for a second
  header with the columns in another order.
- Seen: exit 1, and a batch that changes Bo Kim to "3 Bo" in grade "Kim", and adds the PK pupil as "PK Cy".
  Only line 3 is listed.
- The same batch is written without the comma, if `cat` joins the two parts and the first lacks its last
  line ending. Names were also swapped below a second header with a Latin-1 byte in an ignored column.

**4. A school's code fits again after its withdrawal was written, if the class had moved.** Use
`--per-school` throughout, and the thresholds `A,0` and `B,5`. Start afresh with the schools A and B, the
classes `C1,A,Art`, `C2,A,Band` and `C3,B,Chess`, the same two pupils, and the enrollments `N1,C1,P1`,
`N2,C2,P2` and `N3,C3,P1`. Then run a night after each step:
1. Drop N2. A waits, with the code 7c4617f31fa0fefd.
2. Put N2 back, and move C2 to B.
3. Drop N2. It's withdrawn.
4. Put N2 back, and move C2 back to A.
5. Drop N2, and give the old code.

- Right: exit 5, with a new code. By rule 9 in NOTES.md, a code never fits again once its withdrawals are written.
- Seen: exit 0, and N2 is withdrawn, over A's threshold.

**5. A school's held enrollments go on another office's list, and not its own, when two schools use one
class id.** Add the school `B,Birch`, and give classes.csv the rows `C1,B,Chess`, `C1,A,Art` and
`C2,A,Band`. Put P2 in grade PK and N2 in class C2, and run with `--skip-grade PK`.
- Right: N2 is in school-A.csv. C1 is held, so it's still A's, and NOTES.md lists a record that's left out
  but not withdrawn "for the school that has it".
- Seen: N2 is only in school-B.csv. So is N1, which has nothing to do with the skipped grade. Swapping the
  two C1 rows puts both on A's list.

**6. A sound row is taken for a second header, by its ignored columns.** Run with this schools.csv, for a
school in Idaho:

    id,name,state,sort_by
    A,Ash,ID,name

- Right: exit 0 and "no changes", as with `WA` for `ID`. README.md says that other columns are ignored.
- Seen: exit 3, "it has a second header, with the columns in another order". No option gets past it.

**7. Reports don't mark ids and details that read as dates.** Add the class `MAR12,A,` and the pupil
`P3,A,April,,3`.
- Right: `'MAR12` and `'April 3` in school-A.csv. NOTES.md puts a ' before anything that a spreadsheet would convert.
- Seen: both are bare, as are the ids `DEC-01` and `1-Jan`. I had no spreadsheet to open them in, but
  `stet doc csv.Writer.for_people` says that MAR12 is read as a date.

**8. A DATA path that ends in `/.` is refused.** Run `roster export data/.`.
- Right: the same as with `data`. So it is with `data/`, `data/changes/..`, or `.` from inside.
- Seen: exit 2, and a message about "an invalid path" that doesn't say which.

**Bug 2 is wider than reported.** The fault can be in another row. Here C's row is well-formed, but B's
stray quote still gets the school "12 High St" added:

    id,name,address
    A,Ash,x
    B,Birch,"x
    C,Cedar,"
    12 High St,Leeds,LS1
    UK"

It's also added by bug 2's file without the space, if the last line ends in CR CR LF or has a `\"` in the cell.

### For the owner to decide
Each was seen, and isn't in the first review. README.md or NOTES.md already names these:
- **A two-line address in an ignored column stops the district** with `--counts`, if the exporter counts
  records. Without `--counts`, one in schools.csv holds back all that's in that school.
- **An id that's garbled but readable withdraws its record,** with exit 0. `NULL` did, and so did a
  byte-order mark inside the id's quotes.

These aren't named anywhere:
- **A code that was never used outlives the wait.** A waited to withdraw P2, Bo Kim, and the export was
  mended. P2 later became Zed Yu, and when that row went missing, the old code withdrew him. The
  district's code likewise outlived a night with no changes.
- **An export whose grades are all blank is accepted,** with exit 0. It cleared every pupil's grade, and
  added the PK pupil despite `--skip-grade PK`.
- **A footer or a comment in schools.csv becomes a school,** with exit 0, if it has one comma. `Total,1`
  and `# exported Jan 8, 2027` both did.
- **Confirming one school can make another wait, on the same export.** A was to lose 1 of 5 records at
  20%, and that withdrawal waited for B. A pupil's move out of A went ahead. So the run with B's code
  found 1 of 4, and asked for A's.
- **Only the user who owns reports/ can run a night,** so another account can't confirm for a nightly job.
  Even root got exit 2. So did a run after reports/ was given another group and mode 750.
- **A batch doesn't take the group of a setgid changes/,** so with umask 027 a loader in that group has no
  access to it. Setting the group and setgid on a new DATA works, for reports/ too.
- **Filing loaded batches under changes/2027/ stops the night,** as "a batch that's newer than accepted.bin".
