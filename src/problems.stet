// Explains what was held back, and finds the office that can mend it.
import ./export { Export, Listing, Row, Unreadable }
import ./reconcile { sound, wanted }
import ./roster { Key, Record, Roster, Table }

// `school` is none if only the district can deal with it.
pub data Problem {
  school: Text?,
  table: Table,
  line: Int?,
  id: Text,
  details: List<Text>,
  reason: Text,
}

spec fn Problem.is_for_line(self, table: Table, bad: Unreadable) -> Bool {
  @school is none and @table == table and @line == bad.line and @id == ""
}

spec fn Problem.is_for(
  self,
  accepted: Roster,
  export: Export,
  key: Key,
  record: Record,
  line: Int?,
) -> Bool {
  @school == office_for(accepted, export, key, record)
    and @table == key.table
    and @id == key.id
    and @line == line
    and @details == record.details
}

spec fn covers_listing(
  problems: [Problem],
  accepted: Roster,
  export: Export,
  key: Key,
  listing: Listing,
) -> Bool {
  every row in [listing.first] + listing.rivals {
    any problem in problems { problem.is_for(accepted, export, key, row.record, row.line) }
  }
}

spec fn Problem.is_unreadable_line(self, export: Export) -> Bool {
  export.unreadable.get(@table) is some(lines) and any bad in lines { @is_for_line(@table, bad) }
}

spec fn Problem.is_held_row(self, accepted: Roster, export: Export) -> Bool {
  key = Key { table: @table, id: @id }
  export.listings.get(key) is some(listing)
    and not sound(export, key)
    and any row in [listing.first] + listing.rivals {
      @is_for(accepted, export, key, row.record, row.line)
    }
}

spec fn Problem.is_kept_record(
  self,
  accepted: Roster,
  export: Export,
  next: Roster,
  left_out: Set<Key>,
) -> Bool {
  key = Key { table: @table, id: @id }
  not wanted(export, left_out, key)
    and next.records.get(key) is some(record)
    and @is_for(accepted, export, key, record, none)
}

// `next` is what the accepted set becomes.
pub fn find(accepted: Roster, export: Export, next: Roster, left_out: Set<Key>) -> List<Problem> {
  // Each unreadable line is the district's problem.
  claim every table, lines in export.unreadable {
    every bad in lines {
      any problem in result { problem.is_for_line(table, bad) }
    }
  }

  // Each held row is its own school's problem.
  claim every key, listing in export.listings {
    sound(export, key) or covers_listing(result, accepted, export, key, listing)
  }

  // So is each record that's kept although it isn't wanted.
  claim every key, record in next.records {
    wanted(export, left_out, key)
      or any problem in result { problem.is_for(accepted, export, key, record, none) }
  }

  // Nothing else is a problem.
  claim every problem in result {
    problem.is_unreadable_line(export)
      or problem.is_held_row(accepted, export)
      or problem.is_kept_record(accepted, export, next, left_out)
  }

  unreadable_lines(export)
    + held_rows(accepted, export)
    + kept_records(accepted, export, next, left_out)
}

fn unreadable_lines(export: Export) -> List<Problem> {
  claim every problem in result { problem.is_unreadable_line(export) }

  var found = List<Problem>()
  for table, lines in export.unreadable {
    for bad in lines {
      reason = "this line can't be read: {bad.reason}"
      found.push(Problem { school: none, table, line: bad.line, id: "", details: [], reason })
    }
  }

  found
}

fn held_rows(accepted: Roster, export: Export) -> List<Problem> {
  claim every key, listing in export.listings {
    sound(export, key) or covers_listing(result, accepted, export, key, listing)
  }

  claim every problem in result { problem.is_held_row(accepted, export) }

  var found = List<Problem>()
  for key, listing in export.listings {
    invariant every done, own in export.listings {
      _rest.has(done) or sound(export, done) or covers_listing(found, accepted, export, done, own)
    }

    invariant every problem in found { problem.is_held_row(accepted, export) }

    if reconcile.is_sound(export, key) { continue }
    found += listing_problems(accepted, export, key, listing)
  }

  found
}

fn listing_problems(accepted: Roster, export: Export, key: Key, listing: Listing) -> List<Problem> {
  claim result.size == 1 + listing.rivals.size
  claim every at, row in [listing.first] + listing.rivals {
    result[at].is_for(accepted, export, key, row.record, row.line)
  }

  listing.rows().map(row => Problem {
    school: office_for(accepted, export, key, row.record),
    table: key.table,
    line: row.line,
    id: key.id,
    details: row.record.details,
    reason: "held back: {row_faults(export, listing, row).join("; ")}",
  })
}

fn kept_records(
  accepted: Roster,
  export: Export,
  next: Roster,
  left_out: Set<Key>,
) -> List<Problem> {
  claim every key, record in next.records {
    wanted(export, left_out, key)
      or any problem in result { problem.is_for(accepted, export, key, record, none) }
  }

  claim every problem in result { problem.is_kept_record(accepted, export, next, left_out) }

  var found = List<Problem>()
  for key, record in next.records {
    if reconcile.is_wanted(export, left_out, key) { continue }
    state = if left_out.has(key) { "left out" } else { "not in the export" }
    found.push(Problem {
      school: office_for(accepted, export, key, record),
      table: key.table,
      line: none,
      id: key.id,
      details: record.details,
      reason: "{state}, but not withdrawn: {why_kept(accepted, export, left_out, key, record)}",
    })
  }

  found
}

fn row_faults(export: Export, listing: Listing, row: Row) -> List<Text> {
  var faults = row.blanks.map(column => "{column} is blank")
  if listing.rivals.first() is some(rival) {
    other = if row.line == listing.first.line { rival.line } else { listing.first.line }
    faults.push("line {other} has the same id with different values")
  }

  for link in row.record.links {
    if link.id.is_blank() or reconcile.is_sound(export, link) { continue }
    state = if export.listings.has(link) { "is held back" } else { "isn't in the export" }
    faults.push("{link.label()} {state}")
  }

  faults
}

fn why_kept(
  accepted: Roster,
  export: Export,
  left_out: Set<Key>,
  key: Key,
  record: Record,
) -> Text {
  if export.unreadable.has(key.table) {
    return "{key.table.file_name()} has a line that can't be read, which is on the district's list"
  }

  held = record.links.first_where(link => reconcile.is_in_doubt(accepted, export, left_out, link))
  if held is some(parent) { "{parent.label()} is held back" } else { "a held record refers to it" }
}

// What a link leads to. Rows that name different schools have no say in that.
spec fn known_record(accepted: Roster, export: Export, key: Key) -> Record? {
  listing = export.listings.get(key) else return accepted.records.get(key)
  is_agreed = every school in listing.first.record.links {
    every rival in listing.rivals { rival.record.links.has(school) }
  }

  if is_agreed { listing.first.record } else { accepted.records.get(key) }
}

// The school that a class or a pupil names, if it's in the export or was accepted.
spec fn named_school(accepted: Roster, export: Export, record: Record) -> Text? {
  link = try record.links.first()
  if link.table == :schools and known_record(accepted, export, link) is not none {
    link.id
  } else {
    none
  }
}

// Follows the record's links up to a school, or else the links that it had when it was accepted.
pub fn office_for(accepted: Roster, export: Export, key: Key, record: Record) -> Text? {
  // A school is its own office, a class or a pupil has that of the school that it names, and an
  // enrollment has that of the school that its class names.
  claim if key.table == :schools {
    result == key.id
  } else if named_school(accepted, export, record) is some(school) {
    result == school
  } else if record.links.first() is some(class)
      and class.table == :classes
      and known_record(accepted, export, class) is some(parent)
      and named_school(accepted, export, parent) is some(school) {
    result == school
  }

  // No office is made up from a mistyped id.
  claim if key.table != :schools and result is some(id) {
    known_record(accepted, export, Key { table: :schools, id }) is not none
  }

  if key.table == :schools { return key.id }
  office_above(accepted, export, record)
    else office_above(accepted, export, try accepted.records.get(key))
}

fn office_above(accepted: Roster, export: Export, record: Record) -> Text? {
  for link in record.links {
    parent = linked_record(accepted, export, link) else continue
    if office_for(accepted, export, link, parent) is some(school) { return school }
  }

  none
}

fn linked_record(accepted: Roster, export: Export, link: Key) -> read Record? {
  claim result == known_record(accepted, export, link)

  if export.listings.get(link) is some(listing) and listing.agrees_on_links() {
    return listing.first.record
  }

  accepted.records.get(link)
}
