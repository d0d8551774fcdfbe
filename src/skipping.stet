// Finds the records that are left out because a pupil's grade is skipped.
import ./export { Export }
import ./reconcile { sound }
import ./roster { Key, Record }

// The record is a pupil's, and has one of `grades` in the column of that name.
pub spec fn pupil_in(grades: [Text], key: Key, record: Record) -> Bool {
  any at, column in key.table.detail_columns() {
    column == "grade" and record.details.get(at) is some(grade) and grades.has(grade)
  }
}

fn is_pupil_in(grades: [Text], key: Key, record: Record) -> Bool {
  claim result == pupil_in(grades, key, record)

  key.table == :pupils and record.pupil_grade() is some(grade) and grades.has(grade)
}

spec fn row_has_grade(export: Export, grades: [Text], key: Key) -> Bool {
  export.listings.get(key) is some(listing) and pupil_in(grades, key, listing.first.record)
}

// A row that isn't sound is held back whatever grade it seems to have, so it's never left out.
pub spec fn is_left_out(export: Export, grades: [Text], key: Key) -> Bool {
  sound(export, key)
    and (row_has_grade(export, grades, key) or any link in export.listings[key].first.record.links {
      row_has_grade(export, grades, link)
    })
}

// Returns the pupils whose rows have one of `grades`, and the enrollments whose rows name them.
pub fn left_out(export: Export, grades: [Text]) -> Set<Key> {
  claim every key: Key { result.has(key) == is_left_out(export, grades, key) }
  claim reconcile.can_leave_out(export, result)

  // Without a pupil of those grades, it's as if none had been given.
  claim if every key, _ in export.listings { not row_has_grade(export, grades, key) } {
    result.is_empty()
  }

  var found = Set<Key>()
  if grades.is_empty() { return found }

  for key, listing in export.listings {
    record = listing.first.record
    is_skipped = is_pupil_in(grades, key, record) or record.links.any(link => {
      link.table == :pupils
        and export.listings.get(link) is some(pupil)
        and is_pupil_in(grades, link, pupil.first.record)
    })

    if is_skipped and reconcile.is_sound(export, key) { found.add(key) }
  }

  found
}
