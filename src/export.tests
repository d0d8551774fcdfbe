import ./samples { export_of }

fn pupil_1(rows: [Str]) -> Listing { export_of(rows).listings[Key { table: :pupils, id: "P1" }] }

test "a row becomes a record" {
  record = Record { links: [Key { table: :schools, id: "S1" }], details: ["Ann", "Lee", ""] }
  expect pupil_1(["pupils P1,S1,Ann,Lee,"])
    == Listing { first: Row { line: 2, record, blanks: [] } }
}

test "a blank in a required column breaks a row" {
  listing = pupil_1(["pupils P1,,Ann, ,3"])
  expect listing.is_broken() and listing.first.blanks == ["school_id", "family_name"]
}

test "an id may be repeated only if the rows agree" {
  expect not pupil_1(["pupils P1,S1,Ann,Lee,3", "pupils P1,S1,Ann,Lee,3"]).is_broken()
  expect pupil_1(["pupils P1,S1,Ann,Lee,3", "pupils P1,S2,Ann,Lee,3"]).is_broken()
}

test "a row without a trustworthy id is unreadable" {
  export = export_of(["pupils ,S1,Ann,Lee,3", "pupils P2,S1,Lee, Bo,Lee,3"])
  expect export.listings.is_empty() and export.unreadable.keys() == [:pupils]
  expect export.unreadable[:pupils] == [
    Unreadable { line: 2, reason: "its id is blank" },
    Unreadable { line: 3, reason: "it has 6 cells, not 5" },
  ]
}
