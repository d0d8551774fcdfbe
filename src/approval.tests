import ./changes as diff
import ./roster { Key, Record, Table }
import ./samples { roster_of }

const rows: List<Str> = [
  "schools S1,Oak",
  "schools S2,Elm",
  "classes C2,S2,Art",
  "pupils P1,S1,Ann,Lee,3",
  "pupils P2,S1,Bo,Ito,4",
  "pupils P3,S1,Cy,Fox,5",
  "enrollments E1,C2,P1",
]

// Asks to withdraw these ids, with a threshold of 1 for S1 and 49% for S2.
fn asking(ids: [Str], batch: Int = 1, codes: List<Text> = []) -> Request? {
  after = roster_of(rows.filter(row => not ids.any(id => row.contains(" {id},"))))
  set = thresholds.parse("school_id,threshold\nS1,1\nS2,49%\n")
  request(roster_of(rows), batch, diff.between(roster_of(rows), after), set, codes)
}

test "each school is held to its own threshold, and an enrollment counts toward its class's" {
  expect asking(["P2", "E1"]) is none
  expect asking(["P2", "P3", "E1"])?.excesses
    == [Excess { school: "S1", removals: 2, held: 4, threshold: :records(1) }]
  expect asking(["C2", "E1"])?.excesses
    == [Excess { school: "S2", removals: 2, held: 3, threshold: :percent(49) }]
}

test "a code confirms only the withdrawals that it was shown with, and only once" {
  code = asking(["P2", "P3"])?.code else panic("that's over the threshold")
  expect asking(["P2", "P3"], codes: [code]) is none
  expect asking(["P2", "P3", "E1"], codes: [code]) is not none
  expect asking(["P2", "P3"], batch: 2, codes: [code]) is not none
  expect asking(["P2", "P3"], codes: [""]) is not none
}

test "no two sets of withdrawals share a code, even if their ids run together or recur" {
  keys = [(Table.pupils, "1"), (Table.pupils, "2"), (Table.pupils, "12"), (Table.classes, "1")].map(
    ((table, id)) => Key { table, id }
  )
  var codes = Set<Text>()
  for batch in [1, 11] {
    for chosen in 0..1 << keys.size {
      var made = List<Change>()
      for at, key in keys {
        record = Record { links: [], details: [] }
        if ((chosen >> at) & 1) == 1 { made.push(Change { action: :withdraw, key, record }) }
      }

      codes.add(code_for(batch, made))
    }
  }

  expect codes.size == 2 << keys.size
}
