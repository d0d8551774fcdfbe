import ./changes as diff
import ./roster { Key, Record, Table }
import ./samples { roster_of }

const rows: List<Text> = [
  "schools S1,Oak",
  "schools S2,Elm",
  "classes C2,S2,Art",
  "pupils P1,S1,Ann,Lee,3",
  "pupils P2,S1,Bo,Ito,4",
  "pupils P3,S1,Cy,Fox,5",
  "enrollments E1,C2,P1",
]

fn withdrawing(ids: [Str]) -> List<Change> {
  after = roster_of(rows.filter(row => not ids.any(id => row.contains(" {id},"))))
  diff.between(roster_of(rows), after)
}

fn limits() -> Thresholds { thresholds.parse("school_id,threshold\nS1,1\nS2,49%\n") }

fn asking(ids: [Str], batch: Int = 1, codes: List<Text> = []) -> Request? {
  request(roster_of(rows), batch, withdrawing(ids), limits(), codes)
}

// Returns the code of each school that waits.
fn asking_each(
  ids: [Str],
  history: History = History {},
  codes: List<Text> = [],
) -> Map<Text, Text> {
  requests = school_requests(roster_of(rows), history, withdrawing(ids), limits(), codes)
  Map.of(requests, asked => (asked.excess.school, asked.code))
}

test "each school has its own threshold, and an enrollment counts toward its class's" {
  expect asking(["P2", "E1"]) is none
  expect asking(["P2", "P3", "E1"])?.excesses
    == [Excess { school: "S1", removals: 2, size: 4, threshold: :records(1) }]
  expect asking(["C2", "E1"])?.excesses
    == [Excess { school: "S2", removals: 2, size: 3, threshold: :percent(49) }]
}

test "a code confirms only the withdrawals that it was shown with, and only once" {
  code = asking(["P2", "P3"])?.code else panic("that's over the threshold")
  expect asking(["P2", "P3"], codes: [code]) is none
  expect asking(["P2", "P3", "E1"], codes: [code]) is not none
  expect asking(["P2", "P3"], batch: 2, codes: [code]) is not none
  expect asking(["P2", "P3"], codes: [""]) is not none
}

test "no two sets of withdrawals share a code, even if their ids run together or recur" {
  keys = [(Table.pupils, "1"), (Table.pupils, "2"), (Table.pupils, "12"), (Table.classes, "1")].map(
    ((table, id)) => Key { table, id }
  )
  var codes = Set<Text>()
  for batch in [1, 11] {
    for chosen in 0..1 << keys.size {
      var made = List<Change>()
      for at, key in keys {
        record = Record { links: [], details: [] }
        if ((chosen >> at) & 1) == 1 { made.push(Change { action: :withdraw, key, record }) }
      }

      codes.add(code_for(batch, made))
      for school in ["1", "11"] {
        history = History { totals: Map.of_pairs([("1", batch), ("11", batch)]) }
        codes.add(school_code(school, history, made.map(change => change.key)))
      }
    }
  }

  expect codes.size == 6 << keys.size
}

test "a school's code confirms only that school, and exactly its withdrawals" {
  both: List<Str> = ["P2", "P3", "C2", "E1"]
  shown = asking_each(both)
  expect shown.keys() == ["S1", "S2"]
  expect asking_each(both, codes: [shown["S1"]]).keys() == ["S2"]
  expect asking_each(both, codes: shown.values()).is_empty()
  expect asking_each(["P2", "P3"], codes: [shown["S1"]]).is_empty()
  expect asking_each(both + ["P1"], codes: shown.values()).keys() == ["S1"]
}

test "a school's code is ended by its own withdrawals, and not by another's" {
  codes = asking_each(["P2", "P3"]).values()
  others = History {}.after(roster_of(rows), withdrawing(["E1"]))
  expect asking_each(["P2", "P3"], others, codes).is_empty()

  own = others.after(roster_of(rows), withdrawing(["P2", "P3"]))
  expect asking_each(["P2", "P3"], own, codes).keys() == ["S1"]
}

test "a school's code doesn't depend on the order of its withdrawals" {
  keys = withdrawing(["P2", "P3"]).map(change => change.key)
  expect school_code("S1", History {}, keys) == school_code("S1", History {}, keys.reversed())
}
