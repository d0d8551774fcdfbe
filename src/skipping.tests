import ./samples { ash_and_birch, edited, export_of }

fn left_out_of(rows: [Text], grades: List<Text> = ["PK"]) -> List<Text> {
  left_out(export_of(rows), grades).map(key => key.id)
}

const di_in_pk = "pupils B1,B,Di,Fox,PK"

test "a pupil is left out with their enrollments, even at another school" {
  expect left_out_of(edited(ash_and_birch, [di_in_pk])) == ["B1", "N2"]
  expect left_out_of(ash_and_birch, ["PK", "3"]) == ["A1", "A2", "B1", "B2", "N1", "N2", "N3"]
}

test "the trimmed grade has to match exactly" {
  rows = edited(ash_and_birch, ["pupils A2,A,Bo,Kim, PK\t"])
  expect left_out_of(rows) == ["A2"]
  expect left_out_of(rows, [each("pk", "P", "PK2", " PK", "Kim")]).is_empty()
  expect left_out_of(rows, []).is_empty()
}

test "only a pupil's grade counts" {
  rows: List<Text> = [
    "schools PK,PK",
    "classes PK,PK,PK",
    "pupils PK,PK,PK,PK,",
    "enrollments PK,PK,PK",
  ]
  expect left_out_of(rows).is_empty()
}

test "a row that's held back isn't left out, and nor is what depends on it" {
  rows = edited(ash_and_birch, [di_in_pk])
  expect left_out_of(rows + [each("pupils B1,B,Di,Fox,K", "pupils B1,B,Dy,Fox,PK")]).is_empty()
  expect left_out_of(edited(rows, [each("pupils B1,B,Di,,PK", "schools B,", "schools B")]))
    .is_empty()
  expect left_out_of(edited(rows, [each("enrollments N2,,B1", "classes CA,A,", "classes CA")]))
    == ["B1"]
}
