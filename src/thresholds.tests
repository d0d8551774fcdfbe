fn parsed(rows: Str) -> Thresholds { parse("school_id,threshold\n{rows}") }

test "a school's own threshold comes before the general one" {
  set = parsed("*,10%\nS1,25")
  expect set.for_school("S1") == :records(25) and set.for_school("S2") == :percent(10)
  expect parsed("S1,25").for_school("S2") == :records(0)
  expect parse("").for_school("S1") == :records(0)
}

test "reaching a threshold doesn't exceed it" {
  expect not Threshold.records(3).is_exceeded(3, 10) and Threshold.records(3).is_exceeded(4, 10)
  expect not Threshold.percent(10).is_exceeded(2, 20) and Threshold.percent(10).is_exceeded(2, 19)
}

test "a threshold that can't be read is refused" {
  text = each("", "-1", "101%", "1.5%", "ten", "%", "18446744073709551615")
  expect parsed("S1,{text}") fails Invalid {
    reason: "line 2: expected a count like 25, or 0% to 100%",
  }
}

expect parsed("S1,1\nS1,2") fails Invalid { reason: "line 3: that school already has a threshold" }
expect parsed("S1") fails Invalid { reason: "line 2: it has 1 cell, not 2" }
expect parse("school,limit\n") fails Invalid { reason: "it has no column school_id" }
