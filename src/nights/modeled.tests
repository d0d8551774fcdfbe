// Drawn nights go as the plain model expects, under all the rules at once.
import server/scenarios
import ../generated { Pick, Skips, district }
import ./following { Input, follow_model, follow_model_by_school, input_of, limits_of }

test "each night goes as a plain model expects" (nights: generated.Nights) with scenarios {
  set_time_limit(120s)
  follow_model(nights, [Skips { picks: [false; 3] }; 3])
}

test "nights that skip grades go as a plain model expects" (
  nights: generated.Nights,
  skips: [Skips; 3],
) with scenarios {
  set_time_limit(120s)
  follow_model(nights, skips)
}

test "damaged nights go school by school as a plain model expects" (
  nights: generated.Nights,
  order: [Pick; 3],
) with scenarios {
  set_time_limit(120s)
  follow_model_by_school(district, nights.map(drawn => input_of(drawn)), order)
}

test "schools that share records go one by one as a plain model expects" (
  layouts: [generated.Layout; 2],
  is_lenient: [Bool; 3],
  order: [Pick; 3],
) with scenarios {
  set_time_limit(120s)
  limits = limits_of(is_lenient, 50)
  inputs = layouts.map(layout => Input { files: generated.files(layout.rows()), limits })
  follow_model_by_school(district, inputs, order)
}

test "damaged nights that skip grades go school by school as a plain model expects" (
  nights: generated.Nights,
  skips: [Skips; 3],
  order: [Pick; 3],
) with scenarios {
  set_time_limit(120s)
  inputs = List.filled_by(nights.size, at => input_of(nights[at], skips[at].grades()))
  follow_model_by_school(district, inputs, order)
}

test "schools that share left-out records go one by one as a plain model expects" (
  layouts: [(generated.Layout, Skips); 2],
  order: [Pick; 3],
) with scenarios {
  set_time_limit(120s)
  inputs = layouts.map(((layout, skips)) => Input {
    files: generated.files(layout.rows()),
    skipped: skips.grades(),
  })

  follow_model_by_school(district, inputs, order)
}
