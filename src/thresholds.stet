// How many of each school's records may be withdrawn in one night without confirmation.
import ./sheet

pub type Percent = Int where 0 <= it <= 100
pub type Threshold = records(Size) | percent(Percent)

// Whether `removals` is too many for a school that has `size` records.
pub fn Threshold.is_exceeded(self, removals: Size, size: Size) -> Bool {
  match self {
    :records(most) => removals > most
    :percent(percent) => removals * 100 > size * percent
  }
}

pub fn Threshold.label(self) -> Text {
  match self {
    :records(most) => "{most}"
    :percent(percent) => "{percent}%"
  }
}

const other_schools = "*"

pub data Thresholds { by_school: Map<Text, Threshold> = Map() }

// Until somebody sets a threshold, every removal needs confirming.
pub fn Thresholds.for_school(self, school: Text) -> Threshold {
  claim result
    == if @by_school.has(school) {
      @by_school[school]
    } else if @by_school.has("*") {
      @by_school["*"]
    } else {
      :records(0)
    }

  @by_school.get(school) else @by_school.get(other_schools) else :records(0)
}

// A misspelled id would leave its school with the general threshold, which may be looser.
pub fn Thresholds.unknown_schools(self, is_known: fn(Text) -> Bool) -> List<Text> {
  @by_school.keys().filter(school => school != other_schools and not is_known(school))
}

pub data Invalid { reason: Text }

pub fn parse(bytes: [u8]) -> Thresholds {
  var by_school = Map<Text, Threshold>()
  if bytes.trim().is_empty() { return Thresholds {} }

  // A person writes this file, and may leave off the last line ending.
  sheet.each_line(concat([bytes, "\n"]), ["school_id", "threshold"], (number, line) => {
    cells = match line {
      :cells(cells) => cells
      :unreadable(reason) => fail Invalid { reason: "line {number}: {reason}" }
    }

    threshold = parse_threshold(cells[1])
      else fail Invalid { reason: "line {number}: expected a count like 25, or 0% to 100%" }
    if by_school.put(cells[0], threshold) is not none {
      fail Invalid { reason: "line {number}: that school already has a threshold" }
    }
  }) catch sheet.Damage(damage) {
    fail Invalid { reason: damage.message() }
  }

  Thresholds { by_school }
}

fn parse_threshold(text: Str) -> Threshold? {
  if text.strip_suffix("%") is some(digits) { return :percent(try Percent.of(try digits.to_u64())) }
  :records(try Size.of(try text.to_u64()))
}
