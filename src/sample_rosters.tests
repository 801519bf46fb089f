// Rosters that several files of tests share.

pub const depot = """
  pattern N R 2E  # winter
  start 2027-01-04
  crew Alpha 0
  crew Zoë 2
  crew C -1
  """

pub const three_crews =
  "pattern E L N R\nstart 2027-01-04\ncrew Alpha 0\ncrew Bravo 1\ncrew Cedar 2\n"

pub const usual_rules = """
  shift E 06:00-14:00
  shift L 14:00-22:00
  shift N 22:00-06:00
  min-rest 11h
  max-run 6
  """

// Returns a roster that has a crew for each offset, named from C0 on.
pub fn roster_text(pattern: Str, offsets: [Int], start: Str = "2027-01-04") -> Text {
  var text = "pattern {pattern}\nstart {start}\n"
  for at, offset in offsets { text.add("crew C{at} {offset}\n") }
  text
}

// With its offsets two days apart, the yard has a crew on every shift.
pub fn yard(offsets: [Int; 4], names: [Str; 4] = ["Alpha", "Bravo", "Cedar", "Delta"]) -> Text {
  """
    pattern 2E 2L 2N 2R
    start 2027-01-04
    crew {names[0]} {offsets[0]}
    crew {names[1]} {offsets[1]}
    crew {names[2]} {offsets[2]}
    crew {names[3]} {offsets[3]}
    need E 1
    need L 1
    need N 1
    """
}

// The rest between L and E is 11 hours and 20 minutes.
pub fn with_min_rest(limit: Str) -> Text {
  """
    pattern L E R
    start 2027-01-04
    crew A 0
    shift E 07:00-15:00
    shift L 11:40-19:40
    min-rest {limit}
    max-run 6
    """
}
