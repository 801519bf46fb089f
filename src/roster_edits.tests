import ./cycle { Cycle, Duty }

test "standardizing changes only the pattern and the offsets" {
  expect standardize("\u{feff}crew A  0 # 0\r\npattern  RR E E # x\n\nstart 2027-01-04\ncrew B -1")
    == "\u{feff}crew A  2 # 0\r\npattern  2E 2R # x\n\nstart 2027-01-04\ncrew B 1\n"
}

test "standardizing keeps the needs as they were written" {
  rest = "start 2027-01-04\nneed  e 02 sat-MON\tWed # x\nneed N 0\n"
  expect standardize("pattern R E\ncrew A 0\n{rest}") == "pattern E R\ncrew A 1\n{rest}"
}

type PatternLine = Int where 0 <= it <= 5
type Layout = plain | commented | spread

fn Layout.line(self, text: Str) -> Text {
  match self {
    :plain => "{text}\n"
    :commented => "# crew 9 9\n{text}#0 pattern é\n"
    :spread => "\r\n \t{text} \r\n"
  }
}

// The crews are named by numbers, so that a name could be mistaken for an offset.
fn file_with(
  written: Str,
  offsets: [Int],
  layouts: [Layout; 6],
  pattern_line: PatternLine,
) -> Text {
  var lines = List.filled_by(offsets.size, at => "crew {at} {offsets[at]}")
  lines.insert(1, "max-run 6")
  lines.insert(0, "start 2027-01-04")
  lines.insert(pattern_line, "pattern {written}")
  List.filled_by(lines.size, at => layouts[at].line(lines[at])).join("")
}

test "any file keeps its calendars and its other text, and gets offsets within the cycle" (
  others: List<Duty>,
  offsets: [Int; 3],
  layouts: [Layout; 6],
  pattern_line: PatternLine,
) {
  days = others + [Duty.night]
  written = "({Cycle { days }.spelled_out()})×2"
  rewritten = standardize(file_with(written, offsets, layouts, pattern_line))

  roster = parse(rewritten)
  moved = roster.crews.map(crew => crew.offset)
  expect rewritten == file_with(compact.write(roster.cycle), moved, layouts, pattern_line)
  for at, offset in offsets {
    expect 0 <= moved[at] < roster.cycle.days.size
    for day in 0..days.size {
      expect roster.cycle.days[(moved[at] + day) % roster.cycle.days.size]
        == days[(offset.floor_mod(days.size) + day) % days.size]
    }
  }
}

test "new offsets change nothing else in any file" (
  cycle: Cycle,
  offsets: [Int; 3],
  moves: [u8?; 3],
  layouts: [Layout; 6],
  pattern_line: PatternLine,
) {
  written = "({cycle.spelled_out()})×2"
  moved = List.filled_by(3, at => moves[at].map(offset => Int(offset)) else offsets[at])
  source = file_with(written, offsets, layouts, pattern_line)
  expected = file_with(written, moved, layouts, pattern_line)
  expect with_offsets(source, parse(source), parse(expected)) == expected
}

test "a standardized file gives the old calendar, and is already standard" (
  others: List<Duty>,
  offset: Int,
) {
  days = [Duty.late] + others + [Duty.late] + others
  written = Cycle { days }.spelled_out()
  rewritten = standardize("pattern {written}\nstart 2027-01-04\ncrew A 1\ncrew B {offset}")

  roster = parse(rewritten)
  for day in 0..days.size {
    expect roster.crews.map(crew => crew.duty_on(roster.cycle, day))
      == [days[(1 + day) % days.size], days[(offset.floor_mod(days.size) + day) % days.size]]
  }

  expect standardize(rewritten) == rewritten
}
