import ./cycle { Duty }
import ./rests { Hours }
import ./roster_edits

fn mistake(source: Str) -> Text {
  _ = parse(source) catch e { return e.message }
  "accepted"
}

test "lines may come in any order, with comments, blanks and Windows line ends" {
  roster = parse(
    "\u{feff}crew Zoë -3#late\r\n\r\n# note\r\n\tstart  2027-01-04\r\npattern 2E  R # x\r\ncrew B 40"
  )
  expect roster.cycle.spelled_out() == "E E R"
  expect roster.start == Date { year: 2027, month: 1, day: 4 }
  expect roster.crews == [Crew { name: "Zoë", offset: -3 }, Crew { name: "B", offset: 40 }]
}

test "a roster needs a pattern, a start and a crew" {
  expect mistake("") == `there is no "pattern" line`
  expect mistake("pattern E\ncrew A 0") == `there is no "start" line`
  expect mistake("pattern E\nstart 2027-01-04") == `there is no "crew" line`
}

test "a mistake is reported where it is" {
  expect mistake("\ncrews A 0").starts_with("line 2, column 1: expected pattern, start")
  expect mistake("\n  pattern 2E 2D") == "line 2, column 15: expected E, L, N or R"
  expect mistake("pattern") == `line 1, column 1: expected a line such as "pattern 2E 2L 2N 4R"`
  expect mistake("start 2027-02-29") == "line 1, column 7: expected a date, as YYYY-MM-DD"
  expect mistake("crew A B 1") == `line 1, column 1: expected a line such as "crew Alpha 7"`
  expect mistake("crew A 1.5") == "line 1, column 8: expected an offset in days"
  expect mistake("crew A\u{1b} 1") == "line 1, column 6: a name can't have control characters"
}

test "a byte-order mark takes no column" {
  expect mistake("\u{feff}pattern 2D") == "line 1, column 10: expected E, L, N or R"
}

test "nothing may be given twice" {
  expect mistake("pattern E\npattern L") == `line 2, column 1: "pattern" is given twice`
  expect mistake("crew a 0\ncrew A 1") == `line 2, column 1: "crew A" is given twice`
}

const full = """
  pattern L N R
  start 2027-01-04
  crew A 0
  shift l 15:45-24:00
  shift N 22:00-06:30
  min-rest 11h30m
  max-run 6
  """

test "times and limits are read in minutes, and an unused shift needs no times" {
  (_, rules) = parse_with_rules(full)
  expect rules.times[:late] == Hours { start: 945, end: 0 }
  expect rules.times[:night] == Hours { start: 1320, end: 390 }
  expect (rules.min_rest, rules.max_run) == (690, 6)
}

// All that Unicode counts as the end of a line.
table LineEnd         | chars: Str {
  lf                  | "\n"
  cr_lf               | "\r\n"
  cr                  | "\r"
  vertical_tab        | "\u{b}"
  form_feed           | "\u{c}"
  next_line           | "\u{85}"
  line_separator      | "\u{2028}"
  paragraph_separator | "\u{2029}"
}

test "however a line ends, the next is read or the file is refused there" (
  position: u8,
  has_comment: Bool,
) {
  end = each(LineEnd.all)
  lines = "{full}\ncrew B 1\ncrew C 2".lines().map(line => "{line}")
  count = 1 + Int(position) % (lines.size - 1)
  before = lines[..count].join("\n") + if has_comment { " # note" } else { "" }
  source = "{before}{end.chars}{lines[count..].join("\n")}"

  if end is :lf | :cr_lf or mistake(source) == "accepted" {
    expect parse_with_rules(source) == parse_with_rules(lines.join("\n"))
  } else {
    expect mistake(source).starts_with("line {count},")
  }
}

test "only a check needs the times and limits" {
  setting = each("shift N", "min-rest", "max-run")
  source = full.replace(setting, "#")
  expect mistake(source) == "accepted"
  expect parse_with_rules(source) fails Mistake { message: "there is no \"{setting}\" line" }
}

test "a second start or limit can't replace the first" {
  line = each("start 2027-01-05", "min-rest 1m", "max-run 99")
  expect mistake("{full}\n{line}") == "line 8, column 1: \"{line.cut(' ').0}\" is given twice"
}

test "a shift has to have one letter and two clock times" {
  span = each("06:00", "6-14", "24:00-06:00", "22:00-25:00", "06:60-14:00", "06:00:30-14:00")
  expect mistake("shift E {span}") == "line 1, column 9: expected HH:MM-HH:MM"
  expect mistake("shift R 06:00-14:00") == "line 1, column 7: expected E, L or N"
  expect mistake("{full}\nshift L 14:00-22:00") == `line 8, column 1: "shift L" is given twice`
}

test "a limit has to make sense" {
  expect mistake("min-rest {each("11", "-1h", "-1s", "90s", "99999999999999999999h")}")
    == "line 1, column 10: expected a time with its unit, such as 11h, 11h30m or 690m"
  expect mistake("max-run {each("0", "-1", "6d")}") == "line 1, column 9: expected 1 or more days"
}

// Returns none if the roster is refused for its limit.
fn min_rest_read(limit: Str) -> Int? {
  (_, rules) = parse_with_rules(full.replace("11h30m", limit)) catch e {
    expect e.message
      == "line 6, column 10: expected a time with its unit, such as 11h, 11h30m or 690m"
    return none
  }

  rules.min_rest
}

test "a rest limit is 60 times its hours plus its minutes, if that fits" (
  hours: u64,
  minutes: u64,
) {
  zeros = "0".repeat(each(0, 1, 30))
  expect min_rest_read("{zeros}{hours}h") == Int.of(60 * i128(hours))
  expect min_rest_read("{zeros}{minutes}m") == Int.of(minutes)
  expect min_rest_read("{zeros}{hours}h{zeros}{minutes}m") == Int.of(60 * i128(hours) + minutes)
}

const amounts: List<Text> = ["", "0", "120", "1.5", "2.0", "+2", "-0", "1_0", "٢"]
const units: List<Text> = ["", "h", "m", "H", "M", "s", "d", "hr", "min"]

test "a rest limit is accepted in just its three forms" {
  limit = each(amounts) + each(units) + each(amounts) + each(units)
  if limit.is_empty() { return }

  var shape = limit.bytes.map(c => if c.is_digit() { u8('0') } else { c })
  while shape.contains("00") { shape = shape.replace("00", "0") }
  expect (min_rest_read(limit) is not none) == (shape.utf8_lossy() is "0h" | "0m" | "0h0m")
}

test "a rest limit is refused in the forms that other programs take" {
  limit = each("11.5h", "0", "+11h", "1d", "60s", "11hr", "PT11H", "11h30m0s", "11:30")
  expect min_rest_read(limit) is none
}

test "a rest limit may be zero, have over 59 minutes, or be the largest that fits" {
  expect min_rest_read("0m") == 0
  expect min_rest_read("11h90m") == 750
  expect min_rest_read("9223372036854775807m") == Int.max_value()
  expect min_rest_read("153722867280912930h7m") == Int.max_value()
  expect min_rest_read("9223372036854775808m") is none
  expect min_rest_read("153722867280912930h8m") is none
  expect min_rest_read("153722867280912931h") is none
}

// Returns what's asked of a shift from Monday to Sunday, with - where nothing is.
fn week_asked(lines: Str, duty: Duty) -> Text {
  asked = parse("{full}\n{lines}").needs
  List.filled_by(7, day => asked.get((duty, day)).map(need => "{need}") else "-").join(" ")
}

test "a need is for every day, or for the days and ranges that it names" {
  expect week_asked("need N 1", :night) == "1 1 1 1 1 1 1"
  expect week_asked("need N 1", :early) == "- - - - - - -"
  expect week_asked("need E 2 Mon-Fri\nneed E 1 Sat Sun", :early) == "2 2 2 2 2 1 1"
  expect week_asked("need l 999 sAT-mon WED # Thu\nneed E 3", :late) == "999 - 999 - - 999 999"
  expect week_asked("need E 0 Mon-Mon\nneed E 0007 Tue", :early) == "0 7 - - - - -"
}

test "a range has the days that are met in walking from its first to its last" {
  names: List<Text> = ["Mon", "Tue", "Wed", "Thu", "Fri", "Sat", "Sun"]
  first = each(0..7)
  length = each(1..=7)
  walked = (names + names)[first..first + length]
  expect week_asked("need E 1 {walked[0]}-{walked[length - 1]}", :early)
    == names.map(name => if walked.has(name) { "1" } else { "-" }).join(" ")
}

test "a need has to have a shift and a number from 0 to 999" {
  expect mistake(each("need", "need E"))
    == `line 1, column 1: expected a line such as "need E 2 Mon-Fri"`
  expect mistake("need {each("R", "EL", "1")} 1") == "line 1, column 6: expected E, L or N"
}

test "a need's number is just digits" {
  number = each("1000", "-1", "-0", "+1", "1.0", "1_0", "٢", "Mon", "99999999999999999999")
  expect mistake("need E {number}") == "line 1, column 8: expected 0 to 999 crews"
}

test "a need's other words have to be days or ranges" {
  word = each("Monday", "Mo", "Mon-", "-Mon", "-", "Mon-Tue-Wed", "Mon,Tue", "Mon–Fri", "2", "ſat")
  expect mistake("need E 1 Sun {word}")
    == "line 1, column 14: expected a day or a range, such as Sun or Mon-Fri"
}

test "a weekday can't be given twice for one shift, even with the same number" {
  expect mistake("need E 1 Mon mon") == "line 1, column 14: Mon is given twice for E"
  expect mistake("need L 1 Sat-Tue Tue-Wed") == "line 1, column 18: Tue is given twice for L"
  expect mistake("need N 0\nneed n 0 Sun") == "line 2, column 10: Sun is given twice for N"
  expect mistake("need N 1 Thu\nneed N 2") == "line 2, column 1: Thu is given twice for N"
}

fn damaged(position: u16, inserted: Str, cut: u8) -> Text {
  at = Int(position) % full.size
  "{full[..at]}{inserted}{full[min(at + cut, full.size)..]}"
}

test "a byte-order mark changes no verdict or message" (position: u16, inserted: Text, cut: u8) {
  // The space keeps a mark in the drawn text from being the file's first character.
  source = " {damaged(position, inserted, cut)}"
  expect mistake("\u{feff}{source}") == mistake(source)
}

test "a damaged file is read or refused, without a panic" (position: u16, inserted: Text, cut: u8) {
  source = damaged(position, inserted, cut)
  _ = parse_with_rules(source) catch _ {}
  _ = roster_edits.standardize(source) catch _ {}
}
