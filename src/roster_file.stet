// Reads a roster file's settings, or says where the first mistake is.
import time { Date }
import ./cycle { Cycle, Duty }
import ./names { crew_key }
import ./needs { Need, Needs, Weekday, weekday_names }
import ./pattern
import ./rests { ShiftTimes }
import ./roster { Crew, Roster, Rules }
import ./roster_lines { Line, Word, split_lines }
import ./roster_values {
  parse_day_limit, parse_hours, parse_need, parse_rest_limit, parse_weekdays,
}
import ./runs { DayLimit }

// What's wrong with a roster file, and where.
pub data Mistake { message: Text }

// What the lines so far have said.
type Draft {
  source: Str,
  cycle: Cycle? = none,
  start: Date? = none,
  crews: List<Crew> = [],
  crew_keys: Set<Text> = Set(),
  needs: Needs = Map(),
  times: ShiftTimes = Map(),
  min_rest: Int? = none,
  max_run: DayLimit? = none,
  given: Set<Text> = Set(),
}

// The shift times and the limits may be left out, but any that are there have to be well formed.
pub fn parse(source: Str) -> Roster { read_draft(source).roster() }

pub fn parse_with_rules(source: Str) -> (Roster, Rules) {
  claim if succeeds { rests.untimed_shift(result.0.cycle, result.1.times) is none }

  draft = read_draft(source)
  roster = draft.roster()
  rules = draft.rules(roster.cycle)
  (roster, rules)
}

fn read_draft(source: Str) -> Draft {
  var draft = Draft { source }
  if roster_lines.find_stray_break(source) is some(offset) {
    fail draft.mistake(offset, "a line has to end with LF or CR LF")
  }

  for line in split_lines(source) { draft.read_line(line) }
  draft
}

fn Draft.roster(self) -> Roster {
  cycle = @cycle else fail missing("pattern")
  start = @start else fail missing("start")
  if @crews.is_empty() { fail missing("crew") }
  Roster { cycle, start, crews: @crews, needs: @needs }
}

// The limits have no defaults, so a roster can't pass a check because one was forgotten.
fn Draft.rules(self, cycle: Cycle) -> Rules {
  if rests.untimed_shift(cycle, @times) is some(duty) { fail missing("shift {duty.symbol()}") }
  min_rest = @min_rest else fail missing("min-rest")
  max_run = @max_run else fail missing("max-run")
  Rules { times: @times, min_rest, max_run }
}

fn missing(setting: Str) -> Mistake { Mistake { message: "there is no \"{setting}\" line" } }

fn Draft.read_line(edit self, line: Line) {
  match line.keyword.text {
    "pattern" => @read_pattern(line)
    "start" => @read_start(line)
    "crew" => @read_crew(line)
    "need" => @read_need(line)
    "shift" => @read_shift(line)
    "min-rest" => @read_min_rest(line)
    "max-run" => @read_max_run(line)
    else => {
      fail @mistake(
        line.keyword.offset,
        "expected pattern, start, crew, need, shift, min-rest or max-run",
      )
    }
  }
}

fn Draft.read_pattern(edit self, line: Line) {
  [first, ..] = line.values else fail @wrong_form(line, "pattern 2E 2L 2N 4R")
  @only_once(line, "pattern")
  text = @source[first.offset..line.values[line.values.size - 1].end()]
  @cycle = pattern.parse(text) catch e { fail @mistake(first.offset + e.offset, e.message) }
}

fn Draft.read_start(edit self, line: Line) {
  [word] = line.values else fail @wrong_form(line, "start 2027-01-04")
  @only_once(line, "start")
  @start = Date.parse(word.text) else fail @mistake(word.offset, "expected a date, as YYYY-MM-DD")
}

fn Draft.read_crew(edit self, line: Line) {
  [name, number] = line.values else fail @wrong_form(line, "crew Alpha 7")
  if name.text.chars.any(c => c.is_unsafe_to_print()) {
    fail @mistake(name.offset, "a name can't have control characters")
  }

  if not @crew_keys.add(crew_key(name.text)) { fail @given_twice(line, "crew {name.text}") }
  offset = number.text.to_int() else fail @mistake(number.offset, "expected an offset in days")
  @crews.push(Crew { name: name.text, offset })
}

fn Draft.read_need(edit self, line: Line) {
  [letter, number, ..] = line.values else fail @wrong_form(line, "need E 2 Mon-Fri")
  duty = @shift_named(letter)
  need = parse_need(number.text) else fail @mistake(number.offset, "expected 0 to 999 crews")
  if line.values.size == 2 {
    for weekday in 0..7 { @ask_for(need, duty, weekday, line.keyword) }
  }

  for word in line.values[2..] {
    weekdays = parse_weekdays(word.text)
      else fail @mistake(word.offset, "expected a day or a range, such as Sun or Mon-Fri")
    for weekday in weekdays { @ask_for(need, duty, weekday, word) }
  }
}

fn Draft.ask_for(edit self, need: Need, duty: Duty, weekday: Weekday, word: Word) {
  if @needs.has((duty, weekday)) {
    fail @mistake(word.offset, "{weekday_names[weekday]} is given twice for {duty.symbol()}")
  }

  @needs[(duty, weekday)] = need
}

fn Draft.shift_named(self, letter: Word) -> Duty {
  Duty.all.first_where(each => each != :rest and each.symbol() == letter.text.upper_ascii())
    else fail @mistake(letter.offset, "expected E, L or N")
}

fn Draft.read_shift(edit self, line: Line) {
  [letter, span] = line.values else fail @wrong_form(line, "shift N 22:00-06:00")
  duty = @shift_named(letter)
  @only_once(line, "shift {duty.symbol()}")
  @times[duty] = parse_hours(span.text) else fail @mistake(span.offset, "expected HH:MM-HH:MM")
}

// The unit is required, or an office that meant 11 hours could be checked against 11 minutes.
fn Draft.read_min_rest(edit self, line: Line) {
  [word] = line.values else fail @wrong_form(line, "min-rest 11h")
  @only_once(line, "min-rest")
  @min_rest = parse_rest_limit(word.text)
    else fail @mistake(word.offset, "expected a time with its unit, such as 11h, 11h30m or 690m")
}

fn Draft.read_max_run(edit self, line: Line) {
  [word] = line.values else fail @wrong_form(line, "max-run 6")
  @only_once(line, "max-run")
  @max_run = parse_day_limit(word.text) else fail @mistake(word.offset, "expected 1 or more days")
}

fn Draft.only_once(edit self, line: Line, setting: Str) {
  if not @given.add(setting) { fail @given_twice(line, setting) }
}

fn Draft.given_twice(self, line: Line, setting: Str) -> Mistake {
  @mistake(line.keyword.offset, "\"{setting}\" is given twice")
}

fn Draft.wrong_form(self, line: Line, example: Str) -> Mistake {
  @mistake(line.keyword.offset, "expected a line such as \"{example}\"")
}

fn Draft.mistake(self, offset: Size, problem: Str) -> Mistake {
  at = roster_lines.position(@source, offset)
  Mistake { message: "line {at.line}, column {at.column}: {problem}" }
}
