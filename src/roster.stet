// What an office says about one rotation, and who works what as a result.
import time { Date }
import unicode
import ./cycle { AnyDay, Cycle, Duty, duty_at, turns_are_ignored }
import ./needs { Needs }
import ./rests { ShiftTimes }
import ./rotation { Standard, is_shifted }
import ./runs { DayLimit }

// `offset` is how many days into the cycle the crew is on the roster's start date.
pub data Crew { name: Text, offset: Int }

// Two names mean the same crew exactly when their keys are equal.
pub fn crew_key(name: Str) -> Text {
  // A place or a range is its own key.
  claim if is_digits_and_hyphens(name) { result == name }

  // Invisible characters go first, since one may stand between a letter and its accent.
  with_plain_i(case_folded(without_invisibles(name)))
}

pub spec fn is_digits_and_hyphens(name: Str) -> Bool {
  every c in name.bytes { c == '-' or '0' <= c <= '9' }
}

// This also trims spaces, and gives each accent one encoding.
fn case_folded(name: Str) -> Text {
  claim if is_digits_and_hyphens(name) { result == name }

  unicode.name_key(name)
}

fn without_invisibles(name: Str) -> Text {
  claim if name.is_ascii() { result == name }

  if name.is_ascii() { return name }

  var visible = ""
  for c in name.chars {
    if c is '\u{ad}' | '\u{200b}'..='\u{200d}' | '\u{2060}' | '\u{feff}' { continue }
    visible.push_char(c)
  }

  visible
}

const dot_above: Char = '\u{307}'

// Turns ı, and the i with an added dot that İ folds to, into i. Other accents stay.
fn with_plain_i(folded: Str) -> Text {
  claim if folded.is_ascii() { result == folded }

  if folded.is_ascii() { return folded }

  var plain = "", is_on_i = false
  for c in unicode.nfd(folded).chars {
    if is_on_i and c == dot_above { continue }
    plain.push_char(if c == 'ı' { 'i' } else { c })
    is_on_i = c is 'i' | 'ı' or (is_on_i and goes_before_dot(c))
  }

  plain
}

// NFD moves some accents, such as those below a letter, to between the letter and its dot.
fn goes_before_dot(c: Char) -> Bool { unicode.nfd("{dot_above}{c}") == "{c}{dot_above}" }

pub data Roster { cycle: Cycle, start: Date, crews: List<Crew>, needs: Needs = Map() }

// What a cycle is checked against. `min_rest` is in minutes.
pub data Rules { times: ShiftTimes, min_rest: Int, max_run: DayLimit }

// Days since the start date, and negative before it. The range is that of `time.days_between`.
pub type Day = Int where -7_000_000 <= it <= 7_000_000

pub fn Crew.duty_on(self, cycle: Cycle, day: Day) -> Duty {
  claim result == duty_at(cycle, @offset + day)

  // Reducing the offset first keeps even the largest from overflowing.
  proof turns_are_ignored(cycle, @offset, day)
  cycle.duty_on(@offset.floor_mod(cycle.days.size) + day)
}

pub fn Roster.crews_on(self, duty: Duty, day: Day) -> Int {
  claim result == @crews.count(crew => duty_at(@cycle, crew.offset + day) == duty)

  @crews.count(crew => crew.duty_on(@cycle, day) == duty)
}

pub proof fn every_crew_is_counted_once(roster: Roster, day: Day) {
  claim roster.crews_on(:early, day)
      + roster.crews_on(:late, day)
      + roster.crews_on(:night, day)
      + roster.crews_on(:rest, day)
    == roster.crews.size
}

// Returns the roster on its standard pattern, with offsets that make up for the new starting point.
pub fn Roster.standardized(self) -> Roster {
  claim is_standardized(self, result)

  standard = rotation.standardize(@cycle)
  crews = @crews.map(crew => crew.moved(@cycle, standard))
  Roster { ..self, cycle: standard.cycle, crews }
}

// Whether `moved` is on the standard cycle, and has the same crews, each with its old calendar and
// an offset within that cycle.
pub spec fn is_standardized(roster: Roster, moved: Roster) -> Bool {
  rotation.is_standard(moved.cycle)
    and moved.start == roster.start
    and moved.needs == roster.needs
    and moved.crews.size == roster.crews.size
    and every at, crew in roster.crews {
      keeps_calendar(crew, roster.cycle, moved.crews[at], moved.cycle)
    }
    and every crew in moved.crews { 0 <= crew.offset < moved.cycle.days.size }
}

pub spec fn keeps_calendar(crew: Crew, cycle: Cycle, moved: Crew, new_cycle: Cycle) -> Bool {
  moved.name == crew.name and every day: AnyDay {
    duty_at(new_cycle, moved.offset + day.number) == duty_at(cycle, crew.offset + day.number)
  }
}

fn Crew.moved(self, from: Cycle, to: Standard) -> Crew {
  proved require is_shifted(from, to.cycle, to.skipped)
  claim keeps_calendar(self, from, result, to.cycle), 0 <= result.offset < to.cycle.days.size

  ahead = @offset.floor_mod(from.days.size) - to.skipped
  offset = ahead.floor_mod(to.cycle.days.size)
  prove every day: AnyDay {
    duty_at(to.cycle, offset + day.number) == duty_at(from, @offset + day.number)
  } by {
    turns_are_ignored(to.cycle, ahead, day.number)
    turns_are_ignored(from, @offset, day.number)
  }

  Crew { ..self, offset }
}
