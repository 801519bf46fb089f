// Reads the numbers, weekdays and times in a roster's settings. Each function returns none for a
// word that isn't well formed.
import time { TimeOfDay }
import ./needs { Need, Weekday, weekday_names }
import ./rest_notation { spells_minutes }
import ./rests { Hours, MinuteOfDay }
import ./runs { DayLimit }

pub fn parse_need(text: Str) -> Need? { Need.of(try text.parse_digits(10)) }

// Reads a day, or a range that may wrap past Sunday.
pub fn parse_weekdays(text: Str) -> List<Weekday>? {
  (from, to) = text.cut('-')
  first = try parse_weekday(from)
  last = try parse_weekday(to else from)
  List<Weekday>.filled_by((last - first).floor_mod(7) + 1, later => (first + later) % 7)
}

fn parse_weekday(text: Str) -> Weekday? {
  try weekday_names.find_where(name => name.equals_no_case_ascii(text))
}

pub fn parse_hours(text: Str) -> Hours? {
  (start, some(end)) = text.cut('-') else return none
  Hours {
    start: try parse_minute(start),
    end: if end == "24:00" { 0 } else { try parse_minute(end) },
  }
}

fn parse_minute(text: Str) -> MinuteOfDay? {
  if text.size != "HH:MM".size { return none }
  clock = try TimeOfDay.parse(text)
  clock.hour * 60 + clock.minute
}

pub fn parse_rest_limit(text: Str) -> Int? {
  // A limit is read as just what it spells, and is refused only if it spells nothing that fits.
  claim if result is some(total) { spells_minutes(text.bytes, total) }
  claim every total in 0..=Int.max_value() {
    if spells_minutes(text.bytes, total) { result == total }
  }

  (before, some(after)) = text.cut('h') else return parse_whole_minutes(text)
  hours = try before.parse_digits(10)
  minutes = if after.is_empty() { 0 } else { try parse_whole_minutes(after) }
  Int.of(60 * i128(hours) + minutes)
}

fn parse_whole_minutes(text: Str) -> Int? { (try text.strip_suffix("m")).parse_digits(10) }

pub fn parse_day_limit(text: Str) -> DayLimit? { DayLimit.of(try text.to_int()) }
