// What a pattern means, as the grammar gives it. This is what the parser is proved against, so it
// shares nothing with the parser, not even the letters.
//
//     pattern = item+
//     item    = count? letter | "(" pattern ")" "x" count
import ./cycle { Duty }

// The days that a text stands for, or none if it isn't a pattern.
pub spec fn days_written(text: [u8]) -> List<Duty>? {
  items = try leading_items(text)
  if items.days.size > 0 and items.rest.size == 0 { items.days } else { none }
}

// What's at the front of a text, and the text that follows it.
pub spec data Stretch { days: List<Duty>, rest: List<u8> }
pub spec data Number { value: Int, rest: List<u8> }

// The items up to a closing bracket or the end of the text, one after another.
pub spec fn leading_items(text: [u8]) -> Stretch? {
  decreases (text.size, 1)
  claim if result is some(items) { items.rest.size <= text.size }

  start = after_spaces(text)
  if start.size == 0 or start[0] == ')' { return Stretch { days: [], rest: start } }
  first = try if start[0] == '(' { leading_group(start) } else { leading_block(start) }
  others = try leading_items(first.rest)
  Stretch { days: first.days + others.days, rest: others.rest }
}

// A group such as (E R)x3.
pub spec fn leading_group(text: [u8]) -> Stretch? {
  require text.size > 0
  decreases (text.size, 0)
  claim if result is some(group) { group.rest.size < text.size }

  inside = try leading_items(text[1..])
  if inside.days.size == 0 or inside.rest.size == 0 { return none }
  times = try leading_repeat(inside.rest[1..])
  Stretch { days: repeated(inside.days, times.value), rest: times.rest }
}

// A repeat such as x3, which mustn't run into a letter.
pub spec fn leading_repeat(text: [u8]) -> Number? {
  claim if result is some(times) { times.value >= 1 and times.rest.size < text.size }

  times = try leading_count(after_spaces(try after_times_sign(after_spaces(text))))
  if times.rest.size > 0 and times.rest[0].is_letter() { none } else { times }
}

// Days of one duty, such as 2E or R.
pub spec fn leading_block(text: [u8]) -> Stretch? {
  claim if result is some(block) { block.rest.size < text.size }

  has_count = text.size > 0 and text[0].is_digit()
  count = if has_count { try leading_count(text) } else { Number { value: 1, rest: text } }
  duty = try leading_duty(count.rest)
  Stretch { days: repeated([duty], count.value), rest: count.rest[1..] }
}

pub spec fn leading_duty(text: [u8]) -> Duty? {
  match try text.first() {
    'E' | 'e' => :early
    'L' | 'l' => :late
    'N' | 'n' => :night
    'R' | 'r' => :rest
    else => none
  }
}

const digits = ascii_set("0123456789")
const spaces = ascii_set(" \t\n\r\u{c}")

pub spec fn leading_count(text: [u8]) -> Number? {
  claim if result is some(count) { count.value >= 1 and count.rest.size < text.size }

  end = text.skip(0, digits)
  value = value_of_digits(text[..end], 10)
  if value >= 1 { Number { value, rest: text[end..] } } else { none }
}

pub spec fn after_spaces(text: [u8]) -> [u8] { text[text.skip(0, spaces)..] }

pub spec fn after_times_sign(text: [u8]) -> [u8]? {
  text.strip_prefix("x") else text.strip_prefix("X") else text.strip_prefix("×")
}

pub spec fn repeated(days: [Duty], times: Int) -> [Duty] {
  claim if times >= 0 { result.size == days.size * times }

  if times <= 0 { [] } else { repeated(days, times - 1) + days }
}
