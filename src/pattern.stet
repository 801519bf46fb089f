// Reads the office's notation, such as (2E 2L 2N 4R)x3 5E 2R.
//
//     pattern = item+
//     item    = count? letter | "(" pattern ")" "x" count
import scan { Scanner }
import ./cycle { Cycle, Duty, max_days }

const digits = ascii_set("0123456789")

type Count = Int where 1 <= it <= max_days

// A bracket that hasn't been closed: where it is in the text, and the first day inside it.
type OpenGroup { offset: Size, first_day: Size }

// The days that have been expanded so far, and the text that remains.
type Parser { input: Scanner, days: List<Duty> = [], groups: List<OpenGroup> = [] }

// Expands a pattern, or fails with a scan.ParseError that says where it's wrong.
pub fn parse(text: Str) -> Cycle {
  var parser = Parser { input: scan.new(text) }
  parser.read_items()
  Cycle { days: parser.days }
}

fn Parser.read_items(edit self) {
  while @input.skip_to_token() is some(next) {
    offset = @input.offset()
    if @input.eat("(") {
      @groups.push(OpenGroup { offset, first_day: @days.size })
    } else if @input.eat(")") {
      @close_group(offset)
    } else {
      count = if next.is_digit() { @read_count() } else { 1 }
      duty = @read_duty()
      @days.push(duty)
      @repeat_from(@days.size - 1, count, offset)
    }
  }

  if @groups.last() is some(group) {
    fail @input.error_at(group.offset, "this bracket is never closed")
  }

  if @days.is_empty() { fail @input.error("the pattern has no days") }
}

fn Parser.close_group(edit self, offset: Size) {
  group = @groups.pop() else fail @input.error_at(offset, "this bracket was never opened")
  if group.first_day == @days.size { fail @input.error_at(group.offset, "this group is empty") }
  if not (@input.eat_token("x") or @input.eat_token("X") or @input.eat_token("×")) {
    fail @input.error("expected a repeat, such as x3, after the group")
  }

  count = @read_count()

  // (E R)x35E is more likely to be x3 5E with a space missing than x35 E.
  if @input.peek_byte() is some(next) and next.is_letter() {
    fail @input.error("expected a space after the repeat")
  }

  @repeat_from(group.first_day, count, group.offset)
}

fn Parser.read_duty(edit self) -> Duty {
  for duty in Duty.all {
    if @input.eat(duty.symbol()) or @input.eat(duty.symbol().lower_ascii()) { return duty }
  }

  fail @input.error("expected E, L, N or R")
}

fn Parser.read_count(edit self) -> Count {
  _ = @input.skip_to_token()
  offset = @input.offset()
  word = @input.eat_while(digits)
  if word.is_empty() { fail @input.error("expected a number") }

  number = word.to_int() else fail @too_long(offset)
  if number == 0 { fail @input.error_at(offset, "a count has to be at least 1") }
  Count.of(number) else fail @too_long(offset)
}

// Makes the days from `first_day` on appear `count` times in all, for the item at `offset`.
fn Parser.repeat_from(edit self, first_day: Size, count: Count, offset: Size) {
  added = (@days.size - first_day) * (count - 1)
  if @days.size + added > max_days { fail @too_long(offset) }
  for day in first_day..first_day + added { @days.push(@days[day]) }
}

fn Parser.too_long(self, offset: Size) -> scan.ParseError {
  @input.error_at(offset, "the cycle is longer than the calendar's {max_days.with_commas()} days")
}
