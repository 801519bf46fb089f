// Reads the office's notation, such as (2E 2L 2N 4R)x3 5E 2R. Its grammar is in notation.stet.
import scan { Scanner }
import ./cycle { Cycle, Duty, max_days }
import ./notation { days_written, leading_count, leading_duty, leading_repeat, repeated }

part proofs/pattern

const digits = ascii_set("0123456789")
const spaces = ascii_set(" \t\n\r\u{c}")

type Count = Int where 1 <= it <= max_days

// A bracket that hasn't been closed: where it is in the text, and the first day inside it.
type OpenGroup { offset: Size, first_day: Size }

// The days that have been expanded so far, and the text that remains.
type Parser { input: Scanner, days: List<Duty> = [], groups: List<OpenGroup> = [] }

// Expands a pattern, or fails with a scan.ParseError that says where it's wrong.
pub fn parse(text: Str) -> Cycle {
  // The cycle has exactly the days that were written.
  claim if succeeds { days_written(text) is some(days) and result.days == days }

  // Every pattern that fits in the calendar is accepted.
  claim if days_written(text) is some(days) and days.size <= max_days { succeeds }
  claim never panics
  claim terminates

  var parser = Parser { input: scan.new(text) }
  parser.read_items()
  Cycle { days: parser.days }
}

fn Parser.read_items(edit self) {
  proved require @is_in_range()
  claim if succeeds {
    old @outcome() is some(days) and @days == days
  } else {
    old @outcome() is none
  }

  @skip_spaces()
  while not @input.is_at_end() {
    decreases @input.rest.size
    invariant @is_in_range() and @outcome() == old @outcome()
    invariant notation.after_spaces(@input.rest) == @input.rest.bytes

    offset = @input.offset()
    spec before = self
    if @input.eat("(") {
      group = OpenGroup { offset, first_day: @days.size }
      proof bracket_opens(before.input.rest, @days, @groups, group)
      @groups.push(group)
    } else if @input.eat(")") {
      @close_group(offset)
      proof bracket_closes(before.input.rest, before.days, before.groups)
    } else {
      @read_block(offset)
    }

    @skip_spaces()
  }

  proof text_ends(@input.rest, @days, @groups)
  if @groups.last() is some(group) {
    fail @input.error_at(group.offset, "this bracket is never closed")
  }

  if @days.is_empty() { fail @input.error("the pattern has no days") }
}

fn Parser.skip_spaces(edit self) {
  claim @input.rest.bytes == notation.after_spaces(old @input.rest)
  claim @days == old @days, @groups == old @groups
  claim @outcome() == old @outcome()
  claim notation.after_spaces(@input.rest) == @input.rest.bytes

  proof spaces_are_ignored(@input.rest, @days, @groups)
  @input.skip_while(spaces)
}

fn Parser.read_block(edit self, offset: Size) {
  proved require @is_in_range(), starts_block(@input.rest)
  claim if succeeds { @outcome() == old @outcome() } else { old @outcome() is none }
  claim if succeeds { @is_in_range() and @input.rest.size < old @input.rest.size }

  count = if @input.peek_byte() is some(next) and next.is_digit() { @read_count() } else { 1 }
  duty = @read_duty()
  @days.push(duty)
  @repeat_from(@days.size - 1, count, offset)
}

fn Parser.close_group(edit self, offset: Size) {
  proved require @is_in_range()
  claim outcome_after_bracket(old @input.rest, old @days, old @groups)
    == if succeeds { @outcome() } else { none }
  claim if succeeds { @is_in_range() and @input.rest.size < old @input.rest.size }

  group = @groups.pop() else fail @input.error_at(offset, "this bracket was never opened")
  if group.first_day == @days.size { fail @input.error_at(group.offset, "this group is empty") }
  count = @read_repeat()
  @repeat_from(group.first_day, count, group.offset)
}

fn Parser.read_repeat(edit self) -> Count {
  claim if leading_repeat(old @input.rest) is some(count) and count.value <= max_days {
    succeeds and result == count.value and @input.rest.bytes == count.rest
  } else {
    fails
  }

  claim @days == old @days, @groups == old @groups

  @input.skip_while(spaces)
  if not (@input.eat("x") or @input.eat("X") or @input.eat("×")) {
    fail @input.error("expected a repeat, such as x3, after the group")
  }

  @input.skip_while(spaces)
  count = @read_count()

  // (E R)x35E is more likely to be x3 5E with a space missing than x35 E.
  if @input.peek_byte() is some(next) and next.is_letter() {
    fail @input.error("expected a space after the repeat")
  }

  count
}

fn Parser.read_duty(edit self) -> Duty {
  claim if leading_duty(old @input.rest) is some(duty) {
    succeeds and result == duty and @input.rest.bytes == (old @input.rest).bytes[1..]
  } else {
    fails
  }

  claim @days == old @days, @groups == old @groups

  for duty in Duty.all {
    if @input.eat(duty.symbol()) or @input.eat(duty.symbol().lower_ascii()) { return duty }
  }

  fail @input.error("expected E, L, N or R")
}

fn Parser.read_count(edit self) -> Count {
  claim if leading_count(old @input.rest) is some(count) and count.value <= max_days {
    succeeds and result == count.value and @input.rest.bytes == count.rest
  } else {
    fails
  }

  claim @days == old @days, @groups == old @groups

  offset = @input.offset()
  word = @input.eat_while(digits)
  if word.is_empty() { fail @input.error("expected a number") }

  number = word.to_int() else fail @too_long(offset)
  if number == 0 { fail @input.error_at(offset, "a count has to be at least 1") }
  Count.of(number) else fail @too_long(offset)
}

// Makes the days from `first_day` on appear `count` times in all, for the item at `offset`.
fn Parser.repeat_from(edit self, first_day: Size, count: Count, offset: Size) {
  proved require first_day < @days.size <= max_days + 1
  claim succeeds == (with_repeat(old @days, first_day, count).size <= max_days)
  claim if succeeds { @days == with_repeat(old @days, first_day, count) }
  claim @days.size >= old @days.size, @groups == old @groups, @input.rest == old @input.rest

  added = (@days.size - first_day) * (count - 1)
  if @days.size + added > max_days { fail @too_long(offset) }
  for day in first_day..first_day + added {
    // Each new day copies the one that's a group's length before it, which may itself be new.
    invariant @days.size == old @days.size + day - first_day and echoes(@days, old @days, first_day)

    @days.push(@days[day])
  }

  proof echo_is_repeat(@days, old @days, first_day, count)
}

fn Parser.too_long(self, offset: Size) -> scan.ParseError {
  @input.error_at(offset, "the cycle is longer than the calendar's {max_days.with_commas()} days")
}
