// Why the parser, which keeps a stack of open brackets, agrees with the recursive grammar. Each of
// its states has an outcome, which is what the grammar makes of the rest, and no step changes it.
part of pattern

spec fn Parser.outcome(self) -> List<Duty>? { outcome_of(@input.rest, @days, @groups) }

spec fn Parser.is_in_range(self) -> Bool {
  @days.size <= max_days and every group in @groups { group.first_day <= @days.size }
}

// The whole cycle, or none if the pattern has to be refused.
spec fn outcome_of(text: [u8], days: [Duty], groups: [OpenGroup]) -> List<Duty>? {
  decreases (groups.size, 1)
  claim if result is not none { days.size <= max_days }

  items = try notation.leading_items(text)
  all = days + items.days
  if items.rest.size > 0 { return outcome_after_bracket(items.rest[1..], all, groups) }
  if groups.size == 0 and 1 <= all.size <= max_days { all } else { none }
}

// The same, just after a closing bracket.
spec fn outcome_after_bracket(text: [u8], days: [Duty], groups: [OpenGroup]) -> List<Duty>? {
  decreases (groups.size, 0)
  claim if result is not none {
    days.size <= max_days and leading_repeat(text) is some(times) and times.value <= max_days
  }

  group = try groups.last()
  if group.first_day >= days.size { return none }
  times = try leading_repeat(text)
  outcome_of(times.rest, with_repeat(days, group.first_day, times.value), groups[..groups.size - 1])
}

spec fn with_repeat(days: [Duty], first_day: Int, times: Int) -> [Duty] {
  require 0 <= first_day < days.size, times >= 1
  claim result.size == days.size + (days.size - first_day) * (times - 1)
  claim result.size >= days.size, result.size >= times

  days[..first_day] + repeated(days[first_day..], times)
}

proof fn spaces_are_ignored(text: [u8], days: [Duty], groups: [OpenGroup]) {
  claim notation.after_spaces(notation.after_spaces(text)) == notation.after_spaces(text)
  claim outcome_of(notation.after_spaces(text), days, groups) == outcome_of(text, days, groups)
}

spec fn starts_block(text: [u8]) -> Bool {
  text.size > 0 and notation.after_spaces(text) == text and text[0] != '(' and text[0] != ')'
}

proof fn bracket_opens(text: [u8], days: [Duty], groups: [OpenGroup], group: OpenGroup) {
  require text.size > 0, text[0] == '(', group.first_day == days.size
  claim outcome_of(text, days, groups) == outcome_of(text[1..], days, groups + [group])

  prove notation.after_spaces(text) == text
}

proof fn bracket_closes(text: [u8], days: [Duty], groups: [OpenGroup]) {
  require text.size > 0, text[0] == ')'
  claim outcome_of(text, days, groups) == outcome_after_bracket(text[1..], days, groups)
}

proof fn text_ends(text: [u8], days: [Duty], groups: [OpenGroup]) {
  require text.size == 0
  claim outcome_of(text, days, groups)
    == if groups.size == 0 and 1 <= days.size <= max_days { some(days) } else { none }
}

// Whether `days` goes on from `original` by copying its own days, from `first_day` on.
spec fn echoes(days: [Duty], original: [Duty], first_day: Int) -> Bool {
  0 <= first_day < original.size
    and original.is_prefix_of(days)
    and every day in original.size..days.size { days[day] == days[day - original.size + first_day] }
}

proof fn echo_is_repeat(days: [Duty], original: [Duty], first_day: Int, times: Int) {
  require echoes(days, original, first_day), times >= 1
  require days.size == original.size + (original.size - first_day) * (times - 1)
  decreases times
  claim days == with_repeat(original, first_day, times)

  group = original[first_day..]
  if times > 1 {
    shorter = days[..days.size - group.size]
    echo_is_repeat(shorter, original, first_day, times - 1)
  }
}
