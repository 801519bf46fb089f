// Checks a roster against the office's limits and needs, and puts what it finds in words.
import time { Date }
import ./calendar { Period }
import ./cycle { AnyDay, Cycle }
import ./gaps { Gap }
import ./rests { Rest, is_rested_after }
import ./roster { Roster, Rules }
import ./runs { LongRuns, Run, works_for }
import ./slots { slots_per_day }

part proofs/report

// All that `check` reports. `broken_limits` has a line for each short rest and each long run. Gaps
// are only put in words as they're printed, since there may be three for each of millions of days.
pub data Problems { broken_limits: List<Text>, gaps: List<Gap> }

pub fn Problems.count(self) -> Int { @broken_limits.size + @gaps.size }

// The span would run past the year 9999, so its gaps couldn't be given dates.
pub data SpanTooLong { days: Int }

// Whether someone who follows the cycle is never, on any day past or future, called back too soon
// or kept at work too long.
pub spec fn keeps_limits(cycle: Cycle, rules: Rules) -> Bool {
  every day: AnyDay { keeps_limits_on(day, cycle, rules) }
}

pub spec fn keeps_limits_on(day: AnyDay, cycle: Cycle, rules: Rules) -> Bool {
  is_rested_after(day.number, cycle, rules.times, rules.min_rest)
    and not works_for(cycle, day.number, rules.max_run + 1)
}

pub fn problems(roster: Roster, rules: Rules) -> Problems {
  proved require rests.untimed_shift(roster.cycle, rules.times) is none
  claim if succeeds {
    (result.count() == 0) == (keeps_limits(roster.cycle, rules) and gaps.is_always_covered(roster))
  }

  Problems { broken_limits: broken_limits(roster.cycle, rules), gaps: find_gaps(roster) }
}

// Shows a line for each problem, and then a summary.
pub fn write(found: Problems, roster: Roster, rules: Rules, print: fn(Str)) {
  for line in found.broken_limits { print(line) }
  for gap in found.gaps { print(describe_gap(gap, roster.start)) }
  print(summary(roster, rules, found.count()))
}

// Returns a line for each short rest and each long run. Every crew works the whole cycle, so each
// line applies to all of them.
fn broken_limits(cycle: Cycle, rules: Rules) -> List<Text> {
  proved require rests.untimed_shift(cycle, rules.times) is none
  claim result.is_empty() == keeps_limits(cycle, rules)
  claim result.size
    == rests.short_rests(cycle, rules.times, rules.min_rest).size
      + match runs.long_runs(cycle, rules.max_run) {
        :endless => 1
        :found(found) => found.size
      }

  short_rests = rests.short_rests(cycle, rules.times, rules.min_rest)
  long_runs = runs.long_runs(cycle, rules.max_run)
  proof findings_decide(cycle, rules, short_rests, long_runs)

  short = short_rests.map(rest => describe_rest(rest, cycle))
  long: List<Text> = match long_runs {
    :endless => ["Long run: the cycle has no rest day, so the work never ends."]
    :found(found) => found.map(run => describe_run(run, cycle))
  }

  short + long
}

// A roster that needs nothing has no span, so its cycle may run past the year 9999.
fn find_gaps(roster: Roster) -> List<Gap> {
  claim if succeeds { result.is_empty() == gaps.is_always_covered(roster) }
  claim if succeeds {
    gaps.lists_gaps(result, roster, slots_per_day * gaps.span(roster))
  }

  // It's refused exactly when there's a need and the span's last date is past the year 9999.
  claim fails
    == (not roster.needs.is_empty() and roster.start.plus_days(gaps.span(roster) - 1) is none)

  if roster.needs.is_empty() { return [] }

  span = gaps.span(roster)
  if Period.lasting(roster.start, span) is none { fail SpanTooLong { days: span } }

  gaps.find(roster)
}

fn summary(roster: Roster, rules: Rules, problem_count: Int) -> Text {
  var limits = "rests of at least {minutes(rules.min_rest)}, runs of at most {days(rules.max_run)}"
  if not roster.needs.is_empty() { limits.add(", cover for {days(gaps.span(roster))}") }
  "{problem_count.with_noun("problem", "problems")} in {days(roster.cycle.days.size)} ({limits})."
}

fn describe_gap(gap: Gap, start: Date) -> Text {
  date = calendar.date_label(Date.from_day_number(start.day_number() + gap.day))
  "Short cover: {date} has {gap.crews} on {gap.shift.symbol()} and needs {gap.need}."
}

fn describe_rest(rest: Rest, cycle: Cycle) -> Text {
  length = if rest.minutes < 0 {
    "an overlap of {minutes(-rest.minutes)}"
  } else {
    minutes(rest.minutes)
  }

  before = "{cycle.duty_on(rest.day).symbol()} on {day_name(rest.day, cycle)}"
  after = "{cycle.duty_on(rest.next_day).symbol()} on {day_name(rest.next_day, cycle)}"
  "Short rest: {length} between {before} and {after}."
}

fn describe_run(run: Run, cycle: Cycle) -> Text {
  last = day_name(run.first_day + run.days - 1, cycle)
  "Long run: {days(run.days)} of work from {day_name(run.first_day, cycle)} to {last}."
}

fn day_name(day: Int, cycle: Cycle) -> Text {
  size = cycle.days.size
  if day < size { "day {day + 1}" } else { "day {day - size + 1} of the next cycle" }
}

fn minutes(count: Int) -> Text { count.with_noun("minute", "minutes") }
fn days(count: Int) -> Text { count.with_noun("day", "days") }
