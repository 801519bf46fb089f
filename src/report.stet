// Checks a cycle against the office's limits, and puts what it finds in words.
import time { Date }
import ./calendar
import ./cycle { AnyDay, Cycle }
import ./gaps { Gap }
import ./rests { Rest, is_rested_after }
import ./roster { Roster, Rules }
import ./runs { LongRuns, Run, works_for }

part proofs/report

// Whether someone who follows the cycle is never, on any day past or future, called back too soon
// or kept at work too long.
pub spec fn keeps_limits(cycle: Cycle, rules: Rules) -> Bool {
  every day: AnyDay { keeps_limits_on(day, cycle, rules) }
}

pub spec fn keeps_limits_on(day: AnyDay, cycle: Cycle, rules: Rules) -> Bool {
  is_rested_after(day.number, cycle, rules.times, rules.min_rest)
    and not works_for(cycle, day.number, rules.max_run + 1)
}

// Returns a line for each short rest and each long run. Every crew works the whole cycle, so each
// line applies to all of them.
pub fn problems(cycle: Cycle, rules: Rules) -> List<Text> {
  proved require rests.untimed_shift(cycle, rules.times) is none
  claim result.is_empty() == keeps_limits(cycle, rules)
  claim result.size
    == rests.short_rests(cycle, rules.times, rules.min_rest).size
      + match runs.long_runs(cycle, rules.max_run) {
        :endless => 1
        :found(found) => found.size
      }

  short_rests = rests.short_rests(cycle, rules.times, rules.min_rest)
  long_runs = runs.long_runs(cycle, rules.max_run)
  proof findings_decide(cycle, rules, short_rests, long_runs)

  short = short_rests.map(rest => describe_rest(rest, cycle))
  long: List<Text> = match long_runs {
    :endless => ["Long run: the cycle has no rest day, so the work never ends."]
    :found(found) => found.map(run => describe_run(run, cycle))
  }

  short + long
}

pub fn summary(roster: Roster, rules: Rules, problem_count: Int) -> Text {
  var limits = "rests of at least {minutes(rules.min_rest)}, runs of at most {days(rules.max_run)}"
  if not roster.needs.is_empty() { limits.add(", cover for {days(gaps.span(roster))}") }
  "{problem_count.with_noun("problem", "problems")} in {days(roster.cycle.days.size)} ({limits})."
}

pub fn describe_gap(gap: Gap, start: Date) -> Text {
  date = calendar.date_label(Date.from_day_number(start.day_number() + gap.day))
  "Short cover: {date} has {gap.crews} on {gap.shift.symbol()} and needs {gap.need}."
}

fn describe_rest(rest: Rest, cycle: Cycle) -> Text {
  length = if rest.minutes < 0 {
    "an overlap of {minutes(-rest.minutes)}"
  } else {
    minutes(rest.minutes)
  }

  before = "{cycle.duty_on(rest.day).symbol()} on {day_name(rest.day, cycle)}"
  after = "{cycle.duty_on(rest.next_day).symbol()} on {day_name(rest.next_day, cycle)}"
  "Short rest: {length} between {before} and {after}."
}

fn describe_run(run: Run, cycle: Cycle) -> Text {
  last = day_name(run.first_day + run.days - 1, cycle)
  "Long run: {days(run.days)} of work from {day_name(run.first_day, cycle)} to {last}."
}

fn day_name(day: Int, cycle: Cycle) -> Text {
  size = cycle.days.size
  if day < size { "day {day + 1}" } else { "day {day - size + 1} of the next cycle" }
}

fn minutes(count: Int) -> Text { count.with_noun("minute", "minutes") }
fn days(count: Int) -> Text { count.with_noun("day", "days") }
