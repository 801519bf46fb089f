part of report

// The limits are kept on every day exactly when nothing is found in one turn.
proof fn findings_decide(cycle: Cycle, rules: Rules, short: [Rest], long: LongRuns) {
  require rests.lists_short_rests(short, cycle, rules.times, rules.min_rest, cycle.days.size)
  require long == runs.long_runs(cycle, rules.max_run)
  claim keeps_limits(cycle, rules)
    == (short.is_empty() and long is :found(found) and found.is_empty())

  if short.first() is some(rest) {
    prove not keeps_limits_on(AnyDay { number: rest.day }, cycle, rules)
  } else if long is :found(found) {
    if found.first() is some(run) {
      prove not keeps_limits_on(AnyDay { number: run.first_day }, cycle, rules)
    } else {
      prove every day: AnyDay { keeps_limits_on(day, cycle, rules) } by {
        rests.nobody_is_called_back_early(cycle, rules.times, rules.min_rest, day.number)
        runs.nobody_is_overworked(cycle, rules.max_run, day.number)
      }
    }
  } else {
    // Endless work breaks the limit from any day on.
    prove not keeps_limits_on(AnyDay { number: 0 }, cycle, rules)
  }
}
