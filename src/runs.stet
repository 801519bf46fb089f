// Finds runs of working days. Days past the cycle's last are in its next turn.
import ./cycle { Cycle, duty_at, turns_are_ignored }

// Working days in a row, with a rest day on each side.
pub data Run { first_day: Int, days: Int }

// Work is `endless` if the cycle has no rest day.
pub type LongRuns = endless | found(List<Run>)

pub type DayLimit = Int where it >= 1

// Returns the runs of more than `maximum` days that start in one turn, in order.
pub fn long_runs(cycle: Cycle, maximum: DayLimit) -> LongRuns {
  claim (result is :endless) == not cycle.days.has(:rest)
  claim if result is :found(runs) { lists_long_runs(runs, cycle, maximum, cycle.days.size) }

  if not cycle.days.has(:rest) { return :endless }

  var found = List<Run>()
  for day in 0..cycle.days.size {
    // A run belongs to the day that it starts on, so one that crosses the join is listed last.
    invariant lists_long_runs(found, cycle, maximum, day)

    if cycle.duty_on(day - 1) != :rest { continue }
    days = working_days_from(cycle, day)
    if days > maximum { found.push(Run { first_day: day, days }) }
  }

  :found(found)
}

// The cycle has to have a rest day.
fn working_days_from(cycle: Cycle, day: Size) -> Int {
  claim result >= 0 and works_for(cycle, day, result) and duty_at(cycle, day + result) == :rest

  var days = 0
  while cycle.duty_on(day + days) != :rest { days += 1 }

  days
}

pub spec fn works_for(cycle: Cycle, first_day: Int, days: Int) -> Bool {
  every day in first_day..first_day + days { duty_at(cycle, day) != :rest }
}

pub spec fn is_whole_run(run: Run, cycle: Cycle) -> Bool {
  duty_at(cycle, run.first_day - 1) == :rest
    and works_for(cycle, run.first_day, run.days)
    and duty_at(cycle, run.first_day + run.days) == :rest
}

pub spec fn starts_long_run(day: Int, cycle: Cycle, maximum: Int) -> Bool {
  duty_at(cycle, day - 1) == :rest and works_for(cycle, day, maximum + 1)
}

// Whether `runs` has just the long runs that start on the days from 0 up to `end`, once each and in
// order.
pub spec fn lists_long_runs(runs: [Run], cycle: Cycle, maximum: Int, end: Int) -> Bool {
  every run in runs {
    0 <= run.first_day < end and is_whole_run(run, cycle) and run.days > maximum
  }
    and every at in 1..runs.size { runs[at - 1].first_day < runs[at].first_day }
    and every day in 0..end {
      if starts_long_run(day, cycle, maximum) { runs.any(run => run.first_day == day) }
    }
}

// If nothing is reported, then nobody works more than `maximum` days in a row, from any day on.
pub proof fn nobody_is_overworked(cycle: Cycle, maximum: DayLimit, day: Int) {
  require long_runs(cycle, maximum) is :found(runs) and runs.is_empty()
  claim not works_for(cycle, day, maximum + 1)

  size = cycle.days.size
  if cycle.days.find(:rest) is some(at) {
    turns = day.floor_div(size) - 1
    no_long_stretch_after(turns * size + at, cycle, maximum, day)
  }
}

// A stretch of work that's too long would either start a long run, or follow another such stretch.
proof fn no_long_stretch_after(rest_day: Int, cycle: Cycle, maximum: DayLimit, day: Int) {
  require rest_day < day, duty_at(cycle, rest_day) == :rest
  require every start in 0..cycle.days.size { not starts_long_run(start, cycle, maximum) }
  decreases day - rest_day
  claim not works_for(cycle, day, maximum + 1)

  if duty_at(cycle, day - 1) != :rest {
    no_long_stretch_after(rest_day, cycle, maximum, day - 1)
  } else if works_for(cycle, day, maximum + 1) {
    start = day.floor_mod(cycle.days.size)
    turns_are_ignored(cycle, day, -1)
    prove every later in start..start + maximum + 1 { duty_at(cycle, later) != :rest } by {
      turns_are_ignored(cycle, day, later - start)
    }
  }
}
