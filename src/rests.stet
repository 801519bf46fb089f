// Measures the rest between one shift and the next. Days past the cycle's last are in its next
// turn.
import ./cycle { AnyDay, Cycle, Duty, duty_at, turns_are_ignored }

const minutes_per_day = 24 * 60

pub type MinuteOfDay = Int where 0 <= it < minutes_per_day

// A shift starts on its own day. It ends on the next if `end` isn't after `start`.
pub data Hours { start: MinuteOfDay, end: MinuteOfDay }

pub fn Hours.ends_next_day(self) -> Bool { @end <= @start }

pub type ShiftTimes = Map<Duty, Hours>

// The rest between the shifts of two days. `minutes` is negative if the shifts overlap.
pub data Rest { day: Int, next_day: Int, minutes: Int }

// Returns a shift that the cycle uses and that has no times.
pub fn untimed_shift(cycle: Cycle, times: ShiftTimes) -> Duty? {
  // The claims on rests say nothing of a shift that has no times, so none may be missed here.
  claim (result is none) == every duty in cycle.days { duty == :rest or times.has(duty) }

  cycle.days.first_where(duty => duty != :rest and not times.has(duty))
}

// Returns the rests of less than `minimum` minutes that follow the shifts of one turn, in order.
pub fn short_rests(cycle: Cycle, times: ShiftTimes, minimum: Int) -> List<Rest> {
  require untimed_shift(cycle, times) is none
  claim lists_short_rests(result, cycle, times, minimum, cycle.days.size)

  var found = List<Rest>()
  for day in 0..cycle.days.size {
    if short_rest_after(day, cycle, times, minimum) is some(rest) { found.push(rest) }
  }

  found
}

fn short_rest_after(day: Size, cycle: Cycle, times: ShiftTimes, minimum: Int) -> Rest? {
  claim if result is some(rest) {
    rest.day == day and is_measured(rest, cycle, times) and rest.minutes < minimum
  } else {
    is_rested_after(day, cycle, times, minimum)
  }

  if cycle.duty_on(day) == :rest { return none }

  var next_day = day + 1
  while cycle.duty_on(next_day) == :rest {
    invariant day < next_day and is_off_between(cycle, day, next_day)

    next_day += 1
  }

  worked = times[cycle.duty_on(day)]
  end_day = if worked.ends_next_day() { day + 1 } else { day }
  next_start = times[cycle.duty_on(next_day)].start
  minutes = (next_day - end_day) * minutes_per_day + next_start - worked.end
  if minutes < minimum { Rest { day, next_day, minutes } } else { none }
}

// Whether `rests` has just the short rests that follow the days from 0 up to `end`, once each and
// in order.
pub spec fn lists_short_rests(
  rests: [Rest],
  cycle: Cycle,
  times: ShiftTimes,
  minimum: Int,
  end: Int,
) -> Bool {
  every rest in rests {
    0 <= rest.day < end and is_measured(rest, cycle, times) and rest.minutes < minimum
  }
    and every at in 1..rests.size { rests[at - 1].day < rests[at].day }
    and every day in 0..end {
      rests.any(rest => rest.day == day) or is_rested_after(day, cycle, times, minimum)
    }
}

// Whether the rest is between two shifts with none between them, and has the right length.
pub spec fn is_measured(rest: Rest, cycle: Cycle, times: ShiftTimes) -> Bool {
  rest.day < rest.next_day
    and is_off_between(cycle, rest.day, rest.next_day)
    and minutes_between(cycle, times, rest.day, rest.next_day) is some(minutes)
    and minutes == rest.minutes
}

// Whether no shift at all, on any later day, starts too soon after this day's.
pub spec fn is_rested_after(day: Int, cycle: Cycle, times: ShiftTimes, minimum: Int) -> Bool {
  every later: AnyDay { not is_too_soon(later, day, cycle, times, minimum) }
}

pub spec fn is_too_soon(
  later: AnyDay,
  day: Int,
  cycle: Cycle,
  times: ShiftTimes,
  minimum: Int,
) -> Bool {
  later.number > day
    and minutes_between(cycle, times, day, later.number) is some(minutes)
    and minutes < minimum
}

pub spec fn is_off_between(cycle: Cycle, day: Int, later: Int) -> Bool {
  every between in day + 1..later { duty_at(cycle, between) == :rest }
}

// From the end of one day's shift to the start of another's, or none unless both have shifts.
pub spec fn minutes_between(cycle: Cycle, times: ShiftTimes, day: Int, later: Int) -> Int? {
  if duty_at(cycle, day) == :rest or duty_at(cycle, later) == :rest { return none }

  first = try times.get(duty_at(cycle, day))
  second = try times.get(duty_at(cycle, later))

  // A shift lasts until the clock next shows its end time.
  length = (first.end - first.start - 1).floor_mod(1440) + 1
  (later * 1440 + second.start) - (day * 1440 + first.start + length)
}

// If nothing is reported, then every shift has its full rest after it, on any day.
pub proof fn nobody_is_called_back_early(cycle: Cycle, times: ShiftTimes, minimum: Int, day: Int) {
  require lists_short_rests([], cycle, times, minimum, cycle.days.size)
  claim is_rested_after(day, cycle, times, minimum)

  rest_comes_round(day, cycle, times, minimum)
}

// A shift is followed by the same rest in every turn of the cycle.
proof fn rest_comes_round(day: Int, cycle: Cycle, times: ShiftTimes, minimum: Int) {
  require is_rested_after(day.floor_mod(cycle.days.size), cycle, times, minimum)
  claim is_rested_after(day, cycle, times, minimum)

  prove every later: AnyDay { not is_too_soon(later, day, cycle, times, minimum) } by {
    turns_are_ignored(cycle, day, later.number - day)
  }
}
