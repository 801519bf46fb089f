part of rotation

pub proof fn shifted_on(first: Cycle, second: Cycle, skipped: Int, day: Int) {
  require is_shifted(first, second, skipped)
  claim duty_at(second, day) == duty_at(first, day + skipped)

  prove agree_on(AnyDay { number: day }, first, second, skipped)
}

proof fn shifts_add(a: Cycle, b: Cycle, c: Cycle, a_to_b: Int, b_to_c: Int) {
  require is_shifted(a, b, a_to_b), is_shifted(b, c, b_to_c)
  claim is_shifted(a, c, a_to_b + b_to_c)

  prove every day: AnyDay { agree_on(day, a, c, a_to_b + b_to_c) } by {
    shifted_on(b, c, b_to_c, day.number)
    shifted_on(a, b, a_to_b, day.number + b_to_c)
  }
}

proof fn shift_reverses(a: Cycle, b: Cycle, skipped: Int) {
  require is_shifted(a, b, skipped)
  claim is_shifted(b, a, -skipped)

  prove every day: AnyDay { agree_on(day, b, a, -skipped) } by {
    shifted_on(a, b, skipped, day.number - skipped)
  }
}

proof fn same_calendars_shift_alike(first: Cycle, a: Cycle, second: Cycle, b: Cycle, skipped: Int) {
  require is_shifted(first, a, 0), is_shifted(second, b, 0)
  claim is_shifted(first, second, skipped) == is_shifted(a, b, skipped)

  shift_reverses(first, a, 0)
  shift_reverses(second, b, 0)
  if is_shifted(first, second, skipped) {
    shifts_add(a, first, second, 0, skipped)
    shifts_add(a, second, b, skipped, 0)
  }

  if is_shifted(a, b, skipped) {
    shifts_add(first, a, b, 0, skipped)
    shifts_add(first, b, second, skipped, 0)
  }
}

// A cycle repeats after the length of any cycle that's the same rotation.
proof fn length_is_shared_period(a: Cycle, b: Cycle, skipped: Int) {
  require is_shifted(a, b, skipped)
  claim is_shifted(a, a, b.days.size)

  prove every day: AnyDay { agree_on(day, b, b, b.days.size) } by {
    turns_are_ignored(b, b.days.size, day.number)
  }

  shift_reverses(a, b, skipped)
  shifts_add(a, b, b, skipped, b.days.size)
  shifts_add(a, b, a, skipped + b.days.size, -skipped)
}

proof fn shortest_cycles_match(a: Cycle, b: Cycle, skipped: Int) {
  require has_no_repeats(a), has_no_repeats(b), is_shifted(a, b, skipped)
  claim a.days.size == b.days.size
  claim is_shifted(a, b, skipped.floor_mod(a.days.size))

  shift_reverses(a, b, skipped)
  length_is_shared_period(a, b, skipped)
  length_is_shared_period(b, a, -skipped)
  prove every day: AnyDay { agree_on(day, a, b, skipped.floor_mod(a.days.size)) } by {
    shifted_on(a, b, skipped, day.number)
    turns_are_ignored(a, skipped, day.number)
  }
}

proof fn periods_are_ignored(cycle: Cycle, period: Int, day: Int, turns: Int) {
  require is_shifted(cycle, cycle, period)
  decreases turns.abs()
  claim duty_at(cycle, day + turns * period) == duty_at(cycle, day)

  if turns > 0 {
    periods_are_ignored(cycle, period, day, turns - 1)
    shifted_on(cycle, cycle, period, day + (turns - 1) * period)
  } else if turns < 0 {
    periods_are_ignored(cycle, period, day, turns + 1)
    shifted_on(cycle, cycle, period, day + turns * period)
  }
}

proof fn one_period_is_enough(cycle: Cycle, shortest: Cycle) {
  require shortest.days.size <= cycle.days.size, shortest.days == cycle.days[..shortest.days.size]
  require is_shifted(cycle, cycle, shortest.days.size)
  claim is_shifted(cycle, shortest, 0)

  period = shortest.days.size
  prove every day: AnyDay { agree_on(day, cycle, shortest, 0) } by {
    periods_are_ignored(cycle, period, day.number.floor_mod(period), day.number.floor_div(period))
    two_turns(cycle, day.number.floor_mod(period))
  }
}

proof fn two_turns(cycle: Cycle, day: Int) {
  require 0 <= day < 2 * cycle.days.size
  claim duty_at(cycle, day)
    == cycle.days[if day < cycle.days.size { day } else { day - cycle.days.size }]

  size = cycle.days.size
  if day < size {
    remainder_is_unique(day, size, 0, day)
  } else {
    remainder_is_unique(day, size, 1, day - size)
  }
}

proof fn search_finds_shifts(
  first: Cycle,
  second: Cycle,
  searched: [u8],
  wanted: [u8],
  least: Int,
  skipped: Int,
) {
  require 0 <= least <= skipped <= first.days.size, first.days.size == second.days.size
  require spells(searched, first.days[least..] + first.days), spells(wanted, second.days)
  claim is_shifted(first, second, skipped) == appears_at(searched, wanted, skipped - least)

  size = first.days.size
  prove every day in 0..size {
    (searched[skipped - least + day] == wanted[day])
      == (duty_at(second, day) == duty_at(first, day + skipped))
  } by {
    two_turns(first, day + skipped)
    two_turns(second, day)
    prove searched[skipped - least + day] == duty_at(first, day + skipped).letter
    prove wanted[day] == duty_at(second, day).letter
  }

  if is_shifted(first, second, skipped) {
    prove every day in 0..size { searched[skipped - least + day] == wanted[day] } by {
      shifted_on(first, second, skipped, day)
    }
  }

  if appears_at(searched, wanted, skipped - least) {
    prove every day: AnyDay { agree_on(day, first, second, skipped) } by {
      prove searched[skipped - least + day.number.floor_mod(size)]
        == wanted[day.number.floor_mod(size)]
      turns_are_ignored(first, day.number, skipped)
      turns_are_ignored(second, day.number, 0)
    }
  }
}
