part of rotation

// A cycle repeats after the length of any cycle that's the same rotation.
proof fn length_is_shared_period(a: Cycle, b: Cycle, skipped: Int) {
  require is_shifted(a, b, skipped)
  claim is_shifted(a, a, b.days.size)
}

proof fn shortest_cycles_match(a: Cycle, b: Cycle, skipped: Int) {
  require has_no_repeats(a), has_no_repeats(b), is_shifted(a, b, skipped)
  claim a.days.size == b.days.size
  claim is_shifted(a, b, skipped.floor_mod(a.days.size))

  length_is_shared_period(a, b, skipped)
  length_is_shared_period(b, a, -skipped)
  prove every day: AnyDay { agree_on(day, a, b, skipped.floor_mod(a.days.size)) } by {
    turns_are_ignored(a, skipped, day.number)
  }
}

proof fn periods_are_ignored(cycle: Cycle, period: Int, day: Int, turns: Int) {
  require is_shifted(cycle, cycle, period)
  decreases turns.abs()
  claim duty_at(cycle, day + turns * period) == duty_at(cycle, day)

  if turns > 0 {
    periods_are_ignored(cycle, period, day, turns - 1)
  } else if turns < 0 {
    periods_are_ignored(cycle, period, day, turns + 1)
  }
}

proof fn one_period_is_enough(cycle: Cycle, shortest: Cycle) {
  require shortest.days.size <= cycle.days.size, shortest.days == cycle.days[..shortest.days.size]
  require is_shifted(cycle, cycle, shortest.days.size)
  claim is_shifted(cycle, shortest, 0)

  period = shortest.days.size
  prove every day: AnyDay { agree_on(day, cycle, shortest, 0) } by {
    periods_are_ignored(cycle, period, day.number.floor_mod(period), day.number.floor_div(period))
  }
}

proof fn search_finds_shifts(
  first: Cycle,
  second: Cycle,
  searched: [u8],
  wanted: [u8],
  least: Int,
  skipped: Int,
) {
  require 0 <= least <= skipped <= first.days.size, first.days.size == second.days.size
  require spells(searched, first.days[least..] + first.days), spells(wanted, second.days)
  claim is_shifted(first, second, skipped) == appears_at(searched, wanted, skipped - least)

  size = first.days.size
  prove every day in 0..size {
    (searched[skipped - least + day] == wanted[day])
      == (duty_at(second, day) == duty_at(first, day + skipped))
  }
}
