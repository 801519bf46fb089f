// Why the search finds the alphabetically first start, and why a rotation has one standard form.
part of rotation

// Finds the alphabetically first start below `end` by trying each, which shows that there is one.
spec fn first_start_below(cycle: Cycle, end: Int) -> Int {
  require end >= 1
  decreases end
  claim 0 <= result < end
  claim every other in 0..end {
    not letters_from(cycle, other).less(letters_from(cycle, result))
  }

  if end == 1 { return 0 }
  best = first_start_below(cycle, end - 1)
  if letters_from(cycle, end - 1).less(letters_from(cycle, best)) { end - 1 } else { best }
}

// Whether two starts have the same duties for so many days.
spec fn match_for(cycle: Cycle, one: Int, other: Int, days: Int) -> Bool {
  every day in 0..days { duty_at(cycle, one + day) == duty_at(cycle, other + day) }
}

proof fn letters_come_round(cycle: Cycle, start: Int) {
  claim letters_from(cycle, start.floor_mod(cycle.days.size)) == letters_from(cycle, start)
}

// Each start within the loser's matched days is beaten by the one that's as far into the leader's.
proof fn loser_is_passed_over(cycle: Cycle, leader: Int, loser: Int, matched: Int, winner: Int) {
  require 0 <= matched < cycle.days.size, match_for(cycle, leader, loser, matched)
  require duty_at(cycle, leader + matched).letter < duty_at(cycle, loser + matched).letter
  require comes_first(cycle, winner)
  claim not (loser <= winner <= loser + matched)

  if loser <= winner <= loser + matched {
    better = leader + winner - loser
    equal_days = loser + matched - winner

    less_past(letters_from(cycle, better), letters_from(cycle, winner), equal_days)
    letters_come_round(cycle, better)
  }
}

proof fn whole_match_is_repeat(cycle: Cycle, one: Int, other: Int) {
  require match_for(cycle, one, other, cycle.days.size)
  claim is_shifted(cycle, cycle, other - one)

  prove every day: AnyDay { agree_on(day, cycle, cycle, other - one) } by {
    turns_are_ignored(cycle, day.number - one, one)
    turns_are_ignored(cycle, day.number - one, other)
  }
}

proof fn shifts_reverse(first: Cycle, second: Cycle, skipped: Int) {
  require is_shifted(first, second, skipped)
  claim is_shifted(second, first, -skipped)
}

proof fn shifts_add(first: Cycle, second: Cycle, third: Cycle, skipped: Int, more: Int) {
  require is_shifted(first, second, skipped), is_shifted(second, third, more)
  claim is_shifted(first, third, skipped + more)
}

proof fn letters_follow_shift(first: Cycle, second: Cycle, skipped: Int, start: Int) {
  require is_shifted(first, second, skipped), first.days.size == second.days.size
  claim letters_from(second, start)
    == letters_from(first, (start + skipped).floor_mod(first.days.size))

  letters_come_round(first, start + skipped)
}

proof fn turning_makes_standard(cycle: Cycle, turned: Cycle, skipped: Int) {
  require has_no_repeats(cycle), 0 <= skipped < cycle.days.size, comes_first(cycle, skipped)
  require is_shifted(cycle, turned, skipped), turned.days.size == cycle.days.size
  claim is_standard(turned)
  claim every earlier in 0..skipped { not is_shifted(cycle, turned, earlier) }

  shifts_reverse(cycle, turned, skipped)
  prove every period in 1..turned.days.size { not is_shifted(turned, turned, period) } by {
    if is_shifted(turned, turned, period) { shifts_add(cycle, turned, turned, skipped, period) }
  }

  letters_follow_shift(cycle, turned, skipped, 0)
}

// Each is a turn of the other, so neither comes before the other.
proof fn standards_are_equal(a: Cycle, b: Cycle, skipped: Int) {
  require is_standard(a), is_standard(b), is_shifted(a, b, skipped)
  claim a == b

  shortest_cycles_match(a, b, skipped)
  shifts_reverse(a, b, skipped)
  letters_follow_shift(a, b, skipped, 0)
  prove letters_from(a, 0) == letters_from(b, 0)
  prove every day in 0..a.days.size { a.days[day] == b.days[day] } by {
    prove letters_from(a, 0)[day] == letters_from(b, 0)[day]
  }
}
