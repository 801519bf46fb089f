// Recognizes one rotation, wherever it starts and however many times it's written out.
import ./cycle { AnyDay, Cycle, Duty, duty_at, turns_are_ignored }

part proofs/rotation, proofs/standard

// Whether following `second` from its start is following `first` with `skipped` days left out.
pub spec fn is_shifted(first: Cycle, second: Cycle, skipped: Int) -> Bool {
  every day: AnyDay { agree_on(day, first, second, skipped) }
}

pub spec fn agree_on(day: AnyDay, first: Cycle, second: Cycle, skipped: Int) -> Bool {
  duty_at(second, day.number) == duty_at(first, day.number + skipped)
}

// Whether `skipped` names a day of `first`, and it's the earliest on which `second` starts.
pub spec fn is_earliest_start(first: Cycle, second: Cycle, skipped: Int) -> Bool {
  0 <= skipped < first.days.size
    and is_shifted(first, second, skipped)
    and every earlier in 0..skipped { not is_shifted(first, second, earlier) }
}

// Returns how many days into `first` the pattern `second` starts, or none if the rotations differ.
pub fn find_start(first: Cycle, second: Cycle) -> Int? {
  claim if result is some(skipped) { is_earliest_start(first, second, skipped) }
  claim if result is none {
    every skipped: Int { not is_shifted(first, second, skipped) }
  }

  a = shortest_cycle(first)
  b = shortest_cycle(second)
  prove every skipped: Int {
    is_shifted(first, second, skipped) == is_shifted(a, b, skipped)
  }

  prove every skipped: Int {
    if is_shifted(a, b, skipped) {
      a.days.size == b.days.size and is_shifted(a, b, skipped.floor_mod(a.days.size))
    }
  } by {
    shortest_cycles_match(a, b, skipped)
  }

  if a.days.size != b.days.size { return none }
  find_shift(a, b, least: 0)
}

// A rotation in its standard form, and how many days into the original cycle that starts.
pub data Standard { cycle: Cycle, skipped: Size }

// The letters of one turn of the cycle, from any day on.
pub spec fn letters_from(cycle: Cycle, start: Int) -> [u8] {
  range_list(0, cycle.days.size).map(day => u8(duty_at(cycle, start + day).letter))
}

// Whether no starting point gives letters that come earlier in alphabetical order.
pub spec fn comes_first(cycle: Cycle, start: Int) -> Bool {
  every other in 0..cycle.days.size {
    not letters_from(cycle, other).less(letters_from(cycle, start))
  }
}

pub spec fn has_no_repeats(cycle: Cycle) -> Bool {
  every skipped in 1..cycle.days.size { not is_shifted(cycle, cycle, skipped) }
}

pub spec fn is_standard(cycle: Cycle) -> Bool { has_no_repeats(cycle) and comes_first(cycle, 0) }

// Returns the rotation written out once, from the day that puts it first in alphabetical order.
pub fn standardize(cycle: Cycle) -> Standard {
  claim is_earliest_start(cycle, result.cycle, result.skipped)
  claim is_standard(result.cycle)

  shortest = shortest_cycle(cycle)
  skipped = alphabetical_start(shortest)
  turned = starting_at(shortest, skipped)
  proof turning_makes_standard(shortest, turned, skipped)

  Standard { cycle: turned, skipped }
}

// Two cycles are called the same exactly when they have the same standard form.
pub proof fn one_rotation_has_one_standard(first: Cycle, second: Cycle) {
  claim (find_start(first, second) is not none)
    == (standardize(first).cycle == standardize(second).cycle)

  a = standardize(first)
  b = standardize(second)
  if find_start(first, second) is some(skipped) {
    // Go from one standard form back to its cycle,
    shifts_reverse(first, a.cycle, a.skipped)

    // across to the other cycle,
    shifts_add(a.cycle, first, second, -a.skipped, skipped)

    // and on to its standard form.
    shifts_add(a.cycle, second, b.cycle, skipped - a.skipped, b.skipped)
    standards_are_equal(a.cycle, b.cycle, skipped - a.skipped + b.skipped)
  } else if a.cycle == b.cycle {
    shifts_add(first, a.cycle, second, a.skipped, -b.skipped)
  }
}

// Compares two candidates day by day. If one loses after `matched` equal days, so does every start
// within those days, so it can jump past them all. That keeps the time linear.
fn alphabetical_start(cycle: Cycle) -> Size {
  proved require has_no_repeats(cycle)
  claim result < cycle.days.size and comes_first(cycle, result)

  size = cycle.days.size
  spec winner = first_start_below(cycle, size)
  var best = 0, rival = 1, matched = 0
  while rival < size and matched < size {
    invariant 0 <= best < rival and 0 <= matched <= size
    invariant winner == best or winner >= rival

    // The two candidates are level so far.
    invariant match_for(cycle, best, rival, matched)

    ours = cycle.duty_on(best + matched).letter
    theirs = cycle.duty_on(rival + matched).letter
    if ours == theirs {
      matched += 1
    } else if ours < theirs {
      proof loser_is_passed_over(cycle, best, rival, matched, winner)
      rival += matched + 1
      matched = 0
    } else {
      proof loser_is_passed_over(cycle, rival, best, matched, winner)
      best = max(best + matched + 1, rival)
      rival = best + 1
      matched = 0
    }
  }

  proof if matched == size { whole_match_is_repeat(cycle, best, rival) }
  best
}

fn starting_at(cycle: Cycle, skipped: Size) -> Cycle {
  claim is_shifted(cycle, result, skipped), result.days.size == cycle.days.size

  turned = Cycle { days: List.filled_by(cycle.days.size, day => cycle.duty_on(day + skipped)) }
  prove every day: AnyDay { agree_on(day, cycle, turned, skipped) } by {
    turns_are_ignored(cycle, day.number, skipped)
  }

  turned
}

// Returns the shortest cycle that gives the same calendar, such as E R for E R E R.
fn shortest_cycle(cycle: Cycle) -> Cycle {
  claim is_shifted(cycle, result, 0)
  claim has_no_repeats(result), result.days.size <= cycle.days.size

  period = find_shift(cycle, cycle, least: 1) else panic("a cycle repeats after its own length")
  shortest = Cycle { days: cycle.days[..period] }
  proof one_period_is_enough(cycle, shortest)

  shortest
}

// Returns the smallest shift from `least` on that turns one cycle into another of the same length.
// It looks for the second's letters in two copies of the first's, which takes linear time.
fn find_shift(first: Cycle, second: Cycle, least: Size) -> Int? {
  require least <= first.days.size, first.days.size == second.days.size
  claim if result is some(skipped) {
    least <= skipped <= first.days.size and is_shifted(first, second, skipped)
  }

  claim every skipped in least..(result else first.days.size) {
    not is_shifted(first, second, skipped)
  }

  searched = letters(first.days[least..] + first.days)
  wanted = letters(second.days)
  prove every skipped in least..=first.days.size {
    is_shifted(first, second, skipped) == appears_at(searched, wanted, skipped - least)
  } by {
    search_finds_shifts(first, second, searched, wanted, least, skipped)
  }

  found = try searched.find_bytes(wanted)
  least + found
}

fn letters(days: [Duty]) -> List<u8> {
  claim spells(result, days)

  days.map(duty => u8(duty.letter))
}

spec fn spells(text: [u8], days: [Duty]) -> Bool {
  text.size == days.size and every at in 0..days.size { text[at] == days[at].letter }
}
