import ./pattern { parse }
import ./samples { all_cycles, word }

test "one rotation is recognized from another starting point" {
  office = parse("(2E 2L 2N 4R)x3 5E 2R")
  expect find_start(office, office) == 0
  expect find_start(office, parse("3E 2R (2E 2L 2N 4R)x3 2E")) == 32
  expect find_start(parse("(E R)x2"), parse("(R E)x3")) == 1
}

test "the same shifts in another order or number are another rotation" {
  expect find_start(parse("E L N R"), parse("N L E R")) is none
  expect find_start(parse("E R E"), parse("E R")) is none
}

// Lays the two calendars side by side at each starting point, until both have come round together.
fn start_by_trying(first: [Duty], second: [Duty]) -> Int? {
  days = first.size * second.size
  wanted = List.filled_by(days, day => second[day % second.size])
  for skipped in 0..first.size {
    if List.filled_by(days, day => first[(day + skipped) % first.size]) == wanted { return skipped }
  }

  none
}

test "every pair of short cycles compares as their calendars do" {
  cycles = all_cycles(4)
  for first in cycles {
    for second in cycles {
      expect find_start(first, second) == start_by_trying(first.days, second.days)
    }
  }
}

test "the standard form is the shortest cycle, from its alphabetically first day" {
  for cycle in all_cycles(7) {
    given = word(cycle.days)
    turns = List.filled_by(given.size, day => "{given[day..]}{given[..day]}")
    first = turns.sorted()[0]
    period = Set.of(turns).size

    standard = standardize(cycle)
    expect word(standard.cycle.days) == first[..period]
    expect turns.find(first) == standard.skipped
  }
}

test "a rotation has one standard form, however it's written" (others: List<Duty>, cut: u16) {
  days = others + [Duty.night]
  at = Int(cut) % days.size
  rewritten = Cycle { days: days[at..] + days + days[..at] }
  expect standardize(rewritten).cycle == standardize(Cycle { days }).cycle
}
