import ./pattern

fn hours(start: Int, end: Int) -> Hours { Hours { start: start * 60, end: end * 60 } }

fn shift_times(early: Hours, late: Hours, night: Hours) -> ShiftTimes {
  Map.of_pairs([(Duty.early, early), (Duty.late, late), (Duty.night, night)])
}

fn found(text: Str, minimum: Int) -> List<(Int, Int, Int)> {
  times = shift_times(hours(6, 14), hours(16, 0), hours(22, 7))
  short_rests(pattern.parse(text), times, minimum)
    .map(rest => (rest.day, rest.next_day, rest.minutes))
}

test "a rest of exactly the limit is enough" {
  expect found("L E R", 360).is_empty()
  expect found("L E R", 361) == [(0, 1, 360)]
}

test "rest after a night starts the next morning" {
  expect found("N R E", 1440) == [(0, 2, 1380)]
  expect found("N E R", 0) == [(0, 1, -60)]
}

test "rest is checked across the join" {
  expect found("E R L", 660) == [(2, 3, 360)]
  expect found("R E 3R N R", 3000) == [(5, 8, 2820)]
  expect found("N", 1000) == [(0, 1, 900)]
}

expect found("3R", 100_000).is_empty()

// Watches the clock, a minute at a time, from the start of one day's shift.
fn rest_by_the_clock(days: [Duty], times: ShiftTimes, day: Int) -> Rest {
  worked = times[days[day]]
  var ended = day * 1440 + worked.start + 1, resumed = day * 1440 + worked.start + 1
  while ended % 1440 != worked.end { ended += 1 }
  while times.get(days[resumed / 1440 % days.size])?.start != resumed % 1440 { resumed += 1 }
  Rest { day, next_day: resumed / 1440, minutes: resumed - ended }
}

test "short rests are those that a clock shows" (
  others: List<Duty>,
  last: Duty,
  shifts: [Hours; 3],
  minimum: u16,
) {
  days = others + [last]
  times = shift_times(shifts[0], shifts[1], shifts[2])
  var rests = List<Rest>()
  for day, duty in days {
    if duty != :rest { rests.push(rest_by_the_clock(days, times, day)) }
  }

  expect short_rests(Cycle { days }, times, minimum) == rests.filter(rest => rest.minutes < minimum)
}
