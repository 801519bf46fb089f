import ./pattern { parse }
import ./samples { all_cycles, word }

test "a run of exactly the limit is allowed, whatever its shifts" {
  expect long_runs(parse("R 2E 2L 2N R"), 6) == :found([])
  expect long_runs(parse("R 2E 2L 2N R"), 5) == :found([Run { first_day: 1, days: 6 }])
}

test "a run across the join is reported once, at its full length" {
  expect long_runs(parse("4E 2R 3L"), each(2, 6)) == :found([Run { first_day: 6, days: 7 }])
}

expect long_runs(parse("E L"), 100) == :endless

test "long runs are those that start in the middle one of three turns" {
  maximum = each(1, 2, 4)
  for cycle in all_cycles(6).filter(cycle => cycle.days.has(:rest)) {
    size = cycle.days.size
    var expected = List<Run>(), day = -size
    for work in word(cycle.days).repeat(3).split('R') {
      if 0 <= day < size and work.size > maximum {
        expected.push(Run { first_day: day, days: work.size })
      }

      day += work.size + 1
    }

    expect long_runs(cycle, maximum) == :found(expected)
  }
}
