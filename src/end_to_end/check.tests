// The check command.
import server/scenarios { run_command }
import ../cycle { Cycle }
import ../main { check_roster, printed, refused, with_tool }
import ../plain_cover { Asked, Depot }
import ../plain_dates { DrawnDate }
import ../plain_limits { Office }
import ../sample_rosters { roster_text, three_crews, usual_rules, with_min_rest }

// Rests and runs

fn one_crew(pattern: Str) -> Text { roster_text(pattern, offsets: [0]) }

// L ends after midnight, and N ends after the next day's E starts.
const late_rules = """
  shift E 06:00-14:00
  shift L 16:00-00:30
  shift N 22:00-07:00
  min-rest 11h
  max-run 6
  """

const limits = "(rests of at least 660 minutes, runs of at most 6 days)"

test "check exits with 0 if the limits are kept" with scenarios {
  with_tool(() => {
    expect check_roster(one_crew("(2E 2L 2N 4R)x3 5E 2R"), late_rules)
      == printed("0 problems in 37 days {limits}.")
  })
}

test "a rest day ends a run, even if a night shift spills into it" with scenarios {
  with_tool(() => {
    expect check_roster(one_crew("6N R"), late_rules) == printed("0 problems in 7 days {limits}.")
  })
}

test "check lists each problem, and exits with 1" with scenarios {
  broken = """
    Short rest: an overlap of 60 minutes between N on day 3 and E on day 4.
    Short rest: 330 minutes between L on day 9 and E on day 1 of the next cycle.
    Long run: 7 days of work from day 7 to day 4 of the next cycle.
    3 problems in 9 days {limits}.
    """
  endless = """
    Long run: the cycle has no rest day, so the work never ends.
    1 problem in 1 day {limits}.
    """
  with_tool(() => {
    expect check_roster(one_crew("2E N E 2R 3L"), late_rules) == printed(broken, exit_code: 1)
    expect check_roster(one_crew("E"), late_rules) == printed(endless, exit_code: 1)
  })
}

test "check finds an overlap and a long run across the join" with scenarios {
  found = """
    Short rest: an overlap of 60 minutes between N on day 8 and E on day 1 of the next cycle.
    Long run: 7 days of work from day 4 to day 2 of the next cycle.
    2 problems in 8 days {limits}.
    """
  rules = usual_rules.replace("22:00-06:00", "22:00-07:00")
  with_tool(() => {
    expect check_roster("pattern 2E R 3L 2N\nstart 2027-01-04\ncrew Alpha 0", rules)
      == printed(found, exit_code: 1)
  })
}

test "check counts both the hours and the minutes of a rest limit" with scenarios {
  short = """
    Short rest: 680 minutes between L on day 1 and E on day 2.
    1 problem in 3 days (rests of at least 690 minutes, runs of at most 6 days).
    """
  with_tool(() => {
    expect run_command("check -", input: with_min_rest("11h30m")) == printed(short, exit_code: 1)
    expect run_command("check -", input: with_min_rest("10h80m"))
      == printed("0 problems in 3 days (rests of at least 680 minutes, runs of at most 6 days).")
  })
}

test "check refuses a roster that it can't measure" with scenarios {
  with_tool(() => {
    expect run_command("check depot") == refused(`depot: there is no "shift N" line`)
  })
}

test "check prints what a plain model finds, for any times and limits" (office: Office)
    with scenarios {
  expected = office.short_rest_lines() + office.long_run_lines()
  with_tool(() => {
    ran = run_command("check -", input: office.file())
    lines = ran.stdout.lines().map(line => "{line}")
    expect lines[..lines.size - 1] == expected
    expect lines[lines.size - 1].starts_with("{expected.size.with_commas()} problem")
    expect ran.exit_code == if expected.is_empty() { 0 } else { 1 }
  })
}

// Gaps

fn limits_and_cover(span: Str) -> Text { "{limits.trim_suffix(")")}, cover for {span})" }

test "check lists the gaps of one cycle after the other problems" with scenarios {
  found = """
    Short rest: 480 minutes between L on day 1 and E on day 2.
    Short cover: Wed 2027-01-06 has 0 on E and needs 1.
    Short cover: Thu 2027-01-07 has 0 on N and needs 1.
    3 problems in 4 days (rests of at least 660 minutes, runs of at most 6 days, cover for 4 days).
    """
  with_tool(() => {
    expect check_roster("{three_crews.replace("E L N", "L E N")}need N 1\nneed E 1")
      == printed(found, exit_code: 1)
  })
}

test "needs that differ by weekday are checked over whole cycles and whole weeks" with scenarios {
  roster = """
    pattern 2E R
    start 2027-01-06
    crew Alpha 0
    crew Bravo 1
    need E 1 Tue-Fri
    need e 2 sat-mon
    """
  found = """
    Short cover: Sun 2027-01-10 has 1 on E and needs 2.
    Short cover: Mon 2027-01-11 has 1 on E and needs 2.
    Short cover: Sat 2027-01-16 has 1 on E and needs 2.
    Short cover: Sun 2027-01-17 has 1 on E and needs 2.
    Short cover: Sat 2027-01-23 has 1 on E and needs 2.
    Short cover: Mon 2027-01-25 has 1 on E and needs 2.
    6 problems in 3 days {limits_and_cover("21 days")}.
    """
  with_tool(() => { expect check_roster(roster) == printed(found, exit_code: 1) })
}

test "check exits with 0 if every need is met" with scenarios {
  roster = """
    pattern 5E 2R 5L 2R
    start 2027-01-04
    crew Alpha 0
    crew Bravo 7
    need E 1 Mon-Fri
    need L 1 Mon Tue Wed-Fri
    need N 0
    """
  with_tool(() => {
    expect check_roster(roster) == printed("0 problems in 14 days {limits_and_cover("14 days")}.")
  })
}

test "the span goes by what's needed, and not by how that's written" with scenarios {
  needs = each("need E 0 Sun", "need E 1 Sat Sun\nneed E 1 Mon-Fri", "need E 1 Tue-Mon")
  with_tool(() => {
    expect check_roster("pattern (E R)x2\nstart 2027-01-04\ncrew A 0\ncrew B 1\n{needs}")
      == printed("0 problems in 4 days {limits_and_cover("4 days")}.")
  })
}

test "a shift that's never worked may be needed, and needs no times" with scenarios {
  roster = "pattern R\nstart 2027-01-04\ncrew A 0\nneed N 999\nneed L 1\nmin-rest 11h\nmax-run 6"
  found = """
    Short cover: Mon 2027-01-04 has 0 on L and needs 1.
    Short cover: Mon 2027-01-04 has 0 on N and needs 999.
    2 problems in 1 day {limits_and_cover("1 day")}.
    """
  with_tool(() => {
    expect run_command("check -", input: roster) == printed(found, exit_code: 1)
  })
}

test "check prints nothing if the span would pass the year 9999" with scenarios {
  roster = "pattern L E R\ncrew A 0\n"
  with_tool(() => {
    expect check_roster("{roster}start 9999-12-11\nneed N 1 Fri").stdout.contains("Fri 9999-12-31")
    expect check_roster("{roster}start 9999-12-12\nneed N 1 Fri")
      == refused("checking cover for 21 days would run past the year 9999")
    expect check_roster("{roster}start 9999-12-30\nneed N 0")
      == refused("checking cover for 3 days would run past the year 9999")
    expect check_roster("{roster}start 9999-12-31").stdout.ends_with("in 3 days {limits}.\n")
  })
}

test "check adds the gaps that a plain model finds to what it said without needs" (
  cycle: Cycle,
  offset: Int,
  other_offsets: List<Int>,
  start: DrawnDate,
  asked: [Asked; 3],
) with scenarios {
  model = Depot {
    days: cycle.days,
    start: start.number(),
    offsets: other_offsets + [offset],
    asked,
  }

  // A roster with no `need` line at all is compared with the model of rests and runs, above.
  (without_needs, some(_)) = model.file().cut_text("need") else return
  with_tool(() => {
    ran = check_roster(model.file())
    if plain_dates.is_past_9999(model.start + model.span() - 1) {
      expect (ran.exit_code, ran.stdout) == (2, "")
      return
    }

    var expected = check_roster(without_needs).stdout.lines().map(line => "{line}")
    _ = expected.pop()
    for gap in model.shortages(model.start, model.span()) {
      date = "{plain_dates.weekday(gap.date)} {plain_dates.text(gap.date)}"
      expected.push("Short cover: {date} has {gap.crews} on {gap.letter} and needs {gap.need}.")
    }

    count = expected.size
    length = cycle.days.size.with_noun("day", "days")
    checked = limits_and_cover(model.span().with_noun("day", "days"))
    expected.push("{count.with_noun("problem", "problems")} in {length} {checked}.")
    expect ran == printed(expected.join("\n"), exit_code: if count == 0 { 0 } else { 1 })
  })
}
