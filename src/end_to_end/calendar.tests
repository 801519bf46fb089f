// The commands that print a row for each date: calendar and cover.
import server/scenarios { CommandResult, run_command, write_file }
import ../cycle { Cycle }
import ../main { printed, refused, with_tool }
import ../plain_calendar { Viewing }
import ../plain_dates { DrawnDate, first_of }
import ../sample_rosters { depot }
import ../samples { word }

test "calendar shows one cycle for every crew" with scenarios {
  expected = """
    Date            Alpha  Zoë  C
    Mon 2027-01-04  N      E    E
    Tue 2027-01-05  R      E    N
    Wed 2027-01-06  E      N    R
    Thu 2027-01-07  E      R    E
    """
  with_tool(() => {
    expect run_command("calendar depot") == printed(expected)
    expect run_command("calendar -", input: depot) == printed(expected)
  })
}

test "calendar can show one crew, and dates before the start" with scenarios {
  expected = """
    Date            Alpha
    Thu 2026-12-31  N
    Fri 2027-01-01  R
    """
  with_tool(() => {
    expect run_command("calendar depot --crew alpha --from 2026-12-31 --days 2")
      == printed(expected)
  })
}

test "calendar refuses what it can't show" with scenarios {
  with_tool(() => {
    expect run_command("calendar lost") == refused("lost: no such file or folder")
    expect run_command("calendar -", input: "pattern E") == refused(`-: there is no "start" line`)
    expect run_command("calendar depot --crew D") == refused("the roster has no crew named D")
    expect run_command("calendar depot --from 9999-12-29")
      == refused("the dates would run past the year 9999, so give fewer --days")
    expect run_command("calendar depot --days {Int.max_value()}")
      == refused("the dates would run past the year 9999, so give fewer --days")
    expect run_command("calendar depot --days 0").exit_code == 2
  })
}

test "a name that takes no room doesn't push duties under another crew" with scenarios {
  roster = "pattern E L N R\nstart 2027-01-04\ncrew \u{200b} 0\ncrew A 1\ncrew B 2"
  with_tool(() => {
    expect run_command("calendar - --days 1", input: roster)
      == printed("Date            \u{200b}   A  B\nMon 2027-01-04  E  L  N")
  })
}

test "cover counts the crews on each shift, including two with one offset" with scenarios {
  expected = """
    Date            Early  Late  Night  Rest
    Mon 2027-01-04      2     0      2     0
    Tue 2027-01-05      1     0      1     2
    Wed 2027-01-06      2     0      1     1
    Thu 2027-01-07      3     0      0     1
    """
  with_tool(() => {
    expect run_command("cover -", input: "{depot}\ncrew D 4") == printed(expected)
    expect run_command("cover depot --from 2027-01-03 --days 1").stdout
      .ends_with("Rest\nSun 2027-01-03      2     0      0     1\n")
  })
}

test "cover counts back from the start date across a leap day" with scenarios {
  roster = """
    pattern E L N 2R
    start 2028-03-01
    crew Alpha 0
    crew Bravo 1
    crew Cedar -1
    crew Delta 5
    """
  expected = """
    Date            Early  Late  Night  Rest
    Mon 2028-02-28      0     0      1     3
    Tue 2028-02-29      1     0      0     3
    Wed 2028-03-01      2     1      0     1
    """
  with_tool(() => {
    write_file("depot.rota", "{roster}\n")
    expect run_command("cover depot.rota --from 2028-02-28 --days 3") == printed(expected)
  })
}

test "the last --from and the last --days count" with scenarios {
  command = each("calendar", "cover")
  with_tool(() => {
    ran = run_command("{command} depot --from 2027-03-01 --days 9 --from 2027-02-01 --days 1")
    expect ran.exit_code == 0
    expect ran == run_command("{command} depot --from 2027-02-01 --days 1")
  })
}

// Against the plain model

fn Viewing.run(self, command: Str) -> CommandResult {
  run_command("{command} -{@options()}", input: @file())
}

// Returns the words of each row that a command prints.
fn Viewing.table(self, command: Str) -> List<List<Text>> {
  ran = @run(command)
  expect ran.exit_code == 0
  ran.stdout.lines().map(line => line.words().map(cell => "{cell}"))
}

// Sets the calendar against the pattern, and then the counts and one crew's calendar against that.
fn Viewing.expect_agreement(self) {
  first = @first_date()
  days = @day_count()
  if plain_dates.is_past_9999(first + days - 1) {
    for command in ["calendar", "cover"] {
      expect @run(command)
        == refused("the dates would run past the year 9999, so give fewer --days")
    }

    return
  }

  duties = @table("calendar")
  counts = @table("cover")
  last_crew = @table("calendar --crew c{@offsets.size - 1}")
  expect [duties.size, counts.size, last_crew.size] == [days + 1; 3]
  expect duties[0][1..] == List.filled_by(@offsets.size, at => "C{at}")
  expect counts[0] == ["Date", "Early", "Late", "Night", "Rest"]
  for row in 1..=days {
    date = first + row - 1
    label: List<Text> = [plain_dates.weekday(date), plain_dates.text(date)]
    expect duties[row] == label + @duties(date)

    cells = duties[row][2..]
    expect counts[row]
      == label + ["E", "L", "N", "R"].map(letter => "{cells.count(cell => cell == letter)}")
    expect last_crew[row] == label + cells.last_items(1)
  }
}

type DaysShown = Int where 1 <= it <= 70

test "calendar and cover agree with the pattern and each other, on any dates" (
  cycle: Cycle,
  offset: Int,
  other_offsets: List<Int>,
  start: DrawnDate,
  from: DrawnDate?,
  days: DaysShown?,
) with scenarios {
  viewing = Viewing {
    letters: word(cycle.days),
    offsets: other_offsets + [offset],
    start: start.number(),
    from: from.map(date => date.number()),
    days,
  }

  with_tool(() => viewing.expect_agreement())
}

// There are enough crews for a count to have two digits.
fn office_viewing(start: Int, from: Int, days: Int) -> Viewing {
  letters = "EELLNNRRRR".repeat(3) + "EEEEERR"
  Viewing { letters, offsets: List.filled_by(30, at => 8 * at - 40), start, from, days }
}

test "they agree across the end of February, with or without a leap day" with scenarios {
  from = first_of(each(0, 1900, 2000, 2027, 2028, 2100, 2400, 9996), 2) + 26
  with_tool(() => office_viewing(first_of(2027, 1), from, days: 5).expect_agreement())
}

test "they agree from one end of the calendar to the other, and stop there" with scenarios {
  last = first_of(9999, 12) + 30
  viewing = office_viewing(each(0, last), each(0, last - 1), days: each(2, 3))
  with_tool(() => viewing.expect_agreement())
}
