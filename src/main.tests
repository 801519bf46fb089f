// These tests run the real main on a simulated machine.
import server/scenarios { CommandResult, run_command, write_file }
import ./cycle { Duty }
import ./plain_calendar { Viewing }
import ./plain_dates { DrawnDate, first_of }
import ./sample_rosters { depot, usual_rules, with_min_rest, yard }
import ./samples { word }

pub fn with_tool(scene: fn()) {
  scenarios.run(main, autostart: false, files: [("depot", depot)], scene)
}

pub fn printed(lines: Str, exit_code: u8 = 0) -> CommandResult {
  CommandResult { exit_code, stdout: "{lines}\n" }
}

pub fn refused(message: Str) -> CommandResult {
  CommandResult { exit_code: 2, stderr: "rota: {message}\n" }
}

pub fn left_short(roster: Str, shortfall: Int) -> CommandResult {
  CommandResult {
    ..printed(roster, exit_code: 1),
    stderr: "rota: the least shortfall is {shortfall}\n",
  }
}

// Adds shift times and limits to a roster, and checks it.
pub fn check_roster(roster: Str, rules: Str = usual_rules) -> CommandResult {
  run_command("check -", input: "{roster}\n{rules}\n")
}

test "expand prints each day, or says where the pattern is wrong" with scenarios {
  with_tool(() => {
    expect run_command("expand '(2E N)x2 R'") == printed("E E N E E N R")
    expect run_command("expand '2E 2D'") == refused("pattern, character 5: expected E, L, N or R")
    expect run_command("expand '(E)×2 é'") == refused("pattern, character 7: expected E, L, N or R")
  })
}

test "there is help, and a wrong command line exits with 2" with scenarios {
  with_tool(() => {
    expect run_command("--help").stdout.contains("usage")
    expect run_command("").exit_code == 2
    expect run_command("expand 2E 2R").exit_code == 2
  })
}

test "same exits with 0 for one rotation, and 1 for two" with scenarios {
  with_tool(() => {
    expect run_command("same '2E 2L 4R' 'L 4R 2E L'")
      == printed("The same rotation: the second starts on day 4 of the first.")
    expect run_command("same ELR LER") == printed("Different rotations.", exit_code: 1)
    expect run_command("same E ''")
      == refused("second pattern, character 1: the pattern has no days")
  })
}

test "standard prints the pattern, and where it starts" with scenarios {
  with_tool(() => {
    expect run_command("standard '(2E 2L 2N 4R)x3 5E 2R'")
      == printed("5E 2R (2E 2L 2N 4R)x3\nIt starts on day 31 of the given pattern.")
    expect run_command("standard REEREE")
      == printed("2E R\nIt starts on day 2 of the given pattern.")
  })
}

test "a standard pattern stays as it was saved, even if it's longer than what was typed"
    with scenarios {
  with_tool(() => {
    expect run_command("standard '(2R 5E 2R 5L R)x4 N'")
      == printed("5E 2R 5L R N 2R (5E 2R 5L 3R)x3\nIt starts on day 48 of the given pattern.")
  })
}

test "same and standard name the day that turning the letters finds" (
  others: List<Duty>,
  last: Duty,
  cut: u16,
) with scenarios {
  given = word(others + [last])
  turns = List.filled_by(given.size, day => "{given[day..]}{given[..day]}")
  turned = turns[Int(cut) % turns.size]
  least = turns.sorted()[0]
  turned_day = 1 + (turns.find(turned) else panic("it's one of the turns"))
  least_day = 1 + (turns.find(least) else panic("it's one of the turns"))

  with_tool(() => {
    expect run_command("same {given} '({turned})x2'")
      == printed("The same rotation: the second starts on day {turned_day} of the first.")

    standard = run_command("standard '({turned})x2'").stdout.lines()[0]
    expect word(pattern.parse(standard).days) == least[..Set.of(turns).size]
    expect run_command("standard {given}")
      == printed("{standard}\nIt starts on day {least_day} of the given pattern.")
  })
}

test "calendar shows one cycle for every crew" with scenarios {
  expected = """
    Date            Alpha  Zoë  C
    Mon 2027-01-04  N      E    E
    Tue 2027-01-05  R      E    N
    Wed 2027-01-06  E      N    R
    Thu 2027-01-07  E      R    E
    """
  with_tool(() => {
    expect run_command("calendar depot") == printed(expected)
    expect run_command("calendar -", input: depot) == printed(expected)
  })
}

test "calendar can show one crew, and dates before the start" with scenarios {
  expected = """
    Date            Alpha
    Thu 2026-12-31  N
    Fri 2027-01-01  R
    """
  with_tool(() => {
    expect run_command("calendar depot --crew alpha --from 2026-12-31 --days 2")
      == printed(expected)
  })
}

test "the last --from and the last --days count" with scenarios {
  command = each("calendar", "cover")
  with_tool(() => {
    ran = run_command("{command} depot --from 2027-03-01 --days 9 --from 2027-02-01 --days 1")
    expect ran.exit_code == 0
    expect ran == run_command("{command} depot --from 2027-02-01 --days 1")
  })
}

test "calendar refuses what it can't show" with scenarios {
  with_tool(() => {
    expect run_command("calendar lost") == refused("lost: no such file or folder")
    expect run_command("calendar -", input: "pattern E") == refused(`-: there is no "start" line`)
    expect run_command("calendar depot --crew D") == refused("the roster has no crew named D")
    expect run_command("calendar depot --from 9999-12-29")
      == refused("the dates would run past the year 9999, so give fewer --days")
    expect run_command("calendar depot --days {Int.max_value()}")
      == refused("the dates would run past the year 9999, so give fewer --days")
    expect run_command("calendar depot --days 0").exit_code == 2
  })
}

test "a name that takes no room doesn't push duties under another crew" with scenarios {
  roster = "pattern E L N R\nstart 2027-01-04\ncrew \u{200b} 0\ncrew A 1\ncrew B 2"
  with_tool(() => {
    expect run_command("calendar - --days 1", input: roster)
      == printed("Date            \u{200b}   A  B\nMon 2027-01-04  E  L  N")
  })
}

test "cover counts the crews on each shift, including two with one offset" with scenarios {
  expected = """
    Date            Early  Late  Night  Rest
    Mon 2027-01-04      2     0      2     0
    Tue 2027-01-05      1     0      1     2
    Wed 2027-01-06      2     0      1     1
    Thu 2027-01-07      3     0      0     1
    """
  with_tool(() => {
    expect run_command("cover -", input: "{depot}\ncrew D 4") == printed(expected)
    expect run_command("cover depot --from 2027-01-03 --days 1").stdout
      .ends_with("Rest\nSun 2027-01-03      2     0      0     1\n")
  })
}

test "a crew isn't lost in a comment that ends with a bare carriage return" with scenarios {
  with_tool(() => {
    expect run_command("cover -", input: "{depot}\n# new\rcrew D 4\r")
      == refused("-: line 6, column 6: a line has to end with LF or CR LF")
  })
}

fn Viewing.run(self, command: Str) -> CommandResult {
  run_command("{command} -{@options()}", input: @file())
}

// Returns the words of each row that a command prints.
fn Viewing.table(self, command: Str) -> List<List<Text>> {
  ran = @run(command)
  expect ran.exit_code == 0
  ran.stdout.lines().map(line => line.words().map(cell => "{cell}"))
}

// Sets the calendar against the pattern, and then the counts and one crew's calendar against that.
fn Viewing.expect_agreement(self) {
  first = @first_date()
  days = @day_count()
  if plain_dates.is_past_9999(first + days - 1) {
    for command in ["calendar", "cover"] {
      expect @run(command)
        == refused("the dates would run past the year 9999, so give fewer --days")
    }

    return
  }

  duties = @table("calendar")
  counts = @table("cover")
  last_crew = @table("calendar --crew c{@offsets.size - 1}")
  expect [duties.size, counts.size, last_crew.size] == [days + 1; 3]
  expect duties[0][1..] == List.filled_by(@offsets.size, at => "C{at}")
  expect counts[0] == ["Date", "Early", "Late", "Night", "Rest"]
  for row in 1..=days {
    date = first + row - 1
    label: List<Text> = [plain_dates.weekday(date), plain_dates.text(date)]
    expect duties[row] == label + @duties(date)

    cells = duties[row][2..]
    expect counts[row]
      == label + ["E", "L", "N", "R"].map(letter => "{cells.count(cell => cell == letter)}")
    expect last_crew[row] == label + cells.last_items(1)
  }
}

type DaysShown = Int where 1 <= it <= 70

test "calendar and cover agree with the pattern and each other, on any dates" (
  cycle: Cycle,
  offset: Int,
  other_offsets: List<Int>,
  start: DrawnDate,
  from: DrawnDate?,
  days: DaysShown?,
) with scenarios {
  viewing = Viewing {
    letters: word(cycle.days),
    offsets: other_offsets + [offset],
    start: start.number(),
    from: from.map(date => date.number()),
    days,
  }

  with_tool(() => viewing.expect_agreement())
}

// There are enough crews for a count to have two digits.
fn office_viewing(start: Int, from: Int, days: Int) -> Viewing {
  letters = "EELLNNRRRR".repeat(3) + "EEEEERR"
  Viewing { letters, offsets: List.filled_by(30, at => 8 * at - 40), start, from, days }
}

test "they agree across the end of February, with or without a leap day" with scenarios {
  from = first_of(each(0, 1900, 2000, 2027, 2028, 2100, 2400, 9996), 2) + 26
  with_tool(() => office_viewing(first_of(2027, 1), from, days: 5).expect_agreement())
}

test "they agree from one end of the calendar to the other, and stop there" with scenarios {
  last = first_of(9999, 12) + 30
  viewing = office_viewing(each(0, last), each(0, last - 1), days: each(2, 3))
  with_tool(() => viewing.expect_agreement())
}

test "rewrite adjusts the offsets, and the calendar stays the same" with scenarios {
  rewritten = """
    pattern 2E N R  # winter
    start 2027-01-04
    crew Alpha 2
    crew Zoë 0
    crew C 1
    """
  with_tool(() => {
    expect run_command("rewrite depot") == printed(rewritten)
    expect run_command("calendar -", input: rewritten) == run_command("calendar depot")
  })
}

const bad_limit = "-: line 6, column 10: expected a time with its unit, such as 11h, 11h30m or 690m"

test "every command refuses a rest limit of 11.30h" with scenarios {
  command = each("check", "calendar", "cover", "rewrite", "stagger")
  with_tool(() => {
    expect run_command("{command} -", input: with_min_rest("11.30h")) == refused(bad_limit)
  })
}

test "stagger moves the fewest crews that close every gap, and then check passes" with scenarios {
  with_tool(() => {
    ran = run_command("stagger -", input: yard([0, 1, -3, 3]) + "\n")
    expect ran == printed(yard([7, 1, -3, 3]))
    expect check_roster(ran.stdout).exit_code == 0
    expect run_command("stagger -", input: ran.stdout) == ran
  })
}

test "stagger still prints the roster if gaps are left, and exits with 1" with scenarios {
  roster = """
    pattern 5E 2R
    start 2027-01-04
    crew Alpha 0
    crew Bravo 0
    need E 2 Mon-Fri
    need E 1 Sat Sun
    """
  with_tool(() => {
    expect run_command("stagger -", input: "{roster}\n") == left_short(roster, 2)
    expect run_command("stagger -", input: "{roster}\nneed N 999")
      == left_short("{roster}\nneed N 999", 6995)
  })
}

test "stagger changes only the moved offsets, and adds a final line break" with scenarios {
  before = "\u{feff}crew 0\t+04 # 0\r\npattern (e r)×2\n\nneed e 01\nstart 9999-12-31\n crew 4  -0"
  with_tool(() => {
    expect run_command("stagger -", input: before) == printed(before.replace("-0", "1"))
    expect run_command("stagger - --keep 4", input: "{before}\n\n")
      == printed(before.replace("+04", "1") + "\n")
  })
}

test "stagger prints nothing if it has no needs to meet, or would have to guess" with scenarios {
  crews = "start 2027-01-04\ncrew A 0\ncrew B 0\ncrew C 0\ncrew D 0\ncrew E 0\ncrew F 0\nneed E 1\n"
  choices = "6 crews on 47 days have over 10,000,000,000 choices of offsets"
  with_tool(() => {
    expect run_command("stagger depot") == refused(`depot: there is no "need" line`)
    expect run_command("stagger -", input: "pattern 100E R\n{crews}")
      == refused("-: the cycle has 101 days, and stagger takes at most 100")
    expect run_command("stagger -", input: "pattern 7E 7L 7N 26R\n{crews}")
      == refused("-: {choices}, so hold some still with --keep")
  })
}

test "every command refuses a weekday that's needed twice" with scenarios {
  command = each("check", "calendar", "cover", "rewrite", "stagger")
  roster = "pattern E R\nstart 2027-01-04\ncrew Alpha 0\nneed E 1 Mon-Fri\nneed E 2 Fri Sat\n"
  with_tool(() => {
    expect run_command("{command} -", input: roster)
      == refused("-: line 5, column 10: Fri is given twice for E")
  })
}

test "no command prints anything from a roster that's wrong at its end" with scenarios {
  command = each("calendar", "cover", "rewrite", "check", "stagger")
  with_tool(() => {
    expect run_command("{command} -", input: "{depot}\ncrew D x")
      == refused("-: line 6, column 8: expected an offset in days")

    write_file("latin", concat([depot, " # caf"]) + [u8(0xe9)])
    expect run_command("{command} latin") == refused("latin: this isn't UTF-8 text")
  })
}
