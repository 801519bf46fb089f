// The commands that take patterns: expand, same and standard.
import server/scenarios { run_command }
import ../cycle { Duty }
import ../main { printed, refused, with_tool }
import ../pattern
import ../samples { word }

test "expand prints each day, or says where the pattern is wrong" with scenarios {
  with_tool(() => {
    expect run_command("expand '(2E N)x2 R'") == printed("E E N E E N R")
    expect run_command("expand '2E 2D'") == refused("pattern, character 5: expected E, L, N or R")
    expect run_command("expand '(E)×2 é'") == refused("pattern, character 7: expected E, L, N or R")
  })
}

test "expand takes either case and any times sign, but needs a space after a repeat"
    with scenarios {
  with_tool(() => {
    expect run_command("expand '2e (L (n)×2 R)X2 3R'") == printed("E E L N N R L N N R R R R")
    expect run_command("expand '2N (E R)x35E'")
      == refused("pattern, character 12: expected a space after the repeat")
  })
}

test "same exits with 0 for one rotation, and 1 for two" with scenarios {
  with_tool(() => {
    expect run_command("same '2E 2L 4R' 'L 4R 2E L'")
      == printed("The same rotation: the second starts on day 4 of the first.")
    expect run_command("same ELR LER") == printed("Different rotations.", exit_code: 1)
    expect run_command("same E ''")
      == refused("second pattern, character 1: the pattern has no days")
  })
}

test "same ignores how often a cycle is written out, but not its shifts' order" with scenarios {
  with_tool(() => {
    expect run_command("same '(E L 2R)x2' 'R E L R'")
      == printed("The same rotation: the second starts on day 4 of the first.")
    expect run_command("same '2E 2L 2N 4R' '2N 2L 2E 4R'")
      == printed("Different rotations.", exit_code: 1)
  })
}

test "standard prints the pattern, and where it starts" with scenarios {
  with_tool(() => {
    expect run_command("standard '(2E 2L 2N 4R)x3 5E 2R'")
      == printed("5E 2R (2E 2L 2N 4R)x3\nIt starts on day 31 of the given pattern.")
    expect run_command("standard 'R (2N 2R)x2 3E R'")
      == printed("3E (2R 2N)x2 2R\nIt starts on day 10 of the given pattern.")
    expect run_command("standard REEREE")
      == printed("2E R\nIt starts on day 2 of the given pattern.")
  })
}

test "a standard pattern stays as it was saved, even if it's longer than what was typed"
    with scenarios {
  with_tool(() => {
    expect run_command("standard '(2R 5E 2R 5L R)x4 N'")
      == printed("5E 2R 5L R N 2R (5E 2R 5L 3R)x3\nIt starts on day 48 of the given pattern.")
  })
}

test "same and standard name the day that turning the letters finds" (
  others: List<Duty>,
  last: Duty,
  cut: u16,
) with scenarios {
  given = word(others + [last])
  turns = List.filled_by(given.size, day => "{given[day..]}{given[..day]}")
  turned = turns[Int(cut) % turns.size]
  least = turns.sorted()[0]
  turned_day = 1 + (turns.find(turned) else panic("it's one of the turns"))
  least_day = 1 + (turns.find(least) else panic("it's one of the turns"))

  with_tool(() => {
    expect run_command("same {given} '({turned})x2'")
      == printed("The same rotation: the second starts on day {turned_day} of the first.")

    standard = run_command("standard '({turned})x2'").stdout.lines()[0]
    expect word(pattern.parse(standard).days) == least[..Set.of(turns).size]
    expect run_command("standard {given}")
      == printed("{standard}\nIt starts on day {least_day} of the given pattern.")
  })
}
