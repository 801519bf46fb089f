// The stagger command. Its --keep option is tested in picking.tests.
import server/scenarios { run_command }
import ../main { check_roster, left_short, printed, refused, with_tool }
import ../sample_rosters { yard }

test "stagger moves the fewest crews that close every gap, and then check passes" with scenarios {
  with_tool(() => {
    ran = run_command("stagger -", input: yard([0, 1, -3, 3]) + "\n")
    expect ran == printed(yard([7, 1, -3, 3]))
    expect check_roster(ran.stdout).exit_code == 0
    expect run_command("stagger -", input: ran.stdout) == ran
  })
}

test "stagger still prints the roster if gaps are left, and exits with 1" with scenarios {
  roster = """
    pattern 5E 2R
    start 2027-01-04
    crew Alpha 0
    crew Bravo 0
    need E 2 Mon-Fri
    need E 1 Sat Sun
    """
  with_tool(() => {
    expect run_command("stagger -", input: "{roster}\n") == left_short(roster, 2)
    expect run_command("stagger -", input: "{roster}\nneed N 999")
      == left_short("{roster}\nneed N 999", 6995)
  })
}

test "stagger changes only the moved offsets, and adds a final line break" with scenarios {
  before = "\u{feff}crew 0\t+04 # 0\r\npattern (e r)×2\n\nneed e 01\nstart 9999-12-31\n crew 4  -0"
  with_tool(() => {
    expect run_command("stagger -", input: before) == printed(before.replace("-0", "1"))
    expect run_command("stagger - --keep 4", input: "{before}\n\n")
      == printed(before.replace("+04", "1") + "\n")
  })
}

test "stagger prints nothing if it has no needs to meet, or would have to guess" with scenarios {
  crews = "start 2027-01-04\ncrew A 0\ncrew B 0\ncrew C 0\ncrew D 0\ncrew E 0\ncrew F 0\nneed E 1\n"
  choices = "6 crews on 47 days have over 10,000,000,000 choices of offsets"
  with_tool(() => {
    expect run_command("stagger depot") == refused(`depot: there is no "need" line`)
    expect run_command("stagger -", input: "pattern 100E R\n{crews}")
      == refused("-: the cycle has 101 days, and stagger takes at most 100")
    expect run_command("stagger -", input: "pattern 7E 7L 7N 26R\n{crews}")
      == refused("-: {choices}, so hold some still with --keep")
  })
}
