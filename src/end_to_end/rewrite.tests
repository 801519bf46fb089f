// The rewrite command.
import server/scenarios { run_command }
import ../main { printed, with_tool }

test "rewrite adjusts the offsets, and the calendar stays the same" with scenarios {
  rewritten = """
    pattern 2E N R  # winter
    start 2027-01-04
    crew Alpha 2
    crew Zoë 0
    crew C 1
    """
  with_tool(() => {
    expect run_command("rewrite depot") == printed(rewritten)
    expect run_command("calendar -", input: rewritten) == run_command("calendar depot")
  })
}

test "rewrite writes a repeated cycle once, and keeps the comments and needs" with scenarios {
  roster = """
    pattern (R N 2E)x2  # winter
    start 2027-01-04
    crew Alpha 0
    crew Bravo -3 # relief
    crew Cedar 10
    need e 1 mon-FRI
    """
  rewritten = """
    pattern 2E R N  # winter
    start 2027-01-04
    crew Alpha 2
    crew Bravo 3 # relief
    crew Cedar 0
    need e 1 mon-FRI
    """
  with_tool(() => {
    expect run_command("rewrite -", input: roster) == printed(rewritten)
  })
}
