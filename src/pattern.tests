fn letters(text: Str) -> Text { parse(text).spelled_out().replace(" ", "") }

fn mistake(text: Str) -> Text {
  _ = parse(text) catch e { return "{e.column}: {e.message}" }
  "accepted"
}

test "counts and groups expand" {
  expect letters("(2E 2L 2N 4R)x3 5E 2R") == "EELLNNRRRREELLNNRRRREELLNNRRRREEEEERR"
  expect letters("N ((E R)x2 L)x2") == "NERERLERERL"
  expect letters(" 2e2l\t(nR) X 2 (r)×1") == "EELLNRNRR"
  expect letters("(E)x2 3R") == "EERRR"
}

test "a mistake is reported where it is" {
  expect mistake("") == "1: the pattern has no days"
  expect mistake("2E 2D") == "5: expected E, L, N or R"
  expect mistake("2 E") == "2: expected E, L, N or R"
  expect mistake("E2") == "3: expected E, L, N or R"
  expect mistake("-2E") == "1: expected E, L, N or R"
  expect mistake("E 0R") == "3: a count has to be at least 1"
  expect mistake("(E)x0") == "5: a count has to be at least 1"
  expect mistake("E (R") == "3: this bracket is never closed"
  expect mistake("E)x2") == "2: this bracket was never opened"
  expect mistake("E ()x2") == "3: this group is empty"
  expect mistake("(E R) 3L") == "7: expected a repeat, such as x3, after the group"
  expect mistake("(E R)x") == "7: expected a number"
  expect mistake("(E R)x35E") == "9: expected a space after the repeat"
}

test "a cycle that outlasts the calendar is refused" {
  text = each("3652426E", "3652425E R", "99999999999999999999E", "((2000E)x1000)x3000000")
  expect mistake(text).ends_with("the cycle is longer than the calendar's 3,652,425 days")
}

expect parse("3652424E R").days.size == 3_652_425
expect letters("(".repeat(50_000) + "E" + ")x1".repeat(50_000)) == "E"

type Few = Int where 1 <= it <= 3
type Edit = append(Few, Duty) | prepend(Few, Duty) | group(Few)

test "a pattern expands to the days that it was built from" (edits: [Edit; 7]) {
  var text = "N", expected = "N"
  for step in edits {
    (text, expected) = match step {
      :append(n, duty) => ("{text} {n}{duty.symbol()}", expected + duty.symbol().repeat(n))
      :prepend(n, duty) => ("{n}{duty.symbol()} {text}", duty.symbol().repeat(n) + expected)
      :group(n) => ("({text})x{n}", expected.repeat(n))
    }
  }

  expect letters(text) == expected
}

test "no text makes the parser panic" (text: Text) { _ = mistake(text) }
