import ./samples { word }

fn letters(text: Str) -> Text { word(parse(text).days) }

fn mistake(text: Str) -> Text {
  _ = parse(text) catch e { return "{e.column}: {e.message}" }
  "accepted"
}

test "counts and groups expand" {
  expect letters("(2E 2L 2N 4R)x3 5E 2R") == "EELLNNRRRREELLNNRRRREELLNNRRRREEEEERR"
  expect letters("N ((E R)x2 L)x2") == "NERERLERERL"
  expect letters(" 2e2l\t(nR) X 2 (r)×1") == "EELLNRNRR"
  expect letters("(E)x2 3R") == "EERRR"
}

test "groups side by side repeat separately" {
  expect letters("(E R)x2 (L N)x3") == "ERERLNLNLN"
  expect letters("((E)x2(L R)x2)x2(N)x1") == "EELRLREELRLRN"
}

test "every digit of a count is read" {
  count = each(9, 10, 11, 99, 100, 255, 256, 1000, 65_537)
  expect letters("{count}E R") == "E".repeat(count) + "R"
  expect letters("(L R)x0{count}") == "LR".repeat(count)
}

test "a mistake is reported where it is" {
  expect mistake("") == "1: the pattern has no days"
  expect mistake("2E 2D") == "5: expected E, L, N or R"
  expect mistake("2 E") == "2: expected E, L, N or R"
  expect mistake("E2") == "3: expected E, L, N or R"
  expect mistake("-2E") == "1: expected E, L, N or R"
  expect mistake("E 0R") == "3: a count has to be at least 1"
  expect mistake("(E)x0") == "5: a count has to be at least 1"
  expect mistake("E (R") == "3: this bracket is never closed"
  expect mistake("E)x2") == "2: this bracket was never opened"
  expect mistake("E ()x2") == "3: this group is empty"
  expect mistake("(E R) 3L") == "7: expected a repeat, such as x3, after the group"
  expect mistake("(E R)x") == "7: expected a number"
  expect mistake("(E R)x35E") == "9: expected a space after the repeat"
}

test "a cycle that outlasts the calendar is refused" {
  text = each("3652426E", "3652425E R", "99999999999999999999E", "((2000E)x1000)x3000000")
  expect mistake(text).ends_with("the cycle is longer than the calendar's 3,652,425 days")
}

expect parse("3652424E R").days.size == 3_652_425
expect letters("(".repeat(50_000) + "E" + ")x1".repeat(50_000)) == "E"

type Few = Int where 1 <= it <= 3
type Edit = append(Few, Duty) | prepend(Few, Duty) | group(Few)

test "a pattern expands to the days that it was built from" (edits: [Edit; 7]) {
  var text = "N", expected = "N"
  for step in edits {
    (text, expected) = match step {
      :append(n, duty) => ("{text} {n}{duty.symbol()}", expected + duty.symbol().repeat(n))
      :prepend(n, duty) => ("{n}{duty.symbol()} {text}", duty.symbol().repeat(n) + expected)
      :group(n) => ("({text})x{n}", expected.repeat(n))
    }
  }

  expect parse(text).spelled_out() == expected.char_list().map(letter => "{letter}").join(" ")
}

type BlockDays = Int where 1 <= it <= 120
type Repeats = Int where 1 <= it <= 12
type Block { days: BlockDays, duty: Duty }

// Two items side by side, which are a group if they have a repeat.
type Pair<T> { first: T, second: T, times: Repeats? }
type Style { is_tight: Bool, is_lower: Bool, has_times_sign: Bool }

// A pattern, and a letter for each day that it stands for.
type Sample { text: Text, days: Text }

fn Style.block(self, block: Block) -> Sample {
  count = if block.days == 1 and @is_tight { "" } else { "{block.days}" }
  letter = if @is_lower { block.duty.symbol().lower_ascii() } else { block.duty.symbol() }
  Sample { text: "{count}{letter}", days: block.duty.symbol().repeat(block.days) }
}

fn Style.pair<T>(self, pair: Pair<T>, write: fn(T) -> Sample) -> Sample {
  first = write(pair.first)
  second = write(pair.second)
  needs_space = first.text[first.text.size - 1].is_digit() and not second.text.starts_with("(")
  text = "{first.text}{if @is_tight and not needs_space { "" } else { " " }}{second.text}"
  days = first.days + second.days
  times = pair.times else return Sample { text, days }
  sign = if @has_times_sign { "×" } else if @is_lower { "x" } else { "X" }
  Sample {
    text: if @is_tight { "({text}){sign}{times}" } else { "( {text} ) {sign}\t{times}" },
    days: days.repeat(times),
  }
}

type Shape = Pair<Pair<Pair<Block>>>

fn Style.sample(self, shape: Shape) -> Sample {
  @pair(shape, outer => @pair(outer, inner => @pair(inner, block => @block(block))))
}

test "groups beside and inside each other expand in any style" (shape: Shape, style: Style) {
  sample = style.sample(shape)
  expect letters(sample.text) == sample.days
}

test "a stray character is reported where it is" (shape: Shape, style: Style, position: u16) {
  text = style.sample(shape).text
  before = text.first_bytes(Int(position) % (text.size + 1))
  expect mistake("{before}?{text[before.size..]}")
    .starts_with("{before.char_count() + 1}: expected")
}

test "no text makes the parser panic" (text: Text) { _ = mistake(text) }
