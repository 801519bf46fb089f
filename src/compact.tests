import random { Rng }
import ./samples { all_cycles }

fn compacted(text: Str) -> Text { write(pattern.parse(text)) }

test "equal days get a count, and equal stretches a group" {
  expect compacted("E") == "E"
  expect compacted("E E 3E L R R") == "5E L 2R"
  expect compacted("N EER EER EER E") == "N (2E R)x3 E"
  expect compacted("ERERL ERERL N") == "((E R)x2 L)x2 N"
  expect compacted("(E R)x2 (E R)x2 L") == "(E R)x4 L"
}

test "every short cycle reads back as it was" {
  for cycle in all_cycles(7) { expect pattern.parse(write(cycle)) == cycle }
}

test "a cycle with repeats inside repeats reads back as it was" (a: List<Duty>, b: List<Duty>) {
  cycle = Cycle { days: b + a + a + b + a + a + b + [Duty.rest] + a }
  expect pattern.parse(write(cycle)) == cycle
}

// Cycles that have repeats in very different numbers and sizes.
type Shape = irregular | nested | fibonacci | irregular_then_regular | nearly_twice | overlapping

fn random_days(size: Int, edit rng: Rng) -> List<Duty> {
  List.filled_by(size, _ => Duty.all[rng.below(4)])
}

fn Shape.cycle(self, size: Int, seed: u32) -> Cycle {
  var rng = random.new(seed)
  var days = random_days(3, edit rng), earlier = random_days(2, edit rng)
  while days.size < size {
    days = match self {
      :irregular => random_days(size, edit rng)
      :nested => random_days(2, edit rng) + days + days + random_days(2, edit rng)
      :fibonacci => days + replace(edit earlier, days)
      :irregular_then_regular => {
        random_days(size / 2, edit rng) + List.filled_by(size, day => days[day % days.size])
      }
      :nearly_twice => {
        half = random_days(size / 2, edit rng)
        half + random_days(1, edit rng) + half
      }
      :overlapping => days + days[rng.below(days.size)..] + random_days(rng.below(3), edit rng)
    }
  }

  Cycle { days: days[..size] }
}

// This relies on the limit that stet puts on a test's steps, so it mustn't set a time limit.
test "a long cycle of any shape is written without quadratic work" (shape: Shape, seed: u32) {
  cycle = shape.cycle(100_000, seed)
  expect pattern.parse(write(cycle)) == cycle
}

// At each item, tries every width of group, and takes the first that saves the most.
fn grouped_by_trying(items: [Text]) -> Text {
  var width = 1, times = 1
  for tried in 1..=items.size / 2 {
    var copies = 1
    while items[copies * tried..].first_items(tried) == items[..tried] { copies += 1 }
    if tried * (copies - 1) > width * (times - 1) { (width, times) = (tried, copies) }
  }

  first = if times == 1 { items[0] } else { "({grouped_by_trying(items[..width])})x{times}" }
  rest = items[width * times..]
  if rest.is_empty() { first } else { "{first} {grouped_by_trying(rest)}" }
}

test "the groups are those that trying every width finds" (size: u8, seed: u32) {
  cycle = each(Shape.all).cycle(300 - Int(size), seed)
  items = cycle.days.chunks_by(duty => duty).map(days => {
    if days.size == 1 { days[0].symbol() } else { "{days.size}{days[0].symbol()}" }
  })

  expect write(cycle) == grouped_by_trying(items)
}
