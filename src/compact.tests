import ./samples { all_cycles }

fn compacted(text: Str) -> Text { write(pattern.parse(text)) }

test "equal days get a count, and equal stretches a group" {
  expect compacted("E") == "E"
  expect compacted("E E 3E L R R") == "5E L 2R"
  expect compacted("N EER EER EER E") == "N (2E R)x3 E"
  expect compacted("ERERL ERERL N") == "((E R)x2 L)x2 N"
  expect compacted("(E R)x2 (E R)x2 L") == "(E R)x4 L"
}

test "every short cycle reads back as it was" {
  for cycle in all_cycles(7) { expect pattern.parse(write(cycle)) == cycle }
}

test "a cycle with repeats inside repeats reads back as it was" (a: List<Duty>, b: List<Duty>) {
  cycle = Cycle { days: b + a + a + b + a + a + b + [Duty.rest] + a }
  expect pattern.parse(write(cycle)) == cycle
}
