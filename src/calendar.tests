import ./pattern

// Parts of a name, which take from no columns to two.
table Glyph | chars: Str {
  unseen    | "\u{200b}"
  accent    | "\u{301}"
  narrow    | "é"
  wide      | "班"
}

// Returns the column in which each of a line's last `count` words starts.
fn last_columns(line: Str, count: Size) -> List<Int> {
  var columns = List<Int>(), column = 0
  for word in line.split(' ') {
    if not word.is_empty() { columns.push(column) }
    column += unicode.display_width(word) + 1
  }

  columns.last_items(count)
}

test "each duty is under the start of its crew's name" (names: [(Glyph, List<Glyph>); 3]) {
  crews = names.map(((first, others)) => {
    Crew { name: first.chars + others.map(glyph => glyph.chars).join(""), offset: 0 }
  })

  start = Date { year: 2027, month: 1, day: 4 }
  roster = Roster { cycle: pattern.parse("E"), start, crews }
  var columns = List<List<Int>>()
  write_duties(roster, crews, Period { first: start, last: start }, line => {
    columns.push(last_columns(line, crews.size))
  })

  expect columns[1] == columns[0]
}
