type Offsets = Int where 1 <= it <= 5
type Crews = Int where 0 <= it <= 4

// The costs are small, so that many plans tie.
type Cost = u16 where it <= 2

// Tries every plan, from the smallest offsets up, and keeps the first that's best.
fn Puzzle.solve_plainly(self) -> Answer {
  var plans: List<List<u8>> = [[]]
  for _ in @homes {
    plans = plans.flat_map(plan => List.filled_by(@works.size, offset => plan + [u8(offset)]))
  }

  answers = plans.map(plan => {
    var counts = List.filled(@costs[0].size, 0)
    for offset in plan {
      for slot, works in @works[offset] { counts[slot] += Int(works) }
    }

    Answer {
      plan,
      shortfall: List.filled_by(counts.size, slot => Int(@costs[counts[slot]][slot])).sum(),
    }
  })

  answers.sorted_by(answer => {
    (
      answer.shortfall,
      List.filled_by(@homes.size, at => answer.plan[at] != @homes[at]).count(moved => moved),
    )
  })[0]
}

test "the search finds what trying every plan does" (
  offsets: Offsets,
  crews: Crews,
  works: [[Bool; 4]; 5],
  costs: [[Cost; 4]; 5],
  homes: [u8; 4],
) {
  puzzle = Puzzle {
    works: works[..offsets].map(row => row.map(each => each)),
    costs: costs[..crews + 1].map(row => row.map(cost => u16(cost))),
    homes: homes[..crews].map(home => home % u8(offsets)),
  }

  expect puzzle.solve() == puzzle.solve_plainly()
}

// Each offset works a slot of its own, which needs `need` crews.
fn sharing(offsets: Size, need: Size, homes: [u8]) -> Puzzle {
  Puzzle {
    works: List.filled_by(offsets, offset => List.filled_by(offsets, slot => slot == offset)),
    costs: List.filled_by(homes.size + 1, crews => List.filled(offsets, u16(max(need - crews, 0)))),
    homes,
  }
}

test "a crew stays where it is, even if an earlier one has to pass it" {
  expect sharing(3, need: 1, [1, 1, 0]).solve() == Answer { plan: [1, 2, 0], shortfall: 0 }
}

test "33 crews with one offset don't take 2^33 tries" {
  expect sharing(2, need: 17, [1; 33]).solve()
    == Answer { plan: List.filled(16, u8(0)) + List.filled(17, u8(1)), shortfall: 1 }
}
