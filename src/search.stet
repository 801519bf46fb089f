// Searches every way to place some crews for the best one. It knows nothing of dates: a slot stands
// for one shift on one day of the cycle, and a plan is an offset for each crew.
//
// The shortfall doesn't depend on which crew has which offset, so most orders of the same offsets
// can be skipped. That leaves about 116 million plans of the 10 billion that the limits allow.

// `costs[extra][slot]` is a slot's shortfall if `extra` more crews work it.
pub type Costs = List<List<u16>>

// `works[offset][slot]` says whether a crew with that offset works the slot. `homes` is the plan
// that moves nobody, and `costs` has a row for each number of crews from none to all.
pub data Puzzle { works: List<List<Bool>>, costs: Costs, homes: List<u8> }

pub data Answer { plan: List<u8>, shortfall: Int }

// Returns the plan with the least shortfall, then the fewest moves, and then the smallest offsets.
pub fn Puzzle.solve(self) -> Answer {
  var best = @unmoved()

  // With a one-day cycle there may be any number of crews, which is too many to recurse over.
  if @homes.is_empty() or @works.size == 1 { return best }

  var plan = List<u8>()
  @explore(edit plan, @costs, edit best)
  best
}

fn Puzzle.unmoved(self) -> Answer {
  var shortfall = 0
  for slot in 0..@costs[0].size {
    shortfall += @costs[@homes.count(home => @works[home][slot])][slot]
  }

  Answer { plan: @homes, shortfall }
}

// Tries the plans that begin with `plan`, whose crews are already counted in `costs`.
fn Puzzle.explore(self, edit plan: List<u8>, costs: Costs, edit best: Answer) {
  for offset, works in @works {
    if @is_out_of_order(plan, u8(offset)) { continue }

    plan.push(u8(offset))
    if plan.size < @homes.size {
      @explore(edit plan, with_crew(costs, works), edit best)
    } else {
      shortfall = total_with_crew(costs[0], costs[1], works)
      if @beats(plan, shortfall, best) { best = Answer { plan, shortfall } }
    }

    _ = plan.pop()
  }
}

// Whether an earlier crew has a larger offset, and could trade with the next at no cost in moves.
fn Puzzle.is_out_of_order(self, plan: [u8], offset: u8) -> Bool {
  home = @homes[plan.size]
  for at, earlier in reverse plan {
    if earlier > offset and (@homes[at] == home or (earlier != @homes[at] and offset != home)) {
      return true
    }
  }

  false
}

fn Puzzle.beats(self, plan: [u8], shortfall: Int, best: Answer) -> Bool {
  if shortfall != best.shortfall { return shortfall < best.shortfall }

  moves = @count_moves(plan)
  best_moves = @count_moves(best.plan)
  if moves != best_moves { moves < best_moves } else { plan.less(best.plan) }
}

fn Puzzle.count_moves(self, plan: [u8]) -> Int {
  var moves = 0
  for at, home in @homes { moves += Int(plan[at] != home) }
  moves
}

// Returns the costs that are left for the other crews, once one works these slots.
fn with_crew(costs: Costs, works: [Bool]) -> Costs {
  List.filled_by(costs.size - 1, extra => row_with_crew(costs[extra], costs[extra + 1], works))
}

simd fn row_with_crew(without: [u16], with_one: [u16], works: [Bool]) -> List<u16> {
  require without.size == works.size, with_one.size == works.size

  List.filled_by(works.size, slot => if works[slot] { with_one[slot] } else { without[slot] })
}

// This is the sum of `row_with_crew`, and most of the search's time is spent here.
simd fn total_with_crew(without: [u16], with_one: [u16], works: [Bool]) -> Int {
  require without.size == works.size, with_one.size == works.size

  var total = 0
  for slot in 0..works.size {
    total += if works[slot] { with_one[slot] } else { without[slot] }
  }

  total
}
