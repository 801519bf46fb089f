// Searches every way to place some crews for the best one. It knows nothing of dates: a slot stands
// for one shift on one day of the cycle, and a plan is an offset for each crew.
//
// The shortfall doesn't depend on which crew has which offset, so most orders of the same offsets
// can be skipped. That leaves about 116 million plans of the 10 billion that the limits allow.

part proofs/search

// `costs[extra][slot]` is a slot's shortfall if `extra` more crews work it.
pub type Costs = List<List<u16>>

// `works[offset][slot]` says whether a crew with that offset works the slot. `homes` is the plan
// that moves nobody, and `costs` has a row for each number of crews from none to all.
pub data Puzzle { works: List<List<Bool>>, costs: Costs, homes: List<u8> }
  where 1 <= works.size <= 256
    and costs.size == homes.size + 1
    and every row in works { row.size == costs[0].size }
    and every row in costs { row.size == costs[0].size }
    and every home in homes { home < works.size }

pub data Answer { plan: List<u8>, shortfall: Int }

pub spec fn Puzzle.is_plan(self, plan: [u8]) -> Bool {
  plan.size == @homes.size and every offset in plan { offset < @works.size }
}

pub spec fn Puzzle.works_at(self, offset: Int, slot: Int) -> Bool {
  0 <= offset < @works.size and 0 <= slot < @works[offset].size and @works[offset][slot]
}

pub spec fn Puzzle.working(self, plan: [u8], slot: Int) -> Int {
  plan.count(offset => @works_at(offset, slot))
}

pub spec fn cost_at(costs: Costs, extra: Int, slot: Int) -> Int {
  if 0 <= extra < costs.size and 0 <= slot < costs[extra].size { costs[extra][slot] } else { 0 }
}

pub spec fn Puzzle.shortfall(self, plan: [u8]) -> Int {
  range_list(0, @costs[0].size).sum(slot => cost_at(@costs, @working(plan, slot), slot))
}

pub spec fn moves(homes: [u8], plan: [u8]) -> Int {
  range_list(0, homes.size).sum(at => if plan.get(at) == homes.get(at) { 0 } else { 1 })
}

// Whether `plan` moves fewer crews than `rival`, or as many with offsets that come no later.
pub spec fn wins_tie(homes: [u8], plan: [u8], rival: [u8]) -> Bool {
  moves(homes, plan) < moves(homes, rival)
    or (moves(homes, plan) == moves(homes, rival) and not rival.less(plan))
}

pub spec fn Puzzle.is_no_worse(self, plan: [u8], rival: [u8]) -> Bool {
  @shortfall(plan) < @shortfall(rival)
    or (@shortfall(plan) == @shortfall(rival) and wins_tie(@homes, plan, rival))
}

pub spec fn Puzzle.is_answer(self, answer: Answer) -> Bool {
  @is_plan(answer.plan) and answer.shortfall == @shortfall(answer.plan)
}

// Returns the plan with the least shortfall, then the fewest moves, and then the smallest offsets.
pub fn Puzzle.solve(self) -> Answer {
  claim @is_answer(result)
  claim every rival: List<u8> {
    if @is_plan(rival) { @is_no_worse(result.plan, rival) }
  }

  var best = @unmoved()

  // With a one-day cycle there may be any number of crews, which is too many to recurse over.
  if @homes.is_empty() or @works.size == 1 { return best }

  var plan = List<u8>()
  @explore(edit plan, @costs, edit best)
  prove every rival: List<u8> {
    if @is_plan(rival) { @is_no_worse(best.plan, rival) }
  } by {
    ordered_plans_are_enough(self, best.plan, rival)
  }

  best
}

fn Puzzle.unmoved(self) -> Answer {
  claim @is_answer(result), result.plan == @homes

  var shortfall = 0
  for slot in 0..@costs[0].size {
    invariant shortfall
      == range_list(0, slot).sum(each => cost_at(@costs, @working(@homes, each), each))

    proof count_same(@homes, home => @works[home][slot], home => @works_at(home, slot))
    shortfall += @costs[@homes.count(home => @works[home][slot])][slot]
  }

  Answer { plan: @homes, shortfall }
}

// Tries the plans that begin with `plan`, whose crews are already counted in `costs`.
fn Puzzle.explore(self, edit plan: List<u8>, costs: Costs, edit best: Answer) {
  proved require plan.size < @homes.size, every offset in plan { offset < @works.size }
  proved require @is_left_after(plan, costs), @is_answer(best)
  claim plan == old plan, @is_answer(best), @is_no_worse(best.plan, (old best).plan)
  claim @beats_branches(best.plan, plan, @works.size)

  for offset, works in @works {
    invariant plan == old plan and @is_answer(best) and @is_no_worse(best.plan, (old best).plan)

    // No plan that goes on with an earlier offset is better than the best so far.
    invariant @beats_branches(best.plan, plan, offset)

    if @is_out_of_order(plan, u8(offset)) { continue }

    // The new crew adds one to just the slots that it works.
    proof placing_shifts_costs(self, plan, u8(offset))
    plan.push(u8(offset))
    if plan.size < @homes.size {
      @explore(edit plan, with_crew(costs, works), edit best)
    } else {
      shortfall = total_with_crew(costs[0], costs[1], works)
      proof last_row_is_shortfall(self, old plan, u8(offset), costs)
      if @beats(plan, shortfall, best) { best = Answer { plan, shortfall } }
    }

    _ = plan.pop()
  }
}

// Whether an earlier crew has a larger offset, and could trade with the next at no cost in moves.
fn Puzzle.is_out_of_order(self, plan: [u8], offset: u8) -> Bool {
  proved require plan.size < @homes.size
  claim if result {
    any at in 0..plan.size {
      should_trade(plan[at], @homes[at], offset, @homes[plan.size])
    }
  }

  home = @homes[plan.size]
  for at, earlier in reverse plan {
    if earlier > offset and (@homes[at] == home or (earlier != @homes[at] and offset != home)) {
      return true
    }
  }

  false
}

fn Puzzle.beats(self, plan: [u8], shortfall: Int, best: Answer) -> Bool {
  proved require @is_plan(plan), shortfall == @shortfall(plan), @is_answer(best)
  claim result == not @is_no_worse(best.plan, plan)

  if shortfall != best.shortfall { return shortfall < best.shortfall }

  own_moves = @count_moves(plan)
  best_moves = @count_moves(best.plan)
  if own_moves != best_moves { own_moves < best_moves } else { plan.less(best.plan) }
}

fn Puzzle.count_moves(self, plan: [u8]) -> Int {
  proved require @is_plan(plan)
  claim result == moves(@homes, plan)

  var count = 0
  for at, home in @homes { count += Int(plan[at] != home) }

  count
}

// Returns the costs that are left for the other crews, once one works these slots.
fn with_crew(costs: Costs, works: [Bool]) -> Costs {
  claim result.size == costs.size - 1, every row in result { row.size == works.size }
  claim every extra in 0..result.size {
    every slot in 0..works.size {
      cost_at(result, extra, slot) == cost_at(costs, extra + Int(works[slot]), slot)
    }
  }

  List.filled_by(costs.size - 1, extra => row_with_crew(costs[extra], costs[extra + 1], works))
}

simd fn row_with_crew(without: [u16], with_one: [u16], works: [Bool]) -> List<u16> {
  require without.size == works.size, with_one.size == works.size

  List.filled_by(works.size, slot => if works[slot] { with_one[slot] } else { without[slot] })
}

// This is the sum of `row_with_crew`, and most of the search's time is spent here.
simd fn total_with_crew(without: [u16], with_one: [u16], works: [Bool]) -> Int {
  require without.size == works.size, with_one.size == works.size
  claim result == range_list(0, works.size).sum(slot => picked(without, with_one, works, slot))

  var total = 0
  for slot in 0..works.size {
    total += if works[slot] { with_one[slot] } else { without[slot] }
  }

  total
}
