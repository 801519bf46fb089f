part of search

// Whether an earlier and a later crew are better off with each other's offsets.
spec fn should_trade(earlier: Int, earlier_home: Int, later: Int, later_home: Int) -> Bool {
  earlier > later
    and (earlier_home == later_home or (earlier != earlier_home and later != later_home))
}

spec fn Puzzle.is_ordered(self, plan: [u8]) -> Bool {
  @is_plan(plan) and every later in 0..plan.size {
    every at in 0..later {
      not should_trade(plan[at], @homes[at], plan[later], @homes[later])
    }
  }
}

// Whether `rival` is ordered, and goes on from `start` with an offset below `end`.
spec fn Puzzle.is_in_branches(self, rival: [u8], start: [u8], end: Int) -> Bool {
  @is_ordered(rival)
    and start.size < rival.size
    and rival[..start.size] == start
    and rival[start.size] < end
}

spec fn Puzzle.beats_branches(self, best: [u8], start: [u8], end: Int) -> Bool {
  every rival: List<u8> {
    if @is_in_branches(rival, start, end) { @is_no_worse(best, rival) }
  }
}

// Whether `costs` are what's left for the other crews once those of `start` are placed.
spec fn Puzzle.is_left_after(self, start: [u8], costs: Costs) -> Bool {
  costs.size == @costs.size - start.size
    and every row in costs { row.size == @costs[0].size }
    and every extra in 0..costs.size {
      every slot in 0..@costs[0].size {
        cost_at(costs, extra, slot) == cost_at(@costs, @working(start, slot) + extra, slot)
      }
    }
}

spec fn picked(without: [u16], with_one: [u16], works: [Bool], slot: Int) -> Int {
  (if works.get(slot) == true { with_one.get(slot) } else { without.get(slot) }) else 0
}

proof fn placing_shifts_costs(puzzle: Puzzle, start: [u8], offset: u8) {
  require offset < puzzle.works.size
  claim every slot in 0..puzzle.costs[0].size {
    puzzle.working(start + [offset], slot)
      == puzzle.working(start, slot) + Int(puzzle.works[offset][slot])
  }
}

proof fn last_row_is_shortfall(puzzle: Puzzle, start: [u8], offset: u8, costs: Costs) {
  require offset < puzzle.works.size, costs.size == 2, puzzle.is_left_after(start, costs)
  claim puzzle.shortfall(start + [offset]) == range_list(0, puzzle.costs[0].size)
    .sum(slot => picked(costs[0], costs[1], puzzle.works[offset], slot))

  placing_shifts_costs(puzzle, start, offset)
  prove every slot in 0..puzzle.costs[0].size {
    picked(costs[0], costs[1], puzzle.works[offset], slot)
      == cost_at(costs, Int(puzzle.works[offset][slot]), slot)
  }
}

spec fn traded(plan: [u8], at: Int, later: Int) -> [u8] {
  require 0 <= at < later < plan.size

  plan.with_item_at(at, plan[later]).with_item_at(later, plan[at])
}

// This gets smaller with each trade, so trading comes to an end.
spec fn disorder(plan: [u8]) -> Int {
  claim result >= 0

  range_list(0, plan.size).sum(at => weight(plan, at))
}

spec fn weight(plan: [u8], at: Int) -> Int {
  claim result >= 0

  if 0 <= at < plan.size { (plan.size - at) * plan[at] } else { 0 }
}

proof fn replacing_changes_sums(homes: [u8], plan: [u8], at: Int, offset: u8) {
  require 0 <= at < plan.size, plan.size == homes.size
  claim moves(homes, plan.with_item_at(at, offset))
    == moves(homes, plan) + Int(offset != homes[at]) - Int(plan[at] != homes[at])
  claim disorder(plan.with_item_at(at, offset))
    == disorder(plan) + (plan.size - at) * (Int(offset) - plan[at])

  changed = plan.with_item_at(at, offset)
  sum_differs_at(
    range_list(0, homes.size),
    at,
    each => if plan.get(each) == homes.get(each) { 0 } else { 1 },
    each => if changed.get(each) == homes.get(each) { 0 } else { 1 },
  )
}

proof fn trading_helps(puzzle: Puzzle, plan: [u8], at: Int, later: Int) {
  require puzzle.is_plan(plan), 0 <= at < later < plan.size
  require should_trade(plan[at], puzzle.homes[at], plan[later], puzzle.homes[later])
  claim puzzle.is_plan(traded(plan, at, later))
  claim puzzle.is_no_worse(traded(plan, at, later), plan)
  claim disorder(traded(plan, at, later)) < disorder(plan)

  better = traded(plan, at, later)
  replacing_changes_sums(puzzle.homes, plan, at, plan[later])
  replacing_changes_sums(puzzle.homes, plan.with_item_at(at, plan[later]), later, plan[at])
  prove disorder(better) == disorder(plan) - (later - at) * (Int(plan[at]) - plan[later])
  prove every slot in 0..puzzle.costs[0].size {
    puzzle.working(better, slot) == puzzle.working(plan, slot)
  }
}

// Any plan can be traded into an ordered one that's no worse.
proof fn ordered_plans_are_enough(puzzle: Puzzle, best: [u8], rival: [u8]) {
  require puzzle.beats_branches(best, [], puzzle.works.size)
  require puzzle.is_plan(rival), rival.size > 0
  decreases disorder(rival)
  claim puzzle.is_no_worse(best, rival)

  prove every later in 0..rival.size {
    every at in 0..later {
      if should_trade(rival[at], puzzle.homes[at], rival[later], puzzle.homes[later]) {
        puzzle.is_no_worse(best, rival)
      }
    }
  } by {
    trading_helps(puzzle, rival, at, later)
    ordered_plans_are_enough(puzzle, best, traded(rival, at, later))
  }
}
