part of stagger

spec fn missing_in_turn(roster: Roster, slot: Int, crews: Int, turn: Int) -> Int {
  day = day_at(slot) + turn * roster.cycle.days.size
  max(need_at(roster, shift_at(slot), day) - crews, 0)
}

spec fn turns(roster: Roster) -> Int { gaps.span(roster) / roster.cycle.days.size }

spec fn slot_shortfall(roster: Roster, slot: Int, crews: Int) -> Int {
  range_list(0, turns(roster)).sum(turn => missing_in_turn(roster, slot, crews, turn))
}

spec fn works_slot(roster: Roster, offset: Int, slot: Int) -> Bool {
  duty_at(roster.cycle, offset + day_at(slot)) == shift_at(slot)
}

spec fn working(roster: Roster, crews: [Crew], slot: Int) -> Int {
  crews.count(crew => works_slot(roster, crew.offset, slot))
}

spec fn only_kept(crews: [Crew], kept: Kept) -> [Crew] { crews.filter(crew => kept.has(crew.name)) }

spec fn stands_for(puzzle: Puzzle, roster: Roster, kept: Kept) -> Bool {
  size = roster.cycle.days.size
  puzzle.homes == remainders(roster.crews, kept, size)
    and puzzle.works.size == size
    and puzzle.costs[0].size == slots_per_day * size
    and every offset in 0..size {
      every slot in 0..slots_per_day * size {
        puzzle.works_at(offset, slot) == works_slot(roster, offset, slot)
      }
    }
    and every extra in 0..puzzle.costs.size {
      every slot in 0..slots_per_day * size {
        cost_at(puzzle.costs, extra, slot) == slot_shortfall(
          roster,
          slot,
          working(roster, only_kept(roster.crews, kept), slot) + extra,
        )
      }
    }
}

proof fn kept_crews_are_the_same(crews: [Crew], kept: Kept, others: [Crew], size: Int) {
  require changes_only_offsets(crews, kept, others)
  decreases crews.size
  claim only_kept(others, kept) == only_kept(crews, kept)
  claim remainders(others, kept, size).size == remainders(crews, kept, size).size

  if crews.size > 0 {
    kept_crews_are_the_same(crews[..crews.size - 1], kept, others[..others.size - 1], size)
  }
}

// Those who work a slot are the kept crews that do, and those of the plan.
proof fn crews_are_kept_or_planned(
  puzzle: Puzzle,
  roster: Roster,
  kept: Kept,
  crews: [Crew],
  slot: Int,
) {
  require stands_for(puzzle, roster, kept), 0 <= slot < slots_per_day * roster.cycle.days.size
  decreases crews.size
  claim working(roster, crews, slot)
    == working(roster, only_kept(crews, kept), slot)
      + puzzle.working(remainders(crews, kept, roster.cycle.days.size), slot)

  if crews.last() is some(crew) {
    crews_are_kept_or_planned(puzzle, roster, kept, crews[..crews.size - 1], slot)
    cycle.turns_are_ignored(roster.cycle, crew.offset, day_at(slot))
    prove puzzle.works_at(remainder(crew, roster.cycle.days.size), slot)
      == works_slot(roster, crew.offset, slot)
  }
}

// A sum over some rows, laid end to end, can be added up by columns.
proof fn sum_by_columns(rows: Int, width: Int, f: fn(Int) -> Int, column_sum: fn(Int) -> Int) {
  require rows >= 0, width >= 0
  require every column in 0..width {
    column_sum(column) == range_list(0, rows).sum(row => f(column + row * width))
  }

  claim range_list(0, rows * width).sum(f) == range_list(0, width).sum(column_sum)

  sum_by_rows(rows, width, f)
  sum_by_rows_or_columns(
    range_list(0, rows),
    range_list(0, width),
    (row, column) => f(column + row * width),
    row => range_list(0, width).sum(column => f(column + row * width)),
    column_sum,
  )
}

proof fn sum_by_rows(rows: Int, width: Int, f: fn(Int) -> Int) {
  require rows >= 0, width >= 0
  decreases rows
  claim range_list(0, rows * width).sum(f)
    == range_list(0, rows).sum(row => range_list(0, width).sum(column => f(column + row * width)))

  if rows > 0 {
    sum_by_rows(rows - 1, width, f)
    sum_of_row((rows - 1) * width, width, f)
  }
}

proof fn sum_of_row(start: Int, width: Int, f: fn(Int) -> Int) {
  require start >= 0, width >= 0
  decreases width
  claim range_list(0, start + width).sum(f)
    == range_list(0, start).sum(f) + range_list(0, width).sum(column => f(column + start))

  if width > 0 { sum_of_row(start, width - 1, f) }
}

// A slot has the same crews in every turn of the cycle.
proof fn slot_has_shortfall(roster: Roster, other: Roster, kept: Kept, slot: Int) {
  require is_allowed(roster, kept, other)
  claim slot_shortfall(roster, slot, working(roster, other.crews, slot))
    == range_list(0, turns(roster))
      .sum(turn => missing_at(other, slot + turn * (slots_per_day * roster.cycle.days.size)))

  size = roster.cycle.days.size
  crews = working(roster, other.crews, slot)
  prove crews == crews_at(other, shift_at(slot), day_at(slot))
  prove every turn in 0..turns(roster) {
    missing_in_turn(roster, slot, crews, turn)
      == missing_at(other, slot + turn * (slots_per_day * size))
  } by {
    gaps.crews_come_round(other, shift_at(slot), day_at(slot), turn)
  }
}

// The puzzle gives any allowed offsets their true shortfall.
proof fn puzzle_has_shortfall(puzzle: Puzzle, roster: Roster, kept: Kept, other: Roster) {
  require stands_for(puzzle, roster, kept), is_allowed(roster, kept, other)
  claim puzzle.is_plan(remainders(other.crews, kept, roster.cycle.days.size))
  claim puzzle.shortfall(remainders(other.crews, kept, roster.cycle.days.size)) == shortfall(other)

  size = roster.cycle.days.size
  plan = remainders(other.crews, kept, size)
  kept_crews_are_the_same(roster.crews, kept, other.crews, size)
  prove gaps.span(other) == gaps.span(roster)
  prove every slot in 0..slots_per_day * size {
    cost_at(puzzle.costs, puzzle.working(plan, slot), slot) == range_list(0, turns(roster))
      .sum(turn => missing_at(other, slot + turn * (slots_per_day * size)))
  } by {
    crews_are_kept_or_planned(puzzle, roster, kept, other.crews, slot)
    slot_has_shortfall(roster, other, kept, slot)
  }

  sum_by_columns(
    turns(roster),
    slots_per_day * size,
    at => missing_at(other, at),
    slot => cost_at(puzzle.costs, puzzle.working(plan, slot), slot),
  )
}
