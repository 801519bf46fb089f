// Moves a roster's crews to the offsets that cover its needs best.
import ./cycle { duty_at }
import ./gaps { crews_at, missing_at, need_at, shortfall }
import ./roster { Crew, Roster }
import ./search { Puzzle, cost_at, wins_tie }
import ./slots { day_at, day_of, shift_at, shift_of, slots_per_day }

part proofs/stagger

pub const max_cycle_days = 100
pub const max_choices = 10_000_000_000

pub type Refusal = no_needs | long_cycle | too_many_choices(movable: Int)

// The names of the crews that mustn't move, as the roster spells them.
pub type Kept = Set<Text>

pub data Staggered { roster: Roster, shortfall: Int }

// Whether `other` differs from `roster` only in the offsets of crews that aren't kept.
pub spec fn is_allowed(roster: Roster, kept: Kept, other: Roster) -> Bool {
  other.cycle == roster.cycle
    and other.start == roster.start
    and identical(other.needs, roster.needs)
    and changes_only_offsets(roster.crews, kept, other.crews)
}

pub spec fn changes_only_offsets(crews: [Crew], kept: Kept, others: [Crew]) -> Bool {
  others.size == crews.size and every at, crew in crews {
    others[at].name == crew.name and (others[at].offset == crew.offset or not kept.has(crew.name))
  }
}

// The remainders of the crews that may move, in the file's order. They're exact for a cycle of up
// to 256 days.
pub spec fn remainders(crews: [Crew], kept: Kept, size: Int) -> [u8] {
  crews.filter(crew => not kept.has(crew.name)).map(crew => remainder(crew, size))
}

pub spec fn remainder(crew: Crew, size: Int) -> u8 {
  if 1 <= size <= 256 { u8(crew.offset.floor_mod(size)) } else { 0 }
}

// Whether `chosen` has less shortfall than `rival`, or as much and wins the tie.
pub spec fn is_no_worse(roster: Roster, kept: Kept, chosen: Roster, rival: Roster) -> Bool {
  size = roster.cycle.days.size
  shortfall(chosen) < shortfall(rival)
    or (shortfall(chosen) == shortfall(rival)
      and wins_tie(
        remainders(roster.crews, kept, size),
        remainders(chosen.crews, kept, size),
        remainders(rival.crews, kept, size),
      ))
}

pub spec fn is_best(roster: Roster, kept: Kept, chosen: Roster) -> Bool {
  is_allowed(roster, kept, chosen) and every rival: Roster {
    if is_allowed(roster, kept, rival) { is_no_worse(roster, kept, chosen, rival) }
  }
}

// Whether a crew has its old offset, or else a new remainder.
pub spec fn is_left_or_moved(crew: Crew, after: Crew, size: Int) -> Bool {
  after.offset == crew.offset
    or (0 <= after.offset < size and after.offset != crew.offset.floor_mod(size))
}

// Returns the roster with the best offsets. A crew that isn't moved has the very offset that it
// had.
pub fn best(roster: Roster, kept: Kept) -> Staggered {
  claim if succeeds {
    is_best(roster, kept, result.roster) and result.shortfall == shortfall(result.roster)
  }

  claim if succeeds {
    every at, crew in roster.crews {
      is_left_or_moved(crew, result.roster.crews[at], roster.cycle.days.size)
    }
  }

  claim succeeds
    == (not roster.needs.is_empty()
      and roster.cycle.days.size <= 100
      and roster.cycle.days.size.power(roster.crews.count(crew => not kept.has(crew.name)))
        <= 10_000_000_000)

  size = roster.cycle.days.size
  if roster.needs.is_empty() { fail Refusal.no_needs }
  if size > max_cycle_days { fail Refusal.long_cycle }

  movable = roster.crews.count(crew => not kept.has(crew.name))
  if not (size.checked_pow(movable) is some(choices) and choices <= max_choices) {
    fail Refusal.too_many_choices(movable)
  }

  puzzle = puzzle_for(roster, kept)
  answer = puzzle.solve()
  moved = Roster { ..roster, crews: following(answer.plan, roster, kept) }
  proof puzzle_has_shortfall(puzzle, roster, kept, moved)
  prove every rival: Roster {
    if is_allowed(roster, kept, rival) { is_no_worse(roster, kept, moved, rival) }
  } by {
    puzzle_has_shortfall(puzzle, roster, kept, rival)
    prove puzzle.is_no_worse(answer.plan, remainders(rival.crews, kept, size))
  }

  Staggered { roster: moved, shortfall: answer.shortfall }
}

// The puzzle has the slots of one turn of the cycle. The kept crews are already counted in the
// costs, so the puzzle is only about the others.
fn puzzle_for(roster: Roster, kept: Kept) -> Puzzle {
  proved require roster.cycle.days.size <= max_cycle_days
  claim stands_for(result, roster, kept)

  size = roster.cycle.days.size
  homes = roster.crews
    .filter(crew => not kept.has(crew.name))
    .map(crew => u8(crew.offset.floor_mod(size)))
  staying = Roster { ..roster, crews: roster.crews.filter(crew => kept.has(crew.name)) }
  present =
    List.filled_by(slots_per_day * size, slot => staying.crews_on(shift_of(slot), day_of(slot)))
  prove every slot in 0..slots_per_day * size {
    present[slot] == working(roster, only_kept(roster.crews, kept), slot)
  } by {
    count_same(
      staying.crews,
      crew => duty_at(staying.cycle, crew.offset + day_of(slot)) == shift_of(slot),
      crew => works_slot(roster, crew.offset, slot),
    )
  }

  works = List.filled_by(size, offset => {
    List.filled_by(
      slots_per_day * size,
      slot => roster.cycle.duty_on(offset + day_of(slot)) == shift_of(slot),
    )
  })

  costs = List.filled_by(homes.size + 1, extra => {
    List.filled_by(slots_per_day * size, slot => slot_cost(roster, slot, present[slot] + extra))
  })

  Puzzle { works, costs, homes }
}

// Returns how many are missing if `crews` work a slot, over all of its dates in the span.
fn slot_cost(roster: Roster, slot: Size, crews: Size) -> u16 {
  claim result == slot_shortfall(roster, slot, crews)

  size = roster.cycle.days.size
  var missing = 0
  for turn in 0..gaps.span(roster) / size {
    invariant missing == range_list(0, turn).sum(each => missing_in_turn(roster, slot, crews, each))

    missing += max(gaps.need_on(roster, shift_of(slot), day_of(slot) + turn * size) - crews, 0)
  }

  u16(missing)
}

// Gives the crews that aren't kept the plan's offsets, in order.
fn following(plan: [u8], roster: Roster, kept: Kept) -> List<Crew> {
  proved require roster.cycle.days.size <= max_cycle_days
  proved require plan.size == remainders(roster.crews, kept, roster.cycle.days.size).size
  proved require every offset in plan { offset < roster.cycle.days.size }
  claim changes_only_offsets(roster.crews, kept, result)
  claim remainders(result, kept, roster.cycle.days.size) == plan
  claim every at, crew in roster.crews {
    is_left_or_moved(crew, result[at], roster.cycle.days.size)
  }

  var crews = List<Crew>(), assigned = 0
  for at, crew in roster.crews {
    invariant changes_only_offsets(roster.crews[..at], kept, crews)
    invariant assigned == roster.crews[..at].count(each => not kept.has(each.name))
      and assigned <= plan.size
    invariant remainders(crews, kept, roster.cycle.days.size) == plan[..assigned]
    invariant every done in 0..at {
      is_left_or_moved(roster.crews[done], crews[done], roster.cycle.days.size)
    }

    var offset = crew.offset
    if not kept.has(crew.name) {
      if plan[assigned] != offset.floor_mod(roster.cycle.days.size) { offset = plan[assigned] }
      assigned += 1
    }

    crews.push(Crew { ..crew, offset })
  }

  crews
}
