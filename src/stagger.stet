// Moves a roster's crews to the offsets that cover its needs best.
import ./gaps { shifts }
import ./roster { Crew, Roster }
import ./search { Puzzle }

pub const max_cycle_days = 100
pub const max_choices = 10_000_000_000

pub type Refusal = no_needs | long_cycle | too_many_choices(movable: Int)

// The names of the crews that mustn't move, as the roster spells them.
pub type Kept = Set<Text>

pub data Staggered { roster: Roster, shortfall: Int }

// Returns the roster with the best offsets. A crew that isn't moved has the very offset that it
// had.
pub fn best(roster: Roster, kept: Kept) -> Staggered {
  size = roster.cycle.days.size
  if roster.needs.is_empty() { fail Refusal.no_needs }
  if size > max_cycle_days { fail Refusal.long_cycle }

  movable = roster.crews.count(crew => not kept.has(crew.name))
  if not (size.checked_pow(movable) is some(choices) and choices <= max_choices) {
    fail Refusal.too_many_choices(movable)
  }

  answer = puzzle_for(roster, kept).solve()
  crews = following(answer.plan, roster, kept)
  Staggered { roster: Roster { ..roster, crews }, shortfall: answer.shortfall }
}

// The slots are the cycle's shifts, by day and then E, L, N. The kept crews are already counted in
// the costs, so the puzzle is only about the others.
fn puzzle_for(roster: Roster, kept: Kept) -> Puzzle {
  size = roster.cycle.days.size
  homes = roster.crews
    .filter(crew => not kept.has(crew.name))
    .map(crew => u8(crew.offset.floor_mod(size)))
  staying = Roster { ..roster, crews: roster.crews.filter(crew => kept.has(crew.name)) }
  present = List.filled_by(3 * size, slot => staying.crews_on(shifts[slot % 3], slot / 3))
  works = List.filled_by(size, offset => {
    List.filled_by(3 * size, slot => roster.cycle.duty_on(offset + slot / 3) == shifts[slot % 3])
  })

  costs = List.filled_by(homes.size + 1, extra => {
    List.filled_by(3 * size, slot => slot_cost(roster, slot, present[slot] + extra))
  })

  Puzzle { works, costs, homes }
}

// Returns how many are missing if `crews` work a slot, over all of its dates in the span.
fn slot_cost(roster: Roster, slot: Size, crews: Size) -> u16 {
  size = roster.cycle.days.size
  var missing = 0
  for turn in 0..gaps.span(roster) / size {
    missing += max(gaps.need_on(roster, shifts[slot % 3], slot / 3 + turn * size) - crews, 0)
  }

  u16(missing)
}

// Gives the crews that aren't kept the plan's offsets, in order.
fn following(plan: [u8], roster: Roster, kept: Kept) -> List<Crew> {
  var crews = List<Crew>(), placed = 0
  for crew in roster.crews {
    var offset = crew.offset
    if not kept.has(crew.name) {
      if plan[placed] != offset.floor_mod(roster.cycle.days.size) { offset = plan[placed] }
      placed += 1
    }

    crews.push(Crew { ..crew, offset })
  }

  crews
}
