part of gaps

// Whole turns of the cycle don't change who's on a shift.
pub proof fn crews_come_round(roster: Roster, shift: Duty, day: Int, turns: Int) {
  claim crews_at(roster, shift, day + turns * roster.cycle.days.size)
    == crews_at(roster, shift, day)
}

// Every day is like one in the span.
proof fn shortage_comes_round(roster: Roster, shift: Duty, day: Int) {
  claim is_short(roster, shift, day) == is_short(roster, shift, day.floor_mod(span(roster)))

  spans = day.floor_div(span(roster))
  first = day.floor_mod(span(roster))
  if span(roster) == roster.cycle.days.size {
    crews_come_round(roster, shift, first, spans)
  } else {
    crews_come_round(roster, shift, first, 7 * spans)
  }

  if span(roster) % 7 == 0 { prove day == first + 7 * (spans * (span(roster) / 7)) }
}

// No day is ever short exactly when the span has no gap.
proof fn span_decides(roster: Roster, found: [Gap]) {
  require lists_gaps(found, roster, slots_per_day * span(roster))
  claim found.is_empty() == is_always_covered(roster)

  if found.first() is some(gap) {
    // A gap's own day isn't covered.
    prove not is_covered_on(AnyDay { number: gap.day }, roster)
  } else {
    prove every day: AnyDay { is_covered_on(day, roster) } by {
      prove every shift: Duty { not is_short(roster, shift, day.number) } by {
        shortage_comes_round(roster, shift, day.number)
      }
    }
  }
}

// There's no shortfall exactly when no day, past or future, is short.
pub proof fn no_shortfall_is_full_cover(roster: Roster) {
  claim shortfall(roster) >= 0
  claim (shortfall(roster) == 0) == is_always_covered(roster)

  all_slots = range_list(0, slots_per_day * span(roster))
  if all_slots.first_where(slot => missing_at(roster, slot) > 0) is some(slot) {
    prove is_short(roster, shift_at(slot), day_at(slot))
  } else {
    prove every day in 0..span(roster) {
      every shift: Duty { not is_short(roster, shift, day) }
    } by {
      prove if shift != :rest { missing_at(roster, all_slots[slot_for(day, shift)]) == 0 }
    }

    span_decides(roster, [])
  }
}
