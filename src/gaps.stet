// Finds the dates and shifts that have fewer crews than they need.
import ./cycle { AnyDay, Duty, duty_at, max_days }
import ./needs { Need, Needs, Weekday }
import ./roster { Day, Roster }
import ./slots { day_at, shift_at, shifts, slot_for, slots_per_day }

part proofs/gaps

pub data Gap { day: Day, shift: Duty, crews: Int, need: Need }

// The need on any day, however far it is before or after the start date.
pub spec fn need_at(roster: Roster, shift: Duty, day: Int) -> Int {
  roster.needs.get((shift, (roster.start.weekday() - 1 + day).floor_mod(7))) else 0
}

pub spec fn crews_at(roster: Roster, shift: Duty, day: Int) -> Int {
  roster.crews.count(crew => duty_at(roster.cycle, crew.offset + day) == shift)
}

pub spec fn is_short(roster: Roster, shift: Duty, day: Int) -> Bool {
  shift != :rest and crews_at(roster, shift, day) < need_at(roster, shift, day)
}

pub spec fn is_covered_on(day: AnyDay, roster: Roster) -> Bool {
  every shift: Duty { not is_short(roster, shift, day.number) }
}

// Whether every shift has the crews that it needs, on every day, past or future.
pub spec fn is_always_covered(roster: Roster) -> Bool {
  every day: AnyDay { is_covered_on(day, roster) }
}

// Whether `gaps` has just the gaps in the slots from 0 up to `end`, once each and in order, with
// their true numbers.
pub spec fn lists_gaps(gaps: [Gap], roster: Roster, end: Int) -> Bool {
  every gap in gaps {
    0 <= slot_for(gap.day, gap.shift) < end
      and is_short(roster, gap.shift, gap.day)
      and gap.crews == crews_at(roster, gap.shift, gap.day)
      and gap.need == need_at(roster, gap.shift, gap.day)
  }
    and every at in 1..gaps.size {
      slot_for(gaps[at - 1].day, gaps[at - 1].shift) < slot_for(gaps[at].day, gaps[at].shift)
    }
    and every day in 0..end {
      every shift: Duty {
        if slot_for(day, shift) < end and is_short(roster, shift, day) {
          gaps.any(gap => gap.day == day and gap.shift == shift)
        }
      }
    }
}

// The number of crews that are missing in a slot.
pub spec fn missing_at(roster: Roster, slot: Int) -> Int {
  shift = shift_at(slot)
  max(need_at(roster, shift, day_at(slot)) - crews_at(roster, shift, day_at(slot)), 0)
}

pub spec fn shortfall(roster: Roster) -> Int {
  range_list(0, slots_per_day * span(roster)).sum(slot => missing_at(roster, slot))
}

pub spec fn is_same_all_week(needs: Needs, shift: Duty) -> Bool {
  every weekday in 0..7 {
    (needs.get((shift, weekday)) else 0) == (needs.get((shift, 0)) else 0)
  }
}

fn asked(needs: Needs, shift: Duty, weekday: Weekday) -> Need { needs.get((shift, weekday)) else 0 }

pub fn need_on(roster: Roster, shift: Duty, day: Day) -> Need {
  claim result == need_at(roster, shift, day)

  // It's what was asked for that date's own weekday.
  claim if roster.start.plus_days(day) is some(date) {
    result == (roster.needs.get((shift, date.weekday() - 1)) else 0)
  }

  asked(roster.needs, shift, (roster.start.weekday() - 1 + day).floor_mod(7))
}

fn is_steady(needs: Needs, shift: Duty) -> Bool {
  claim result == is_same_all_week(needs, shift)

  for weekday in 1..7 {
    if asked(needs, shift, weekday) != asked(needs, shift, 0) { return false }
  }

  true
}

// Returns the days after which both the duties and the needs come round again. Since 7 is prime, a
// cycle that isn't whole weeks takes seven turns to meet the week.
pub fn span(roster: Roster) -> Int {
  claim if shifts.all(shift => is_same_all_week(roster.needs, shift)) {
    result == roster.cycle.days.size
  } else {
    result > 0
      and result % roster.cycle.days.size == 0
      and result % 7 == 0
      and every turns in 1..result / roster.cycle.days.size {
        turns * roster.cycle.days.size % 7 != 0
      }
  }

  size = roster.cycle.days.size
  if shifts.all(shift => is_steady(roster.needs, shift)) or size % 7 == 0 { size } else { 7 * size }
}

// Returns the gaps in the span, by date and then by shift.
pub fn find(roster: Roster) -> List<Gap> {
  require span(roster) <= max_days
  claim lists_gaps(result, roster, slots_per_day * span(roster))
  claim result.is_empty() == is_always_covered(roster)
  claim result.sum(gap => gap.need - gap.crews) == shortfall(roster)

  var found = List<Gap>()
  for day in 0..span(roster) {
    invariant lists_gaps(found, roster, slots_per_day * day)
    invariant found.sum(gap => gap.need - gap.crews)
      == range_list(0, slots_per_day * day).sum(each => missing_at(roster, each))

    for at, shift in shifts {
      invariant lists_gaps(found, roster, slots_per_day * day + at)
      invariant found.sum(gap => gap.need - gap.crews)
        == range_list(0, slots_per_day * day + at).sum(each => missing_at(roster, each))

      if gap_on(roster, shift, day) is some(gap) { found.push(gap) }
    }
  }

  proof span_decides(roster, found)
  found
}

fn gap_on(roster: Roster, shift: Duty, day: Day) -> Gap? {
  require shift != :rest
  claim (result is not none) == is_short(roster, shift, day)
  claim if result is some(gap) {
    gap.day == day
      and gap.shift == shift
      and gap.crews == crews_at(roster, shift, day)
      and gap.need == need_at(roster, shift, day)
  }

  need = need_on(roster, shift, day)
  if need == 0 { return none }

  crews = roster.crews_on(shift, day)
  if crews < need { Gap { day, shift, crews, need } } else { none }
}
