// Finds the dates and shifts that have fewer crews than they need.
import ./cycle { Duty, max_days }
import ./needs { Need, Needs, Weekday }
import ./roster { Day, Roster }

pub const shifts: [Duty; 3] = [:early, :late, :night]

pub data Gap { day: Day, shift: Duty, crews: Int, need: Need }

fn asked(needs: Needs, shift: Duty, weekday: Weekday) -> Need { needs.get((shift, weekday)) else 0 }

pub fn need_on(roster: Roster, shift: Duty, day: Day) -> Need {
  asked(roster.needs, shift, (roster.start.weekday() - 1 + day).floor_mod(7))
}

fn is_steady(needs: Needs) -> Bool {
  shifts.all(shift => {
    every weekday in 1..7 { asked(needs, shift, weekday) == asked(needs, shift, 0) }
  })
}

// Returns the days after which both the duties and the needs come round again. Since 7 is prime, a
// cycle that isn't whole weeks takes seven turns to meet the week.
pub fn span(roster: Roster) -> Int {
  size = roster.cycle.days.size
  if is_steady(roster.needs) or size % 7 == 0 { size } else { 7 * size }
}

// Returns the gaps in the span, by date and then by shift.
pub fn find(roster: Roster) -> List<Gap> {
  require span(roster) <= max_days

  var found = List<Gap>()
  for day in 0..span(roster) {
    for shift in shifts {
      if gap_on(roster, shift, day) is some(gap) { found.push(gap) }
    }
  }

  found
}

fn gap_on(roster: Roster, shift: Duty, day: Day) -> Gap? {
  need = need_on(roster, shift, day)
  if need == 0 { return none }

  crews = roster.crews_on(shift, day)
  if crews < need { Gap { day, shift, crews, need } } else { none }
}
