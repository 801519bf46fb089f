// What an office says about one rotation, and who works what as a result.
import time { Date }
import ./cycle { AnyDay, Cycle, Duty, duty_at, turns_are_ignored }
import ./needs { Needs }
import ./rests { ShiftTimes }
import ./rotation { Standard, is_shifted }
import ./runs { DayLimit }

// `offset` is how many days into the cycle the crew is on the roster's start date.
pub data Crew { name: Text, offset: Int }

pub data Roster { cycle: Cycle, start: Date, crews: List<Crew>, needs: Needs = Map() }

// What a cycle is checked against. `min_rest` is in minutes.
pub data Rules { times: ShiftTimes, min_rest: Int, max_run: DayLimit }

// Days since the start date, and negative before it. The range is that of `time.days_between`.
pub type Day = Int where -7_000_000 <= it <= 7_000_000

pub fn Crew.duty_on(self, cycle: Cycle, day: Day) -> Duty {
  claim result == duty_at(cycle, @offset + day)

  // Reducing the offset first keeps even the largest from overflowing.
  proof turns_are_ignored(cycle, @offset, day)
  cycle.duty_on(@offset.floor_mod(cycle.days.size) + day)
}

pub fn Roster.crews_on(self, duty: Duty, day: Day) -> Int {
  claim result == @crews.count(crew => duty_at(@cycle, crew.offset + day) == duty)

  @crews.count(crew => crew.duty_on(@cycle, day) == duty)
}

pub proof fn every_crew_is_counted_once(roster: Roster, day: Day) {
  claim roster.crews_on(:early, day)
      + roster.crews_on(:late, day)
      + roster.crews_on(:night, day)
      + roster.crews_on(:rest, day)
    == roster.crews.size
}

// Returns the roster on its standard pattern, with offsets that make up for the new starting point.
pub fn Roster.standardized(self) -> Roster {
  claim is_standardized(self, result)

  standard = rotation.standardize(@cycle)
  crews = @crews.map(crew => crew.moved(@cycle, standard))
  Roster { ..self, cycle: standard.cycle, crews }
}

// Whether `moved` is on the standard cycle, and has the same crews, each with its old calendar and
// an offset within that cycle.
pub spec fn is_standardized(roster: Roster, moved: Roster) -> Bool {
  rotation.is_standard(moved.cycle)
    and moved.start == roster.start
    and moved.needs == roster.needs
    and moved.crews.size == roster.crews.size
    and every at, crew in roster.crews {
      keeps_calendar(crew, roster.cycle, moved.crews[at], moved.cycle)
    }
    and every crew in moved.crews { 0 <= crew.offset < moved.cycle.days.size }
}

pub spec fn keeps_calendar(crew: Crew, cycle: Cycle, moved: Crew, new_cycle: Cycle) -> Bool {
  moved.name == crew.name and every day: AnyDay {
    duty_at(new_cycle, moved.offset + day.number) == duty_at(cycle, crew.offset + day.number)
  }
}

fn Crew.moved(self, from: Cycle, to: Standard) -> Crew {
  proved require is_shifted(from, to.cycle, to.skipped)
  claim keeps_calendar(self, from, result, to.cycle), 0 <= result.offset < to.cycle.days.size

  ahead = @offset.floor_mod(from.days.size) - to.skipped
  offset = ahead.floor_mod(to.cycle.days.size)
  prove every day: AnyDay {
    duty_at(to.cycle, offset + day.number) == duty_at(from, @offset + day.number)
  } by {
    turns_are_ignored(to.cycle, ahead, day.number)
    turns_are_ignored(from, @offset, day.number)
  }

  Crew { ..self, offset }
}
