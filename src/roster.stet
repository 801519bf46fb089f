// What an office says about one rotation, and who works what as a result.
import time { Date }
import ./cycle { Cycle, Duty, duty_at, turns_are_ignored }

// `offset` is how many days into the cycle the crew is on the roster's start date.
pub data Crew { name: Text, offset: Int }

pub data Roster { cycle: Cycle, start: Date, crews: List<Crew> }

// Days since the start date, and negative before it. The range is that of `time.days_between`.
pub type Day = Int where -7_000_000 <= it <= 7_000_000

pub fn Crew.duty_on(self, cycle: Cycle, day: Day) -> Duty {
  claim result == duty_at(cycle, @offset + day)

  // Reducing the offset first keeps even the largest from overflowing.
  proof turns_are_ignored(cycle, @offset, day)
  cycle.duty_on(@offset.floor_mod(cycle.days.size) + day)
}

pub fn Roster.crews_on(self, duty: Duty, day: Day) -> Int {
  claim result == @crews.count(crew => duty_at(@cycle, crew.offset + day) == duty)

  @crews.count(crew => crew.duty_on(@cycle, day) == duty)
}

pub proof fn every_crew_is_counted_once(roster: Roster, day: Day) {
  claim roster.crews_on(:early, day)
      + roster.crews_on(:late, day)
      + roster.crews_on(:night, day)
      + roster.crews_on(:rest, day)
    == roster.crews.size
}
