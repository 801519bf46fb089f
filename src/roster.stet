// What an office says about one rotation, and who works what as a result.
import time { Date }
import ./cycle { Cycle, Duty, duty_at, turns_are_ignored }

// `offset` is how many days into the cycle the crew is on the roster's start date.
pub data Crew { name: Text, offset: Int }

pub data Roster { cycle: Cycle, start: Date, crews: List<Crew> }

// `day` is counted from the start date, and is negative before it.
pub fn Crew.duty_on(self, cycle: Cycle, day: Int) -> Duty {
  claim result == duty_at(cycle, @offset + day)

  // Reducing the offset first keeps even the largest from overflowing.
  proof turns_are_ignored(cycle, @offset, day)
  cycle.duty_on(@offset.floor_mod(cycle.days.size) + day)
}
