// A cycle of duties, which repeats forever in both directions. Days are counted from 0 in the code,
// and from 1 in what's printed.

// The days in the years 0 to 9999. A longer cycle couldn't come round once in any calendar.
pub const max_days = 3_652_425

pub table Duty | letter: Ascii | title: Str {
  early        | 'E'           | "Early"
  late         | 'L'           | "Late"
  night        | 'N'           | "Night"
  rest         | 'R'           | "Rest"
}

pub fn Duty.symbol(self) -> Text { "{Char(@letter)}" }

pub data Cycle { days: List<Duty> } where 1 <= days.size <= max_days

// Returns a letter for each day, as in "E E L R".
pub fn Cycle.spelled_out(self) -> Text { @days.map(duty => duty.symbol()).join(" ") }

// The duty on any day, however far it is before or after the cycle's first.
pub spec fn duty_at(cycle: Cycle, day: Int) -> Duty { cycle.days[day.floor_mod(cycle.days.size)] }

pub fn Cycle.duty_on(self, day: Int) -> Duty {
  claim result == duty_at(self, day)

  @days[day.floor_mod(@days.size)]
}

// Whole turns of a cycle make no difference.
pub proof fn turns_are_ignored(cycle: Cycle, day: Int, later: Int) {
  claim duty_at(cycle, day.floor_mod(cycle.days.size) + later) == duty_at(cycle, day + later)
}

// Any day at all, past or future, with no limit on its number.
pub spec data AnyDay { number: Int }
