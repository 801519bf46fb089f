// How many crews an office asks for on each shift, by the day of the week.
import ./cycle { Duty }

// Monday is 0.
pub type Weekday = Int where 0 <= it < 7

pub const weekday_names: [Str; 7] = ["Mon", "Tue", "Wed", "Thu", "Fri", "Sat", "Sun"]

pub type Need = Int where 0 <= it <= 999

// This has only what was asked for, so it's empty exactly when a roster has no `need` line.
pub type Needs = Map<(Duty, Weekday), Need>
