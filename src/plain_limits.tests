// A slow model of the short rests and long runs that `check` prints. It shares no logic with the
// program.
import ./cycle { Cycle }
import ./rests { Hours }
import ./sample_rosters { roster_text }
import ./samples { word }

pub type RestLimit = Int where 0 <= it <= 4 * 1440
pub type RunLimit = Int where 1 <= it <= 8

// The shifts are E, L and N, in that order.
pub data Office { cycle: Cycle, shifts: [Hours; 3], min_rest: RestLimit, max_run: RunLimit }

fn clock(minute: Int) -> Text { "{(minute / 60).zero_pad(2)}:{(minute % 60).zero_pad(2)}" }

pub fn Office.file(self) -> Text {
  var file = roster_text(word(@cycle.days), offsets: [3])
  for at, shift in @shifts {
    file.add("shift {"ELN"[at..at + 1]} {clock(shift.start)}-{clock(shift.end)}\n")
  }

  file + "min-rest {@min_rest / 60}h{@min_rest % 60}m\nmax-run {@max_run}\n"
}

fn Office.day_name(self, day: Int) -> Text {
  size = @cycle.days.size
  "day {day % size + 1}{" of the next cycle".repeat(day / size)}"
}

// Lays the shifts of two turns on one clock, and measures between each and the next.
pub fn Office.short_rest_lines(self) -> List<Text> {
  days = @cycle.days + @cycle.days
  worked = List.filled_by(days.size, day => day).filter(day => days[day] != :rest)
  var lines = List<Text>()
  for at, day in worked[..worked.size / 2] {
    next = worked[at + 1]
    shift = @shifts[Int(days[day])]
    var end = day * 1440 + shift.start + 1
    while end % 1440 != shift.end { end += 1 }
    gap = next * 1440 + @shifts[Int(days[next])].start - end
    if gap >= @min_rest { continue }

    length =
      "{if gap < 0 { "an overlap of " } else { "" }}{gap.abs().with_noun("minute", "minutes")}"
    ends = [day, next].map(each => "{days[each].symbol()} on {@day_name(each)}")
    lines.push("Short rest: {length} between {ends.join(" and ")}.")
  }

  lines
}

// Splits three turns at their rest days, and keeps the runs that start in the middle one.
pub fn Office.long_run_lines(self) -> List<Text> {
  letters = word(@cycle.days)
  if not letters.has('R') {
    return ["Long run: the cycle has no rest day, so the work never ends."]
  }

  var lines = List<Text>(), day = -letters.size
  for work in letters.repeat(3).split('R') {
    if 0 <= day < letters.size and work.size > @max_run {
      span = "from {@day_name(day)} to {@day_name(day + work.size - 1)}"
      lines.push("Long run: {work.size.with_commas()} days of work {span}.")
    }

    day += work.size + 1
  }

  lines
}
