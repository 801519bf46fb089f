// Writes a cycle in the office's notation, with counts and groups.
import ./cycle { Cycle, Duty }
import ./notation { days_written }
import ./pattern
import ./repeats
import ./rotation { find_start, standardize }

// Days in a row that have one duty, such as 2E.
type Block { duty: Duty, days: Size }

// The text depends only on the cycle's days. It's short, but not always the shortest possible.
pub fn write(cycle: Cycle) -> Text {
  // This holds because of the check below, and not because the grouping is proved.
  claim days_written(result) is some(days) and days == cycle.days

  blocks = cycle.days.chunks_by(duty => duty).map(days => Block { duty: days[0], days: days.size })
  text = write_blocks(blocks)

  // Crews will work to this text, so a slip in the grouping must never get out.
  reread = pattern.parse(text) catch _ { panic("the compact pattern can't be read") }
  if reread != cycle { panic("the compact pattern has different days") }
  text
}

// Two cycles are called the same exactly when their standard patterns are the same text.
pub proof fn one_rotation_has_one_pattern(first: Cycle, second: Cycle) {
  claim if write(standardize(first).cycle) returns a
      and write(standardize(second).cycle) returns b {
    (find_start(first, second) is not none) == (a == b)
  }

  rotation.one_rotation_has_one_standard(first, second)
}

fn write_blocks(blocks: [Block]) -> Text {
  items = repeats.split(blocks).map(piece => {
    repeat = piece.repeat else return blocks[piece.start].text()
    "({write_blocks(blocks[piece.start..piece.start + repeat.width])})x{repeat.times}"
  })

  items.join(" ")
}

fn Block.text(self) -> Text {
  if @days == 1 { @duty.symbol() } else { "{@days}{@duty.symbol()}" }
}
