// Why the search can stop where it does, without missing a repeat.
part of repeats

// Whether exactly `size` items from `at` on match those at the front.
spec fn is_match<T: Exact>(items: [T], at: Int, size: Int) -> Bool {
  come_again(items, 0, size, at) and (at + size == items.size or items[at + size] != items[size])
}

spec fn has_no_pair<T: Exact>(items: [T], from: Int, to: Int, least: Int) -> Bool {
  every start in from..to {
    every width in least..2 * least { not come_again(items, start, width, width) }
  }
}

spec fn Band.holds<T: Exact>(self, items: [T], at: Int) -> Bool {
  @least >= 1 and has_no_pair(items, at, @next_pair, @least)
}

spec fn in_a_band(bands: [Band], width: Int) -> Bool {
  any band in bands { band.least <= width < 2 * band.least }
}

spec fn cover(bands: [Band], widest: Int) -> Bool {
  every width in 1..=widest { in_a_band(bands, width) }
}

// Half of a repeat's copies, rounded down, make a pair, and some band has seen that pair.
proof fn repeat_is_in_reach<T: Exact>(
  items: [T],
  at: Int,
  bands: [Band],
  reach: Int,
  width: Int,
  times: Int,
) {
  require 0 <= at < items.size,
    reach >= 0,
    is_repeat(items[at..], width, times),
    cover(bands, items.size / 2)
  require every band in bands {
    band.holds(items, at) and (band.next_pair > at or reach >= 6 * band.least)
  }

  claim width * (times - 1) + width <= reach

  half = width * (times / 2)

  // The pair's group is at least a third of the whole, which is where the reach comes from.
  prove 2 * half <= width * times <= 3 * half
  copies_come_again(items[at..], width, times, times / 2)
  prove come_again(items, at, half, half)
  prove in_a_band(bands, half)
}

proof fn copies_come_again<T: Exact>(items: [T], width: Int, times: Int, copies: Int) {
  require is_repeat(items, width, times), 0 <= copies <= times
  decreases copies
  claim come_again(items, 0, width * times - width * copies, width * copies)

  if copies > 0 { copies_come_again(items, width, times, copies - 1) }
}
