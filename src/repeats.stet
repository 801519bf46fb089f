// Finds groups of items that come several times in a row.

// A group of `width` items that comes `times` times in a row.
pub data Repeat { width: Int, times: Int }

// Goes through one list from left to right. Searching all that's left at each place would take
// quadratic time, so it keeps track of where there's no need to look far.
//
// A pair is two copies of a group, side by side. `next_pairs` has an entry for groups of 1 item,
// 2 to 3, 4 to 7 and so on. No pair of that size starts between here and the place that it gives.
pub type Finder { next_pairs: List<Int> }

pub fn Finder.new() -> Finder { Finder { next_pairs: [] } }

// Returns the repeat that starts at `at` and saves the most items, if there's any. Each call has to
// have the same items as the one before, and a later place.
pub fn Finder.repeat_at<T: Equal + Copy>(edit self, items: [T], at: Size) -> Repeat? {
  rest = items[at..]
  var reach = 0, level = 0, least = 1
  while 2 * least <= rest.size {
    @next_pairs.grow_to(level + 1, -1)
    if @next_pairs[level] < at { @next_pairs[level] = at + first_pair(rest, least) }

    // Any repeat starts with a pair whose group is at least a third of the whole.
    if @next_pairs[level] == at { reach = 3 * 2 * least }
    level += 1
    least *= 2
  }

  leading_repeat(rest.first_items(reach))
}

// Returns where the first pair starts whose group has from `least` up to twice as many items, or
// `least` if none starts before that.
fn first_pair<T: Equal + Copy>(items: [T], least: Size) -> Int {
  require 1 <= least <= items.size / 2

  // The first copy of such a pair reaches the place `least`. So compare that place with the one
  // that's a group's width on, and see whether the matches ahead and behind make up a whole group.
  ahead = match_sizes(items[least..].first_items(4 * least))
  nearby = items.first_items(3 * least)
  behind = match_sizes((nearby + items[..least]).reversed())

  var first = least
  for width in least..min(2 * least, items.size / 2 + 1) {
    back = min(behind[nearby.size - width], least)
    if back + ahead[width] >= width { first = min(first, least - back) }
  }

  first
}

// Returns the repeat at the front that saves the most items, and the narrowest of those that tie.
fn leading_repeat<T: Equal>(items: [T]) -> Repeat? {
  sizes = match_sizes(items)
  var best: Repeat? = none, most_saved = 0
  for width in 1..=items.size / 2 {
    copies = sizes[width] / width
    if copies * width > most_saved {
      best = Repeat { width, times: copies + 1 }
      most_saved = copies * width
    }
  }

  best
}

// For each place, including the end, returns how many items from there on match those at the front.
// This is the Z algorithm, which takes linear time.
fn match_sizes<T: Equal>(items: [T]) -> List<Int> {
  // The match that reaches furthest so far is from `start` up to `end`.
  var sizes = List.filled(items.size + 1, items.size), start = 0, end = 0
  for at in 1..items.size + 1 {
    var size = if at < end { min(sizes[at - start], end - at) } else { 0 }
    while at + size < items.size and items[at + size] == items[size] { size += 1 }
    sizes[at] = size
    if at + size > end { (start, end) = (at, at + size) }
  }

  sizes
}
