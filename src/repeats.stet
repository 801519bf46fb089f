// Finds groups of items that come several times in a row.

part proofs/repeats

// A group of `width` items that comes `times` times in a row.
pub data Repeat { width: Int, times: Int }

// Whether `count` items from `start` on each come again `width` positions later.
pub spec fn come_again<T: Exact>(items: [T], start: Int, count: Int, width: Int) -> Bool {
  0 <= start
    and 0 <= width
    and 0 <= count
    and start + count + width <= items.size
    and every at in start..start + count { items[at] == items[at + width] }
}

pub spec fn is_repeat<T: Exact>(items: [T], width: Int, times: Int) -> Bool {
  width >= 1 and times >= 2 and come_again(items, 0, width * (times - 1), width)
}

// Whether `best` is the repeat at the front that saves the most items, and the narrowest of those
// that tie. It's none only if there's no repeat.
pub spec fn is_best<T: Exact>(items: [T], best: Repeat?) -> Bool {
  (if best is some(repeat) { is_repeat(items, repeat.width, repeat.times) })
    and every width: Int, times: Int {
      if is_repeat(items, width, times) { is_as_good(best, width, times) }
    }
}

pub spec fn is_as_good(best: Repeat?, width: Int, times: Int) -> Bool {
  repeat = best else return false
  lead = repeat.width * (repeat.times - 1) - width * (times - 1)
  lead > 0 or (lead == 0 and repeat.width <= width)
}

// The repeat that starts at a position, or just the item there if none does.
pub data Piece { start: Size, repeat: Repeat? }

pub spec fn end_of(pieces: [Piece]) -> Int {
  last = pieces.last() else return 0
  last.start + if last.repeat is some(repeat) { repeat.width * repeat.times } else { 1 }
}

// The groups whose width is at least `least` and under twice that. A pair is two copies of a group
// side by side, and no pair in this band starts between the current position and `next_pair`.
type Band { least: Size, next_pair: Int }

// Cuts the items into pieces from left to right, taking the best repeat at each position.
pub fn split<T: Equal + Copy>(items: [T]) -> List<Piece> {
  claim end_of(result) == items.size
  claim every at, piece in result { piece.start == end_of(result[..at]) }
  claim every piece in result {
    piece.start < items.size and is_best(items[piece.start..], piece.repeat)
  }

  var pieces = List<Piece>(), bands = bands_up_to(items.size / 2), start = 0
  while start < items.size {
    invariant start == end_of(pieces) and start <= items.size

    repeat = repeat_at(items, start, edit bands)
    pieces.push(Piece { start, repeat })
    start += if repeat is some(found) { found.width * found.times } else { 1 }
  }

  pieces
}

fn bands_up_to(widest: Size) -> List<Band> {
  claim cover(result, widest) and every band in result { band.least >= 1 and band.next_pair < 0 }

  var bands = List<Band>(), least = 1
  while least <= widest {
    bands.push(Band { least, next_pair: -1 })
    least *= 2
  }

  bands
}

// Searching all that's left at each position would take quadratic time, so this only looks as far
// as the widest pair here could reach. Any repeat starts with a pair whose group is a third of it
// or more.
fn repeat_at<T: Equal + Copy>(items: [T], at: Size, edit bands: List<Band>) -> Repeat? {
  proved require at < items.size,
    cover(bands, items.size / 2),
    every band in bands { band.holds(items, at) }
  claim cover(bands, items.size / 2), every band in bands { band.holds(items, at) }
  claim is_best(items[at..], result)

  var reach = 0
  for index in 0..bands.size {
    bands[index].catch_up(items, at)
    if bands[index].next_pair == at { reach = max(reach, 3 * 2 * bands[index].least) }
  }

  best = leading_repeat(items[at..].first_items(reach))
  prove every width: Int, times: Int {
    if is_repeat(items[at..], width, times) {
      is_repeat(items[at..].first_items(reach), width, times)
    }
  } by {
    repeat_is_in_reach(items, at, bands, reach, width, times)
  }

  best
}

fn Band.catch_up<T: Equal + Copy>(edit self, items: [T], at: Size) {
  proved require at < items.size and @holds(items, at)
  claim @holds(items, at) and @least == old @least and @next_pair >= at

  if @next_pair < at { @next_pair = first_pair(items, at, @least) }
}

// Returns where the first pair in the band `least` starts, from `at` on, or `at + least` if none
// starts before that. It takes time in proportion to `least`.
fn first_pair<T: Equal + Copy>(items: [T], at: Size, least: Size) -> Int {
  claim at <= result and has_no_pair(items, at, result, least)

  // The first copy of such a pair reaches `middle`. So compare that position with the one that's a
  // group's width on, and see whether the matches ahead and behind make up a whole group.
  middle = at + least
  if middle + least > items.size { return middle }

  end = min(middle + 4 * least, items.size)
  ahead = match_sizes(items[middle..end])
  behind = match_sizes_behind(items, at, middle, min(middle + 2 * least - 1, items.size))

  var first = middle
  for width in least..behind.size {
    invariant at <= first <= middle
    invariant every start in at..first {
      every tried in least..width { not come_again(items, start, tried, tried) }
    }

    if behind[width] + ahead[width] >= width { first = min(first, middle - behind[width]) }
  }

  first
}

// For each position from `middle` to `last`, returns how many items just before it match those just
// before `middle`, looking back as far as `from`.
fn match_sizes_behind<T: Equal + Copy>(
  items: [T],
  from: Size,
  middle: Size,
  last: Size,
) -> List<Int> {
  require from <= middle <= last <= items.size
  claim result.size == last - middle + 1
  claim every width, size in result {
    0 <= size <= middle - from
      and (size == middle - from or items[middle - size - 1] != items[middle + width - size - 1])
  }

  backwards = (items[from..last] + items[from..middle]).reversed()
  sizes = match_sizes(backwards)
  List.filled_by(last - middle + 1, width => min(sizes[last - from - width], middle - from))
}

// Returns the repeat at the front that saves the most items, and the narrowest of those that tie.
fn leading_repeat<T: Equal>(items: [T]) -> Repeat? {
  claim is_best(items, result)

  sizes = match_sizes(items)
  var best: Repeat? = none, most_saved = 0
  for width in 1..items.size / 2 + 1 {
    invariant if best is some(repeat) {
      is_repeat(items, repeat.width, repeat.times)
        and repeat.width < width
        and most_saved == repeat.width * (repeat.times - 1)
    } else {
      most_saved == 0
    }

    invariant every tried: Int, times: Int {
      if tried < width and is_repeat(items, tried, times) { is_as_good(best, tried, times) }
    }

    copies = sizes[width] / width
    if copies * width > most_saved {
      best = Repeat { width, times: copies + 1 }
      most_saved = copies * width
    }
  }

  best
}

// For each position, including the end, returns how many items from there on match those at the
// front. This is the Z algorithm, which takes linear time.
fn match_sizes<T: Equal>(items: [T]) -> List<Int> {
  claim result.size == items.size + 1
  claim every at in 1..result.size { is_match(items, at, result[at]) }

  // The match that reaches furthest so far is from `start` up to `end`.
  var sizes = List.filled(items.size + 1, items.size), start = 0, end = 0
  for at in 1..items.size + 1 {
    invariant sizes.size == items.size + 1 and 0 <= start < at and start <= end <= items.size
    invariant (start > 0 or end == 0) and come_again(items, 0, end - start, start)
    invariant every done in 1..at { is_match(items, done, sizes[done]) }

    var size = if at < end { min(sizes[at - start], end - at) } else { 0 }
    while at + size < items.size and items[at + size] == items[size] { size += 1 }

    sizes[at] = size
    if at + size > end { (start, end) = (at, at + size) }
  }

  sizes
}
