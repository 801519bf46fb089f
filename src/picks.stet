// Works out which crews the values of --crew or --keep pick. Each is a name, a place or a range.
import ./places { Places }
import ./roster { Crew, crew_key }

part proofs/picks

// Each holds the value as it was typed. `named` is the place of the crew that has it as its name.
pub type BadPick =
  | unknown_name(value: Text)
  | unknown_places(value: Text)
  | ambiguous(value: Text, named: Int)

// The indexes of the crews that a value picks. There are none if it's neither a crew's name nor
// places in the roster, or if it's both and the two differ.
pub spec fn meaning(crews: [Crew], value: Str) -> [Int] {
  claim every index in result { 0 <= index < crews.size }

  agreed(index_of_key(crews, crew_key(value)), read_as_places(value, crews.size))
}

pub spec fn agreed(named: Int?, placed: [Int]) -> [Int] {
  index = named else return placed
  if placed.is_empty() or placed == [index] { [index] } else { [] }
}

pub spec fn read_as_places(value: Str, crews: Int) -> [Int] {
  found = places.parse(value, crews) else return []
  range_list(found.first - 1, found.last)
}

// A roster that was read from a file has at most one such crew.
pub spec fn index_of_key(crews: [Crew], key: Str) -> Int? {
  crews.find_last_where(crew => crew_key(crew.name) == key)
}

pub spec fn all_meant(crews: [Crew], values: [Text]) -> [Int] {
  claim every index in result { 0 <= index < crews.size }
  claim every value in values {
    every index in meaning(crews, value) { result.has(index) }
  }

  claim every index in result {
    any value in values { meaning(crews, value).has(index) }
  }

  last = values.last() else return []
  all_meant(crews, values[..values.size - 1]) + meaning(crews, last)
}

pub spec fn without_repeats(indexes: [Int]) -> [Int] {
  claim every index in indexes { result.has(index) }
  claim every index in result { indexes.has(index) }
  claim result.all_distinct(index => index)

  last = indexes.last() else return []
  earlier = without_repeats(indexes[..indexes.size - 1])
  if earlier.has(last) { earlier } else { earlier + [last] }
}

pub spec fn as_first_picked(crews: [Crew], values: [Text]) -> [Crew] {
  without_repeats(all_meant(crews, values)).map(index => crews[index])
}

pub spec fn are_valid(crews: [Crew], values: [Text]) -> Bool {
  every value in values { not meaning(crews, value).is_empty() }
}

// Returns the crews that the values pick, once each and in the order first picked.
pub fn choose(crews: [Crew], values: [Text]) -> List<Crew> {
  claim succeeds == are_valid(crews, values)
  claim if succeeds { result == as_first_picked(crews, values) }

  listed = indexes_by_key(crews)
  var chosen = List<Int>(), is_chosen = List.filled(crews.size, false)
  for at, value in values {
    invariant are_valid(crews, values[..at])
    invariant chosen == without_repeats(all_meant(crews, values[..at]))
    invariant every each in 0..crews.size { is_chosen[each] == chosen.has(each) }

    picked = resolve(value, listed.get(crew_key(value)), crews.size)
    for index in picked.first - 1..picked.last {
      invariant chosen
        == without_repeats(all_meant(crews, values[..at]) + range_list(picked.first - 1, index))
      invariant every each in 0..crews.size { is_chosen[each] == chosen.has(each) }

      if not is_chosen[index] { chosen.push(index) }
      is_chosen[index] = true
    }
  }

  chosen.map(index => crews[index])
}

fn indexes_by_key(crews: [Crew]) -> Map<Text, Int> {
  claim every key: Text { result.get(key) == index_of_key(crews, key) }

  var listed = Map<Text, Int>()
  for index, crew in crews {
    invariant every key: Text { listed.get(key) == index_of_key(crews[..index], key) }

    listed[crew_key(crew.name)] = index
  }

  listed
}

// A crew may have a name such as 2 or 1-3. If that's also where other crews are, either guess could
// show the wrong calendar or move a crew that was meant to be kept.
fn resolve(value: Str, named: Int?, crews: Size) -> Places {
  spec meant = agreed(named, read_as_places(value, crews))
  claim succeeds == not meant.is_empty()
  claim if succeeds { range_list(result.first - 1, result.last) == meant }

  by_place = places.parse(value, crews)
  if named is some(index) {
    place = index + 1
    by_name = Places { first: place, last: place }
    if by_place is not none and by_place != by_name { fail BadPick.ambiguous(value, place) }
    return by_name
  }

  if not places.is_numeric(value) { fail BadPick.unknown_name(value) }
  by_place else fail BadPick.unknown_places(value)
}
