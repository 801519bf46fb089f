// Works out which crews the values of --crew or --keep pick. Each is a name, a place or a range.
import ./names { crew_key }
import ./places { Places }
import ./roster { Crew }

part proofs/picks

// Each holds the value as it was typed.
pub type BadPick = unknown_name(value: Text) | unknown_places(value: Text) | names_only(value: Text)

// Some crews' indexes, from `start` up to but not including `end`. The crew at place 1 has index 0.
type Indexes { start: Int, end: Int }

fn Indexes.only(index: Int) -> Indexes { Indexes { start: index, end: index + 1 } }
fn Indexes.at(range: Places) -> Indexes { Indexes { start: range.first - 1, end: range.last } }

// The indexes of the crews that a value picks. There are none if it's refused.
pub spec fn meaning(crews: [Crew], value: Str) -> [Int] {
  claim every index in result { 0 <= index < crews.size }

  named = index_of_key(crews, crew_key(value))
  name_or_places(named, read_as_places(value, crews.size), goes_by_names(crews))
}

pub spec fn name_or_places(named: Int?, placed: [Int], is_names_only: Bool) -> [Int] {
  if named is some(index) { [index] } else if is_names_only { [] } else { placed }
}

pub spec fn goes_by_names(crews: [Crew]) -> Bool {
  any index in 0..crews.size { name_clashes(crews, index) }
}

// Whether a crew's name is also a place or a range that picks anything but just that crew.
pub spec fn name_clashes(crews: [Crew], index: Int) -> Bool {
  placed = read_as_places(crew_key(crews[index].name), crews.size)
  not placed.is_empty() and placed != [index]
}

pub spec fn read_as_places(value: Str, crew_count: Int) -> [Int] {
  found = places.parse(value, crew_count) else return []
  range_list(found.first - 1, found.last)
}

// A roster that was read from a file has at most one such crew.
pub spec fn index_of_key(crews: [Crew], key: Str) -> Int? {
  crews.find_last_where(crew => crew_key(crew.name) == key)
}

pub spec fn all_meant(crews: [Crew], values: [Text]) -> [Int] {
  claim every index in result { 0 <= index < crews.size }
  claim every value in values {
    every index in meaning(crews, value) { result.has(index) }
  }

  claim every index in result {
    any value in values { meaning(crews, value).has(index) }
  }

  last = values.last() else return []
  all_meant(crews, values[..values.size - 1]) + meaning(crews, last)
}

pub spec fn first_occurrences(indexes: [Int]) -> [Int] {
  claim every index in indexes { result.has(index) }
  claim every index in result { indexes.has(index) }
  claim result.all_distinct(index => index)

  last = indexes.last() else return []
  earlier = first_occurrences(indexes[..indexes.size - 1])
  if earlier.has(last) { earlier } else { earlier + [last] }
}

pub spec fn as_first_picked(crews: [Crew], values: [Text]) -> [Crew] {
  first_occurrences(all_meant(crews, values)).map(index => crews[index])
}

pub spec fn are_valid(crews: [Crew], values: [Text]) -> Bool {
  every value in values { not meaning(crews, value).is_empty() }
}

// Returns the crews that the values pick, once each and in the order first picked.
pub fn choose(crews: [Crew], values: [Text]) -> List<Crew> {
  claim succeeds == are_valid(crews, values)
  claim if succeeds { result == as_first_picked(crews, values) }

  listed = indexes_by_key(crews)
  is_names_only = has_clashing_name(crews)
  var chosen = List<Int>(), is_chosen = List.filled(crews.size, false)
  for at, value in values {
    invariant are_valid(crews, values[..at])
    invariant chosen == first_occurrences(all_meant(crews, values[..at]))
    invariant every each in 0..crews.size { is_chosen[each] == chosen.has(each) }

    picked = resolve(value, listed.get(crew_key(value)), crews.size, is_names_only)
    for index in picked.start..picked.end {
      invariant chosen
        == first_occurrences(all_meant(crews, values[..at]) + range_list(picked.start, index))
      invariant every each in 0..crews.size { is_chosen[each] == chosen.has(each) }

      if not is_chosen[index] { chosen.push(index) }
      is_chosen[index] = true
    }
  }

  chosen.map(index => crews[index])
}

fn indexes_by_key(crews: [Crew]) -> Map<Text, Int> {
  claim every key: Text { result.get(key) == index_of_key(crews, key) }
  claim every crew in crews { crew_key(crew.name) returns _ }

  var listed = Map<Text, Int>()
  for index, crew in crews { listed[crew_key(crew.name)] = index }

  listed
}

// A crew may have a name such as 2 or 1-3. If that's also where other crews are, then any place or
// range could be meant as names, and would show the wrong calendar or keep the wrong crew.
fn has_clashing_name(crews: [Crew]) -> Bool {
  claim result == goes_by_names(crews)

  for index, crew in crews {
    spelled = places.parse(crew_key(crew.name), crews.size) else continue
    if Indexes.at(spelled) != Indexes.only(index) { return true }
  }

  false
}

// `named` is the index of the crew that has the value as its name, if any does.
fn resolve(value: Str, named: Int?, crew_count: Size, is_names_only: Bool) -> Indexes {
  spec meant = name_or_places(named, read_as_places(value, crew_count), is_names_only)
  claim succeeds == not meant.is_empty()
  claim if succeeds { range_list(result.start, result.end) == meant }

  if named is some(index) { return Indexes.only(index) }
  if not places.is_numeric(value) { fail BadPick.unknown_name(value) }
  if is_names_only { fail BadPick.names_only(value) }
  range = places.parse(value, crew_count) else fail BadPick.unknown_places(value)
  Indexes.at(range)
}
