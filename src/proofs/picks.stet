// What someone who picks crews relies on. `choose` is proved to return `as_first_picked`.
part of picks

// This only rules out a name so long that its key wouldn't fit in memory.
pub spec fn have_keys(crews: [Crew], values: [Text]) -> Bool {
  every crew in crews { crew_key(crew.name) returns _ }
    and every value in values { crew_key(value) returns _ }
}

pub spec fn have_distinct_names(crews: [Crew]) -> Bool {
  crews.all_distinct(crew => crew_key(crew.name))
}

pub proof fn a_name_picks_just_its_crew(crews: [Crew], value: Text, index: Size) {
  require have_keys(crews, [value]), have_distinct_names(crews)
  require index < crews.size, crew_key(crews[index].name) == crew_key(value)
  claim are_valid(crews, [value]), as_first_picked(crews, [value]) == [crews[index]]
}

// If one crew's name spells any places but just its own, then every value that's accepted is a
// name, and every crew that's picked was named.
pub proof fn a_clash_leaves_only_names(crews: [Crew], values: [Text], index: Size, range: Places) {
  require have_keys(crews, values), are_valid(crews, values)
  require index < crews.size, 1 <= range.first <= range.last <= crews.size
  require places.spells(crew_key(crews[index].name).bytes, range.first, range.last)
  require range.first != index + 1 or range.last != index + 1
  claim every value in values {
    any crew in crews { crew_key(crew.name) == crew_key(value) }
  }

  claim every crew in as_first_picked(crews, values) {
    any value in values { crew_key(crew.name) == crew_key(value) }
  }
}

// This holds even for a name that looks like a place.
pub proof fn no_named_crew_is_left_out(crews: [Crew], values: [Text], value: Text, index: Size) {
  require have_keys(crews, values), have_distinct_names(crews)
  require are_valid(crews, values), values.has(value)
  require index < crews.size, crew_key(crews[index].name) == crew_key(value)
  claim as_first_picked(crews, values).has(crews[index])

  meant_is_picked(crews, values, value, index)
}

pub proof fn no_place_is_left_out(crews: [Crew], values: [Text], value: Text, range: Places) {
  require have_keys(crews, values), are_valid(crews, values), values.has(value)
  require not goes_by_names(crews), places.spells(value.bytes, range.first, range.last)
  require 1 <= range.first <= range.last <= crews.size
  claim every index in range.first - 1..range.last {
    as_first_picked(crews, values).has(crews[index])
  } by {
    // If the value is also a crew's name, then it's just that crew's place.
    prove if index_of_key(crews, value) is some(named) { not name_clashes(crews, named) }
    prove read_as_places(value, crews.size)[index - range.first + 1] == index
    meant_is_picked(crews, values, value, index)
  }
}

proof fn meant_is_picked(crews: [Crew], values: [Text], value: Text, index: Int) {
  require have_keys(crews, values), values.has(value), meaning(crews, value).has(index)
  claim as_first_picked(crews, values).has(crews[index])

  prove all_meant(crews, values).has(index)

  indexes = first_occurrences(all_meant(crews, values))
  prove indexes.find(index) is some(at) and as_first_picked(crews, values)[at] == crews[index]
}

pub proof fn no_crew_is_picked_twice(crews: [Crew], values: [Text]) {
  require have_distinct_names(crews)
  claim have_distinct_names(as_first_picked(crews, values))
}

// Writing out each place and range as its crews' names changes nothing.
pub proof fn names_give_the_same_crews(crews: [Crew], values: [Text], names: [Text]) {
  require have_keys(crews, names), have_distinct_names(crews)
  require names == all_meant(crews, values).map(index => crews[index].name)
  claim are_valid(crews, names), as_first_picked(crews, names) == as_first_picked(crews, values)

  indexes = all_meant(crews, values)

  // Each name picks just the crew that it was taken from.
  prove every at, name in names { meaning(crews, name) == [indexes[at]] }
  one_crew_each(crews, names, indexes)
}

proof fn one_crew_each(crews: [Crew], names: [Text], indexes: [Int]) {
  require have_keys(crews, names), names.size == indexes.size
  require every at, name in names { meaning(crews, name) == [indexes[at]] }
  claim all_meant(crews, names) == indexes

  if names.size > 0 {
    one_crew_each(crews, names[..names.size - 1], indexes[..names.size - 1])
  }
}
