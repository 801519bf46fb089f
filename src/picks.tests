// Words that serve both as names and as values, each with the places that it lists.
const words: List<(Text, List<Int>)> = [
  ("1", [1]),
  ("2", [2]),
  ("3", [3]),
  ("4", [4]),
  ("02", [2]),
  ("2-2", [2]),
  ("1-2", [1, 2]),
  ("2-3", [2, 3]),
  ("2-4", [2, 3, 4]),
  ("2-1", []),
  ("0", []),
  ("A", []),
]

fn names_at(word: Str, names: [Text]) -> List<Text> {
  (_, listed) = words.first_where(each => each.0 == word) else panic("it's one of the words")
  if listed.any(place => place > names.size) { [] } else { listed.map(place => names[place - 1]) }
}

// Returns no names if the value is refused.
fn plain_pick(value: Text, names: [Text]) -> List<Text> {
  if names.has(value) { return [value] }
  if names.any(name => names_at(name, names).any(other => other != name)) { return [] }
  names_at(value, names)
}

test "in every small roster, a name picks its crew, and places work unless a name clashes" {
  drawn = [each(0..words.size), each(0..words.size), each(0..words.size)]
  names = Set.of(drawn).keys().map(at => words[at].0)
  crews = names.map(name => Crew { name, offset: 0 })
  for (value, _) in words {
    chosen = choose(crews, [value]) catch _ { [] }
    expect (value, chosen.map(crew => crew.name)) == (value, plain_pick(value, names))
  }
}
