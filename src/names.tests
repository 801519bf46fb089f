import unicode

// Each row has ways to write one letter, and no two rows are the same letter.
const letters: List<List<Text>> = [
  ["a", "A"],
  ["\u{430}", "\u{410}"],  // This is a Cyrillic A.
  ["e", "E"],
  ["é", "É", "e\u{301}", "E\u{301}"],
  ["ệ", "Ê\u{323}", "e\u{323}\u{302}", "E\u{302}\u{323}"],
  ["ė", "E\u{307}"],
  ["i", "I", "ı", "İ", "I\u{307}", "i\u{307}", "ı\u{307}"],
  ["í", "Í", "ı\u{301}", "İ\u{301}"],
  ["í\u{307}"],  // This dot is above the accent, so it isn't the i's own.
  ["ị", "Ị", "İ\u{323}", "Ị\u{307}", "I\u{307}\u{323}"],
  ["ï", "Ï"],
  ["ß", "SS"],
  ["한", "\u{1112}\u{1161}\u{11ab}"],
  ["2"],
  ["-"],
  ["\u{2062}"],  // This is invisible, but isn't one of the six that are ignored.
]

const unseen: List<Text> = [
  "",
  "\u{ad}",
  "\u{200b}",
  "\u{200c}",
  "\u{200d}",
  "\u{2060}",
  "\u{feff}",
]

// A letter, and two ways to write it.
type DrawnLetter { row: u8, ways: [Way; 2] }
type Way { spelling: u8, unseen: u8 }

fn DrawnLetter.spellings(self) -> List<Text> { letters[Int(@row) % letters.size] }

// Puts an invisible character, or nothing, on both sides of every character.
fn sprinkled(text: Str, number: Int) -> Text {
  extra = unseen[number % unseen.size]
  extra + text.char_list().map(c => "{c}{extra}").join("")
}

fn written(name: [DrawnLetter], version: Int) -> Text {
  var text = ""
  for letter in name {
    way = letter.ways[version]
    spellings = letter.spellings()
    text.add(sprinkled(spellings[Int(way.spelling) % spellings.size], way.unseen))
  }

  text
}

test "a name is one crew, however its letters are written" (name: List<DrawnLetter>, edge: u8) {
  space = sprinkled("\u{a0}", edge)
  expect crew_key(written(name, 0)) == crew_key(written(name, 1))
  expect crew_key(written(name, 0)) == crew_key(space + written(name, 1) + space)
}

test "names that differ in one letter are two crews" (before: DrawnLetter, after: DrawnLetter) {
  var seen = Set<Text>()
  for spellings in letters {
    keys = Set.of(spellings.map(way => crew_key(written([before], 0) + way + written([after], 0))))
    expect keys.size == 1 and not seen.has_any(keys)
    seen.add_all(keys)
  }
}

test "every kind of i is one letter, under any accent" {
  accent = Char.of(u32(each(0x300..=0x36f))) else panic("it's a combining mark")
  for kind in ["I", "ı", "İ", "I\u{307}"] {
    expect crew_key("{kind}{accent}") == crew_key("i{accent}")
  }

  expect (crew_key("i{accent}") == crew_key("i")) == (accent == '\u{307}')
}

// Unicode has no letters with case after U+1FFFF.
test "every letter is one crew in either case" {
  for code in 0..=0x1ffff {
    letter = Char.of(u32(code)) else continue
    expect crew_key(unicode.upper("{letter}")) == crew_key("{letter}")
    expect crew_key(unicode.lower("{letter}")) == crew_key("{letter}")
  }
}
