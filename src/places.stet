// Reads a place in a roster, such as 3, or a range of them, such as 2-4. The first crew is at 1.

// Both ends are included.
pub data Places { first: Int, last: Int }

// Whether the text is a number that's both `first` and `last`, or the two with a hyphen between.
pub spec fn spells(text: [u8], first: Int, last: Int) -> Bool {
  (spells_number(text, first) and last == first) or any at in 0..text.size {
    text[at] == '-' and spells_number(text[..at], first) and spells_number(text[at + 1..], last)
  }
}

pub spec fn spells_number(text: [u8], number: Int) -> Bool {
  text.size > 0
    and value_of_digits(text, 10) == number
    and every at in 0..text.size { '0' <= text[at] <= '9' }
}

// Returns none unless the text gives places that a roster of that many crews has, running forward.
pub fn parse(text: Str, crew_count: Int) -> Places? {
  claim if result is some(found) {
    spells(text.bytes, found.first, found.last) and 1 <= found.first <= found.last <= crew_count
  }

  claim every low in 1..=crew_count {
    every high in low..=crew_count {
      if spells(text.bytes, low, high) { result == Places { first: low, last: high } }
    }
  }

  (from, to) = text.cut('-')
  first = try from.parse_digits(10)
  last = try (to else from).parse_digits(10)
  if 1 <= first <= last <= crew_count { Places { first, last } } else { none }
}

// Whether the text is written as a place or a range, however large its numbers are.
pub fn is_numeric(text: Str) -> Bool {
  (from, to) = text.cut('-')
  is_number(from) and is_number(to else from)
}

fn is_number(text: Str) -> Bool { not text.is_empty() and text.bytes.all(c => c.is_digit()) }
