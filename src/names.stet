// Decides when two names mean the same crew.
import unicode

// Two names mean the same crew exactly when their keys are equal.
pub fn crew_key(name: Str) -> Text {
  // A place or a range is its own key.
  claim if is_digits_and_hyphens(name) { result == name }

  // Invisible characters go first, since one may stand between a letter and its accent.
  with_plain_i(trimmed_and_normalized(without_invisibles(name)))
}

pub spec fn is_digits_and_hyphens(name: Str) -> Bool {
  every c in name.bytes { c == '-' or '0' <= c <= '9' }
}

// Trims spaces, folds case and gives each accent one encoding.
//
// This call has a function to itself because its claim is slow to prove. That way, the proof that's
// saved in proofs/found outlasts changes to the rest of the key.
fn trimmed_and_normalized(name: Str) -> Text {
  claim if is_digits_and_hyphens(name) { result == name }

  unicode.name_key(name)
}

fn without_invisibles(name: Str) -> Text {
  claim if name.is_ascii() { result == name }

  if name.is_ascii() { return name }

  var visible = ""
  for c in name.chars {
    if c is '\u{ad}' | '\u{200b}'..='\u{200d}' | '\u{2060}' | '\u{feff}' { continue }
    visible.push_char(c)
  }

  visible
}

const dot_above: Char = '\u{307}'

// Turns ı, and the i with an added dot that İ folds to, into i. Other accents stay.
fn with_plain_i(folded: Str) -> Text {
  claim if folded.is_ascii() { result == folded }

  if folded.is_ascii() { return folded }

  var plain = "", is_on_i = false
  for c in unicode.nfd(folded).chars {
    if is_on_i and c == dot_above { continue }
    plain.push_char(if c == 'ı' { 'i' } else { c })
    is_on_i = c is 'i' | 'ı' or (is_on_i and goes_before_dot(c))
  }

  plain
}

// NFD moves some accents, such as those below a letter, to between the letter and its dot.
fn goes_before_dot(c: Char) -> Bool { unicode.nfd("{dot_above}{c}") == "{c}{dot_above}" }
