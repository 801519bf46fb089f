// What a rest limit means. The reader is proved against this, so it shares no code with it.

// Whether the text is hours (11h), minutes (690m) or both (11h30m), and comes to `total` minutes.
pub spec fn spells_minutes(text: [u8], total: Int) -> Bool {
  (is_amount(text, 'h') and total == 60 * amount(text))
    or (is_amount(text, 'm') and total == amount(text))
    or any at in 0..text.size {
      is_amount(text[..at], 'h')
        and is_amount(text[at..], 'm')
        and total == 60 * amount(text[..at]) + amount(text[at..])
    }
}

// Whether the text is one or more digits and then the unit.
pub spec fn is_amount(text: [u8], unit: u8) -> Bool {
  text.size >= 2
    and text[text.size - 1] == unit
    and every at in 0..text.size - 1 { '0' <= text[at] <= '9' }
}

// The number before the unit.
pub spec fn amount(text: [u8]) -> Int {
  require text.size > 0

  value_of_digits(text[..text.size - 1], 10)
}
