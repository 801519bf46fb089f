// Splits a roster file into lines of words. Each has a keyword and its values, and # begins a
// comment.
import scan
import unicode

const byte_order_mark = "\u{feff}"
const blanks = ascii_set(" \t\r")
const word_ends = ascii_set(" \t\r\n#")

// A word, and its byte offset in the file.
pub data Word { text: Str, offset: Size }

pub fn Word.end(self) -> Int { @offset + @text.size }

pub data Line { keyword: Word, values: List<Word> }

// Returns the lines that have any words outside a comment.
pub fn split_lines(source: Str) -> List<Line> {
  var input = scan.new(source), lines = List<Line>()
  _ = input.eat(byte_order_mark)
  while not input.is_at_end() {
    var words = List<Word>()
    loop {
      input.skip_while(blanks)
      offset = input.offset()
      if input.eat_until_one_of(word_ends).is_empty() { break }
      words.push(Word { text: source[offset..input.offset()], offset })
    }

    if words is [keyword, ..] { lines.push(Line { keyword, values: words[1..] }) }
    _ = input.eat_until('\n')
    _ = input.eat("\n")
  }

  lines
}

// Returns the offset of the first line break, other than LF or CR LF, that has text after it.
// Editors differ on whether those begin a new line, so there's no telling whether that text is a
// setting or part of a comment.
pub fn find_stray_break(source: Str) -> Size? {
  var other_break: Size? = none
  for (offset, c) in unicode.char_indices(source) {
    match c {
      '\n' => other_break = none
      '\r' | '\u{b}' | '\u{c}' | '\u{85}' | '\u{2028}' | '\u{2029}' => other_break = offset
      else => if other_break is some(at) and not c.is_space() { return at }
    }
  }

  none
}

// Returns the line and column of a byte offset. A byte-order mark takes no column.
pub fn position(source: Str, offset: Size) -> scan.Position {
  seen = source[..offset].trim_prefix(byte_order_mark)
  scan.position(seen, seen.size)
}
