// Edits the text of a roster file, for `rewrite` and `stagger`. All that isn't edited stays as it
// was written, but for a line break at the end if there was none.
import ./compact
import ./roster { Roster, is_standardized }
import ./roster_file { parse }
import ./roster_lines { split_lines }

// Returns the file with the standard pattern and offsets to match.
pub fn standardize(source: Str) -> Text {
  // This rests on `panic_unless_reads_as`, since the editing of the text isn't proved.
  claim if succeeds {
    is_standardized(parse(source), parse(result)) and result.ends_with("\n")
  }

  claim if parse(source) succeeds { succeeds }

  roster = parse(source).standardized()
  offsets = roster.crews.map(crew => some(crew.offset))
  text = edited(source, compact.write(roster.cycle), offsets)
  panic_unless_reads_as(text, roster)
  text
}

// Returns the file that `before` was read from, with the offsets that differ in `after`.
pub fn with_offsets(source: Str, before: Roster, after: Roster) -> Text {
  // This rests on `panic_unless_reads_as`, since the editing of the text isn't proved.
  claim parse(result) == after and result.ends_with("\n")

  offsets = List<Int?>.filled_by(after.crews.size, at => {
    if after.crews[at] == before.crews[at] { none } else { after.crews[at].offset }
  })

  text = edited(source, none, offsets)
  panic_unless_reads_as(text, after)
  text
}

// Puts a pattern, and an offset for each crew, in place of those in a valid file. Where none is
// given, the file's own stays.
fn edited(source: Str, new_pattern: Text?, offsets: [Int?]) -> Text {
  var output = "", copied = 0, crews_seen = 0
  for line in split_lines(source) {
    last = line.values[line.values.size - 1]
    match line.keyword.text {
      "pattern" => {
        written = new_pattern else continue
        output.add("{source[copied..line.values[0].offset]}{written}")
      }
      "crew" => {
        crews_seen += 1
        offset = offsets[crews_seen - 1] else continue
        output.add("{source[copied..last.offset]}{offset}")
      }
      else => continue
    }

    copied = last.end()
  }

  output.add(source[copied..])
  if not output.ends_with("\n") { output.add("\n") }
  output
}

// Crews will work to an edited file, so a slip in the editing must never get out.
fn panic_unless_reads_as(text: Str, meant: Roster) {
  reread = parse(text) catch _ { panic("the rewritten roster can't be read") }
  if reread != meant { panic("the rewritten roster reads back differently") }
}
