# Notes

## Rules that must always hold
- **Patterns.** A pattern expands to exactly the days that I wrote, or I'm told where it's wrong.
- **Rotations.** Two patterns are called the same exactly when one is the other from some starting
  point, and exactly then they have the same standard pattern. A standard pattern that I've saved is
  still the standard pattern in every later version.
- **Rewriting.** Moving to the standard pattern changes nobody's calendar, on any day.
- **Rests.** Every rest under our limit is reported, and no other. It's counted in minutes from when
  the shift really ends, even after midnight, and across the join from the cycle's end to its
  beginning. The limit is exactly 60 times its hours plus its minutes, or the roster is refused.
- **Runs.** Every run of work over our limit is reported at its full length, and no other, even if
  it crosses the join or never ends.
- **Gaps.** Every gap in the span is reported, and no other. If there's none, no date, past or
  future, is short.
- **Counts.** The counts agree with the calendars: each day, every crew is counted once, on its own
  shift.
- **Staggering.** It changes only offsets, and never a kept crew's. No other offsets that leave my
  kept crews alone have less shortfall than those that it prints.
- **Picking crews.** A calendar shows every crew that I picked, once each and with its own duties,
  or nothing is printed. For `--crew` and `--keep` alike, a name always picks that crew and no
  other, and picking by place gives the same answer as naming those crews. Places are never used in
  a roster where a name clashes with them.
- **Names.** Names that differ only by case, the kind of i, or the six invisible characters in
  README.md never count as two crews.
- **Output.** An exit code of 0 or 1 means that the whole answer was written.

## Other rules

### Patterns
- Counts start at 1, and every group needs a repeat. Letters may be in either case, and × works as x.
- Spaces between items are optional, except between a repeat and a letter: `(E R)x35E` is refused,
  since it may have meant `x3 5E`.
- A cycle is refused if it's longer than 3,652,425 days, which are the years 0 to 9999.
- `E R` and `(E R)x2` are the same rotation.
- `same` and `standard` name the earliest day that fits, if several do.
- In a standard pattern, equal days are merged before groups are sought, so `(2R 5E 2R 5L R)x4 N`
  becomes `5E 2R 5L R N 2R (5E 2R 5L 3R)x3`.

### Roster files
- A roster's lines end with LF or CR LF. Any other line break, such as a bare CR or a form feed, is
  refused if more text follows it on that line, even in a comment.
- A setting that's given twice is refused. Crews may share an offset.
- A rest limit is too large to hold if it comes to more than 2^63 - 1 minutes. `11h90m` is 750.
- A need's number may have leading zeros, but no sign. `need N 0` counts as a `need` line, and gives
  all seven weekdays for N, so no other line may give one.
- A weekday that's given twice is reported at the word that repeats it, or at the start of a line
  that names no days.

### Names and places
- A dot straight above any kind of i is ignored, even if it's repeated or the i has an accent below.
  One that's above another accent, or on another letter, counts.
- A name may have nothing but characters that are ignored, and all such names are the same crew.
- A value of `--crew` or `--keep` is only a place or a range if it's typed as one. With an invisible
  character or a no-break space in it, it's a name.
- Picking a crew twice with `--keep`, by name or by place, keeps it once.

### Commands
- `check` lists the short rests, the long runs and then the gaps, each once and in the order of
  their days. One date's gaps are in the order E, L, N.
- Shifts that overlap are reported as a short rest, even with `min-rest 0m`.
- A cycle with no rest day is reported as one endless run.
- A need of 0 is the same as none when the span is chosen, so `need E 0 Sun` alone spans one cycle.
- A calendar or a count that would pass 9999-12-31 is refused before anything is printed.
- `rewrite` gives each crew an offset from 0 to one less than the standard cycle's length.
- `rewrite` and `stagger` end the file with a line break if there was none.
- `stagger` prints no dates, so unlike `check` it accepts a span that passes 9999-12-31.
- `stagger`'s limit of 100 days is on the cycle as written, even if it repeats a shorter one or
  every crew is kept.
- The answer is what goes to standard output. A message that's lost on standard error, even
  `stagger`'s shortfall, doesn't change the exit code.
