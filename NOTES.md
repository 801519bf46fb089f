# Notes

## Rules that must always hold
1. A pattern expands to exactly the days that I wrote, or I'm told where it's wrong.
2. Every rest under our limit is reported, and no other. It's counted in minutes from when the shift
   really ends, even after midnight, and across the join from the cycle's end to its beginning.
3. Every run of work over our limit is reported at its full length, and no other, even if it crosses
   the join or never ends.
4. Moving to the standard pattern changes nobody's calendar, on any day.
5. Two patterns are called the same exactly when one is the other from some starting point, and
   exactly then they have the same standard pattern.
6. The counts agree with the calendars: each day, every crew is counted once, on its own shift.
7. A rest limit is read as exactly 60 times its hours plus its minutes, or the roster is refused.
8. A calendar shows every crew that I named, once each and with its own duties, or nothing is
   printed.
9. A standard pattern that I've saved is still the standard pattern in every later version.
10. Every gap in the span is reported, and no other. If there's none, no date, past or future, is
    short.
11. No other offsets that leave my kept crews alone have less shortfall than those that `stagger`
    prints.
12. Staggering changes only offsets, and never a kept crew's.
13. Picking crews by place gives the same answer as picking those same crews by name.
14. A crew's name always picks that crew and no other, and places are never used in a roster where a
    name clashes with them.
15. An exit code of 0 or 1 means that the whole answer was written.
16. Names that differ only by case, the kind of i, or the six invisible characters in README.md never
    count as two crews.

## Other rules
- An offset puts a crew ahead: with offset 7, it works day 8 of the cycle on the start date. An
  office that means "starts 7 days later" writes -7.
- Any R ends a run, even if a night shift spills into it. The hours that spill over aren't rest.
- A shift belongs to the day that it starts on, even if it starts just after midnight.
- `E R` and `(E R)x2` are the same rotation.
- Rest takes no account of the clocks changing. Every day has 1,440 minutes, so a rest over the
  spring change is really an hour shorter than reported.
- The standard pattern may be longer than what was typed, since equal days are merged before groups
  are sought. `(2R 5E 2R 5L R)x4 N` becomes `5E 2R 5L R N 2R (5E 2R 5L 3R)x3`, and such groups
  nested 14 deep turn 169 characters into 131,000.
- A value of `--crew` or `--keep` is only a place or a range if it's typed as one. With an invisible
  character or a no-break space in it, it's a name.
- A dot straight above any kind of i is ignored, even if it's repeated or the i has an accent below.
  One that's above another accent, or on another letter, counts.
- A name may have nothing but characters that are ignored, and all such names are the same crew.
- A cycle is refused if it's longer than 3,652,425 days, which are the years 0 to 9999.
- Counts start at 1, and every group needs a repeat. Letters may be in either case, and × works as x.
- Spaces between items are optional, except between a repeat and a letter: `(E R)x35E` is refused,
  since it may have meant `x3 5E`.
- A rest limit is too large to hold if it comes to more than 2^63 - 1 minutes. `11h90m` is 750.
- Shifts that overlap are reported as a short rest, even with `min-rest 0m`.
- A cycle with no rest day is reported as one endless run.
- A roster's lines end with LF or CR LF. Any other line break, such as a bare CR or a form feed, is
  refused if more text follows it on that line, even in a comment.
- A setting that's given twice is refused. Crews may share an offset.
- `rewrite` gives each crew an offset from 0 to one less than the standard cycle's length. It
  ends the file with a line break if there was none.
- `same` and `standard` name the earliest day that fits, if several do.
- `check` lists the short rests, the long runs and then the gaps, each once and in the order of
  their days. One date's gaps are in the order E, L, N.
- A calendar or a count that would pass 9999-12-31 is refused before anything is printed.
- A need's number may have leading zeros, but no sign. `need N 0` counts as a `need` line, and gives
  all seven weekdays for N, so no other line may give one.
- A need of 0 is the same as none when the span is chosen, so `need E 0 Sun` alone spans one cycle.
- A weekday that's given twice is reported at the word that repeats it, or at the start of a line
  that names no days.
- `stagger` prints no dates, so unlike `check` it accepts a span that passes 9999-12-31.
- `stagger` refuses a cycle of over 100 days as written, even if it repeats a shorter one or every
  crew is kept. Picking a crew twice with `--keep`, by name or by place, keeps it once.
- The answer is what goes to standard output. A message that's lost on standard error, even
  `stagger`'s shortfall, doesn't change the exit code.
