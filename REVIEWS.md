# Reviews

## 2027-01-08, at 3262248

One small bug, and no wrong calendar, count, check or choice of offsets.

### What I tried
- 3,000 drawn rosters against a separate model of `calendar`, `cover` and `check`, with shuffled
  lines, CR LF, comments and the largest offsets. Crews were picked by name, place and range, and
  `rewrite` had to keep their calendars. On 2,497 of them, `stagger` matched trying every offset.
- Odd values for `--crew`, crews with numbers for names, and odd dates, times, limits and needs.
- A roster cut at every byte, 4,000 damaged ones, one given twice, links, a folder, UTF-16, a full
  disk, and `stagger` and `rewrite` piped into each other.
- The longest cycles, regular and not (9 seconds at most), 30,000 nested groups, 200,000 crews, and
  `stagger` at its limit for 13 cycle lengths. Five crews on 100 days took 10 to 14 seconds, where
  README.md says about four, but that was with `stet build` and not a release.

### Bugs
1. **`stagger` says nothing when its roster can't be written.**
   - Input: `rota stagger examples/yard.rota > /dev/full`.
   - Right answer: exit 101, and a message on standard error. `rewrite`, `calendar`, `cover` and
     `expand` all say `The program couldn't write its standard output.` README.md has the user save
     `stagger`'s output to a file, and a good run is silent, so at a terminal the two look the same.
   - What it did: exit 101, with nothing on standard error. With a limit of 1,024 bytes on the
     file's size, a longer roster was cut off just as silently. What was left lacked the `need`
     lines at its end, and passed `check`.

### For the owner to decide
README.md or NOTES.md allows each of these, but each could hurt a user.
- **Crews with numbers for names** (the open question in NOTES.md). Take the yard's pattern and
  needs, and crews named `2`, `3`, `4` and `5` at offsets 0, 0, 2 and 4.
  - `--keep 2-3` is read as places, so it moves the crew named 2 without a word.
  - `--keep 2` is refused, though `--keep 1` picks that crew, which is an exception to rule 13. The
    message advises a leading zero, and `--keep 02` also moves the crew named 2.
  - `--keep 5` is accepted as a name, though the ticket refuses a place past the last crew.
- **A moved crew's changeover isn't checked.** If the yard takes up its staggered roster on Sun
  2027-01-10, Alpha works seven days in a row against `max-run 6`. `stagger` gives no warning.
- **A 1 from `check` or `same` stays 1 on a full disk,** with no message, so a saved list of problems
  may be empty or cut short.
- **A night that starts after midnight,** which you've settled before. With `N R E R`, E from 06:00
  and `min-rest 24h`, `shift N 23:59-08:30` has a short rest, and `shift N 00:30-08:30` passes.

## 2027-01-08, at 669c38a

No new bug. The code hasn't changed since the review above, and its bug 1 is still there.

### What I tried
- `standard` and `same` against a separate model, on all 5,460 patterns of up to six days. `cover`
  against a separate calendar, on every date from the year 1 to 9999.
- `stagger` on 300 drawn rosters built around known offsets, with up to 33 crews free to move. It
  never did worse than those offsets, gave the right shortfall, and moved nobody on a second run.
- `stagger` and `rewrite` kept those files' other text byte for byte: a byte-order mark, mixed line
  ends, comments that look like settings, and crews named `crew`, `pattern` or `-3`.
- Mistyped and repeated operands and options, odd values for `--days`, names in other scripts or
  with punctuation, and other time zones.
- Pipes that stall for 70 seconds or don't block, input that fails partway, a terminal, a named pipe,
  a roster replaced during a search, and signals while reading, searching and printing. A failed
  or interrupted read never gave an answer.
- Searches at the limit in which every choice ties (16 seconds at most, with three running at once).
  Five crews on 100 days took 11 seconds in a release, just as with `stet build`. So the kind of
  build doesn't explain README.md's "about four", though the machine might.

### For the owner to decide
- **A crew that's listed twice under two spellings can hide a gap.** Take `pattern 5E 2R`,
  `start 2027-01-04`, `need E 2 Mon-Fri` and one crew, listed twice at offset 0. As `Émile` and
  `ÉMILE` it's refused, but `check` counts two crews and finds 0 problems with:
  - `İzmir` and `İZMİR`. `--crew İZMİR` doesn't find `İzmir` either. NOTES.md says that case is
    ignored, and doesn't mention the Turkish i. I haven't called it a bug, since it follows
    Unicode's default rules, and a roster doesn't say what language it's in.
  - `Alpha`, and `Alpha` followed by a zero-width space, which NOTES.md allows.
- **`stagger` can exit with 0 for a roster that breaks its own limits.** Give the yard the pattern
  `2N 2L 2E 2R`, and it succeeds silently, but `check` then finds two short rests. No offsets could
  mend those, and README.md only promises that a 0 means no gaps.
- **Two rules in NOTES.md let `check` pass a roster that an office might refuse.**
  - The clocks: `L E 5R` from 2027-03-27, with L ending at 22:00 and E starting at 09:00, passes
    `min-rest 11h`. In Britain, that first night's rest is 10 hours.
  - Any R ends a run: `6N R` with `shift N 22:00-06:00` passes `max-run 6`, though the crew works
    for part of every day.
