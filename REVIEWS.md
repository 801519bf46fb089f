# Reviews

## 2027-01-08, at 3262248

One small bug, and no wrong calendar, count, check or choice of offsets.

### What I tried
- 3,000 drawn rosters against a separate model of `calendar`, `cover` and `check`, with shuffled
  lines, CR LF, comments and the largest offsets. Crews were picked by name, place and range, and
  `rewrite` had to keep their calendars. On 2,497 of them, `stagger` matched trying every offset.
- Odd values for `--crew`, crews with numbers for names, and odd dates, times, limits and needs.
- A roster cut at every byte, 4,000 damaged ones, one given twice, links, a folder, UTF-16, a full
  disk, and `stagger` and `rewrite` piped into each other.
- The longest cycles, regular and not (9 seconds at most), 30,000 nested groups, 200,000 crews, and
  `stagger` at its limit for 13 cycle lengths. Five crews on 100 days took 10 to 14 seconds, where
  README.md says about four, but that was with `stet build` and not a release.

### Bugs
1. **`stagger` says nothing when its roster can't be written.**
   - Input: `rota stagger examples/yard.rota > /dev/full`.
   - Right answer: exit 101, and a message on standard error. `rewrite`, `calendar`, `cover` and
     `expand` all say `The program couldn't write its standard output.` README.md has the user save
     `stagger`'s output to a file, and a good run is silent, so at a terminal the two look the same.
   - What it did: exit 101, with nothing on standard error. With a limit of 1,024 bytes on the
     file's size, a longer roster was cut off just as silently. What was left lacked the `need`
     lines at its end, and passed `check`.

### For the owner to decide
README.md or NOTES.md allows each of these, but each could hurt a user.
- **Crews with numbers for names** (the open question in NOTES.md). Take the yard's pattern and
  needs, and crews named `2`, `3`, `4` and `5` at offsets 0, 0, 2 and 4.
  - `--keep 2-3` is read as places, so it moves the crew named 2 without a word.
  - `--keep 2` is refused, though `--keep 1` picks that crew, which is an exception to rule 13. The
    message advises a leading zero, and `--keep 02` also moves the crew named 2.
  - `--keep 5` is accepted as a name, though the ticket refuses a place past the last crew.
- **A moved crew's changeover isn't checked.** If the yard takes up its staggered roster on Sun
  2027-01-10, Alpha works seven days in a row against `max-run 6`. `stagger` gives no warning.
- **A 1 from `check` or `same` stays 1 on a full disk,** with no message, so a saved list of problems
  may be empty or cut short.
- **A night that starts after midnight,** which you've settled before. With `N R E R`, E from 06:00
  and `min-rest 24h`, `shift N 23:59-08:30` has a short rest, and `shift N 00:30-08:30` passes.
