# rota

`rota` is a command for the rostering office of a railway, where train crews all work one repeating
pattern of shifts, each from a different starting point. It checks that the pattern gives enough
rest and that every shift has enough crews, finds the starting points that cover the work best, and
prints each crew's calendar. It can also tell you whether two patterns are really the same rotation.

## Getting started

Build it with `stet release -o out/rota`, and put out/ on your PATH.

**Write a roster.** In this one, four crews each work two early shifts, two lates and two nights,
and then rest for two days. The number after a crew's name is its offset, which is how many days
into the pattern it is on the start date. Every shift needs one crew. A crew must have 11 hours of
rest between shifts, and may work at most six days in a row.

    $ cat > yard.rota <<END
    pattern 2E 2L 2N 2R
    start 2027-01-04
    crew Alpha 0
    crew Bravo 1
    crew Cedar -3
    crew Delta 3
    need E 1
    need L 1
    need N 1
    shift E 06:00-14:00
    shift L 14:00-22:00
    shift N 22:00-06:00
    min-rest 11h
    max-run 6
    END

**Check it.** The crews get enough rest, but three shifts have nobody on them.

    $ rota check yard.rota
    Short cover: Wed 2027-01-06 has 0 on E and needs 1.
    Short cover: Fri 2027-01-08 has 0 on L and needs 1.
    Short cover: Sun 2027-01-10 has 0 on N and needs 1.
    3 problems in 8 days (rests of at least 660 minutes, runs of at most 6 days, cover for 8 days).

**Stagger it** to get the best offsets, and check the result. Here it's enough to move one crew.

    $ rota stagger yard.rota > staggered.rota
    $ diff yard.rota staggered.rota
    3c3
    < crew Alpha 0
    ---
    > crew Alpha 7
    $ rota check staggered.rota
    0 problems in 8 days (rests of at least 660 minutes, runs of at most 6 days, cover for 8 days).

**Print a calendar.** Each day now has a crew on every shift.

    $ rota calendar staggered.rota
    Date            Alpha  Bravo  Cedar  Delta
    Mon 2027-01-04  R      E      N      L
    Tue 2027-01-05  E      L      R      N
    Wed 2027-01-06  E      L      R      N
    Thu 2027-01-07  L      N      E      R
    Fri 2027-01-08  L      N      E      R
    Sat 2027-01-09  N      R      L      E
    Sun 2027-01-10  N      R      L      E
    Mon 2027-01-11  R      E      N      L

## Before you rely on it

- **Run `check` after `stagger`.** `stagger` ignores rests and runs, so it can exit with 0 for a
  roster that breaks your limits.
- **A moved crew's changeover from its old calendar isn't checked.** Its last old shift and its
  first new one may be too close, or make too long a run, even though `check` passes both rosters.
- **`check` doesn't allow for the clocks changing** in spring and autumn. Every day has 24 hours, so
  a rest over the spring change is really an hour shorter than it counts.
- **Any rest day ends a run of work,** even if a night shift spills into it. So `6N R` passes
  `max-run 6`, though the crew may work for part of every day.
- **Take care with a night shift that starts after midnight.** `shift N 00:30-08:30` means that
  day's early hours, and not the following night. If you meant the following night, `check` will
  count 24 hours too much rest after the last N.
- **If your crews have numbers for names, you may not be able to pick them by their places** in the
  roster. See [Numbered crews](#numbered-crews).

## Patterns

A pattern counts early (E), late (L), night (N) and rest (R) days. `(…)x3` repeats a group, and
groups may nest. The days that it stands for are its cycle.

    $ rota expand '(2E N)x2 3R'
    E E N E E N R R R

    $ rota same '2E 2L 4R' 'L 4R 2E L'
    The same rotation: the second starts on day 4 of the first.

    $ rota standard '(2E 2L 2N 4R)x3 5E 2R'
    5E 2R (2E 2L 2N 4R)x3
    It starts on day 31 of the given pattern.

The standard pattern is the rotation written out once, from the day that puts its letters first in
alphabetical order. Repeats are grouped from left to right, so it's compact but not always the
shortest possible, and may be longer than what you typed. Even the longest and least regular cycle
takes only seconds.

## Rosters

The other commands read a roster from a file, or from standard input if you give `-`. Its lines may
be in any order, and `#` begins a comment. [examples/yard.rota](examples/yard.rota) is the roster
above, and [examples/depot.rota](examples/depot.rota) has a longer pattern.

| Line | Meaning |
|-|-|
| `pattern 2E 2L 2N 4R` | The rotation. |
| `start 2027-01-04` | The date on which a crew with offset 0 works day 1. |
| `crew Bravo 8` | A one-word name and an offset. Bravo is 8 days ahead, so it works day 9 on the start date. A negative offset puts a crew behind, so write -7 for one that starts 7 days later. |
| `need E 2 Mon-Fri` | The fewest crews, from 0 to 999, that E, L or N needs. Any further words are days or ranges, such as `Sun` or `Sat-Mon`, and with none it's every day. A weekday can't be given twice for one shift, and needs 0 if it isn't given. |
| `shift N 22:00-06:00` | A shift starts on its own day, and ends on the next if its end isn't after its start. An end may be 24:00. |
| `min-rest 11h` | The least rest allowed between shifts, as `11h`, `11h30m` or `690m`. Any other form, such as `11.30h` or `11H`, is refused. |
| `max-run 6` | The most working days allowed in a row. |

The `need` lines are optional, except for `stagger`. Only `check` needs `min-rest`, `max-run` and a
`shift` line for each shift that the pattern uses.

## Checking

`check` finds short rests and long runs. Every crew works the whole cycle, so each meets them all.

    $ rota check examples/depot.rota
    0 problems in 37 days (rests of at least 660 minutes, runs of at most 6 days).

    $ sed 's/^pattern.*/pattern 4E 2R 3L/' examples/depot.rota | rota check -
    Short rest: 480 minutes between L on day 9 and E on day 1 of the next cycle.
    Long run: 7 days of work from day 7 to day 4 of the next cycle.
    2 problems in 9 days (rests of at least 660 minutes, runs of at most 6 days).

If a roster has any `need` line, `check` also lists its gaps, as it did for the yard. A gap is a date
and shift with fewer crews than it needs.

It examines a span from the start date, after which everything repeats. That's one cycle as written,
or if a need differs by weekday, the fewest days that make both whole cycles and whole weeks. A span
that would pass 9999-12-31 is refused.

## Staggering

`stagger` prints the roster with the best offsets, and all its other text as written. It needs a
`need` line, but no times or limits. Save its output under a new name.

The best offsets have the least shortfall, which is the number of crews missing, summed over the
span's gaps. Ties go to the fewest crews moved, and then to the smallest offset for the first crew,
the second and so on, each taken from 0 to one less than the cycle's length.

`--keep` forbids moving the crews that you [pick](#picking-crews).

    $ rota stagger examples/yard.rota --keep Alpha | grep '^crew'
    crew Alpha 0
    crew Bravo 2
    crew Cedar 4
    crew Delta 6

If no offsets close every gap, it still prints the best roster, says `the least shortfall is 14` or
the like on standard error, and exits with 1. That's so for the depot with a crew needed on every
shift: its five crews work only 30 lates and 30 nights in 37 days.

`stagger` never guesses, so it refuses:
- a cycle of over 100 days;
- over 10,000,000,000 choices, which is the cycle's length to the power of the number of crews that
  may move. That allows five crews on up to 100 days, six on 46, seven on 26 or eight on 17. Use
  `--keep` for the rest.

Depending on the machine, a release takes up to 2 seconds for six crews on 42 days, 2 to 6 seconds
for five on 84, and 4 to 15 seconds for five on 100.

## Calendars and counts

`calendar` shows who works what, and `cover` counts the crews on each shift. Both show one cycle
from the start date, unless you give `--from` or `--days`. If either is repeated, the last counts.

    $ rota calendar examples/depot.rota --days 3
    Date            Alpha  Bravo  Cedar  Delta  Echo
    Mon 2027-01-04  E      R      R      N      E
    Tue 2027-01-05  E      R      R      N      E
    Wed 2027-01-06  L      E      R      R      E

    $ rota cover examples/depot.rota --from 2027-01-05 --days 2
    Date            Early  Late  Night  Rest
    Tue 2027-01-05      2     0      1     2
    Wed 2027-01-06      2     1      0     2

## Picking crews

`calendar --crew` shows just the crews that you pick, once each, in the order first picked and headed
by their names as the roster spells them. `stagger --keep` picks crews in the same way. Repeat either
option to mix any of these:

| Value | Picks |
|-|-|
| `3` or `03` | A place: the crew on the file's third `crew` line. |
| `2-4` | A range: the second, third and fourth crews, in that order. |
| `Cedar` | The crew of that name. Anything else, such as `2-`, `+2` or `Alpha-Cedar`, is a name too. |

    $ rota calendar examples/depot.rota --days 2 --crew 3-5 --crew alpha
    Date            Cedar  Delta  Echo  Alpha
    Mon 2027-01-04  R      N      E     E
    Tue 2027-01-05  R      N      E     E

Place 0, a place past the last crew, a range that has either as an end or runs backwards, and an
unknown name are all refused. The first wrong value is reported, and nothing else is printed.

### Numbered crews

A roster goes by names only if any crew's name is also a place or a range in it that picks anything
but just that crew. There, every value is a name. So with crews named `2`, `3`, `4` and `5`, `2`
picks the crew named 2, while `1`, `02` and `2-3` are refused. Places still work for crews named `1`,
`2` and `3` in that order, or `101`, `102` and `103`.

### When two names are the same

Two names are the same crew, both in a roster and for `--crew` and `--keep`, if they differ only in:
- case, how an accent is encoded, or no-break spaces around them;
- the kind of i, since `i`, `I`, `ı` and `İ` are one letter, however the dot is encoded;
- the invisible characters U+00AD, U+200B, U+200C, U+200D, U+2060 and U+FEFF, wherever they are.

Accents matter, and a Latin and a Cyrillic A differ. A crew that's given twice is refused, and so is
a name with a control character. Names are always printed and rewritten as you wrote them.
What's ignored here doesn't hide a clash with a place, so `2` with a zero-width space clashes just as
`2` does.

## Moving to the standard pattern

`rewrite` prints the roster with its standard pattern, and with offsets that keep everyone's calendar
as it was. It doesn't change the file, so save its output under a new name.

    $ rota rewrite examples/depot.rota | head -n 6
    # Five crews, a week or so apart.
    pattern 5E 2R (2E 2L 2N 4R)x3
    start 2027-01-04

    crew Alpha 7
    crew Bravo 15

## Exit codes

The exit code is 1 if `check` finds a problem, `stagger` leaves a gap or `same` finds different
rotations, and 2 if the input can't be used. If any output is lost, as on a full disk, it's 101
whatever the answer was, and standard error says `The program couldn't write its standard output.`
A reader that stops early, such as `head`, ends the program with 141 and no message.

## What's proved

These are proved for every input, whenever the program gives an answer. They cover working that
answer out from the roster as it was read.

- **Patterns.** A pattern expands to exactly the days that [its grammar](src/notation.stet) gives
  it. It's refused exactly when it breaks that grammar or has over 3,652,425 days.
- **Rotations.** Two patterns are called the same exactly when one is the other from some starting
  point, and exactly then they have the same standard pattern. The offsets that go with the standard
  pattern change nobody's calendar.
- **Checking.** Every short rest and long run in the cycle, and every gap in the span, is found once
  and with the right numbers, and nothing else is. That includes those that cross from the cycle's
  end to its beginning. A roster passes exactly when its limits and needs are kept on every day,
  past or future. The value of `min-rest` is read as exactly the minutes that it spells.
- **Staggering.** Only offsets change, and never a kept crew's. No other such offsets have less
  shortfall, and ties are broken as described above.
- **Counts.** Each day, every crew is counted once, on its own shift.
- **Picking crews.** You get just the crews that you picked, once each. As long as no two crews have
  the same name, a name picks just its crew, and a place picks the same crew as its name would. If a
  name clashes with the places, only names are accepted.
- **Lost output.** A command exits with 0 or 1 only if the system says that all its output was
  written.

Two more rules are checked on every run, and the program would stop before printing if either
failed. A standard pattern has to expand to the days that it was made from. The text that `rewrite`
or `stagger` prints has to read back with the intended cycle, start date, needs, names and offsets.

## What's only tested

- Reading the command line and a roster's lines is only tested. That includes finding the pattern
  and the value of `min-rest`, deciding when two names are the same, and refusing a name that's
  given twice.
- So is printing the answers, the messages and `--help`, and passing on each command's exit code.
  That includes which day of the cycle a date is in `calendar` and `cover`, and what happens on a
  real full disk or pipe.
- Only tests show that `rewrite` and `stagger` keep the rest of your file as you wrote it, including
  its shift times and limits.
- Only tests show that a standard pattern is written with the right groups, and that one you've
  saved stays the same in later versions.
- Speed is only tested, and so is finishing without a crash, except in reading a pattern.

The tests include generated patterns and rosters, whose answers are compared with those of slow,
plain models. To run the proofs and the tests, use `stet prove --thorough` and
`stet test --thorough --scripts`.
