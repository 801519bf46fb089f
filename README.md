# rota

Expands, checks and compares the repeating shift patterns of train crews. Build it with
`stet release -o out/rota`, and put out/ on your PATH.

## Patterns

A pattern counts early (E), late (L), night (N) and rest (R) days. `(…)x3` repeats a group, and
groups may nest.

    $ rota expand '(2E N)x2 3R'
    E E N E E N R R R

    $ rota same '2E 2L 4R' 'L 4R 2E L'
    The same rotation: the second starts on day 4 of the first.

    $ rota standard '(2E 2L 2N 4R)x3 5E 2R'
    5E 2R (2E 2L 2N 4R)x3
    It starts on day 31 of the given pattern.

The standard pattern is the rotation written out once, from the day that puts its letters first in
alphabetical order. Repeats are grouped from left to right, so it's compact but not always the
shortest possible. That's quick even for decades, but centuries of days with no regular repeats
take from seconds to hours.

## Rosters

The other commands read a file such as [examples/depot.rota](examples/depot.rota), or standard input
for `-`. Its lines may be in any order, and `#` begins a comment.

| Line | Meaning |
|-|-|
| `pattern 2E 2L 2N 4R` | The rotation. |
| `start 2027-01-04` | The date on which a crew with offset 0 works day 1. |
| `crew Bravo 8` | A one-word name and an offset. Bravo is 8 days ahead, so it works day 9 on the start date. A negative offset puts a crew behind. |
| `shift N 22:00-06:00` | A shift starts on its own day, and ends on the next if its end isn't after its start. An end may be 24:00. |
| `min-rest 11h` | The least rest allowed between shifts, as `11h`, `11h30m` or `690m`. |
| `max-run 6` | The most working days allowed in a row. |

Only `check` needs the last three, with a `shift` line for each shift that the pattern uses. It goes
by the clock times as written, and doesn't allow for the clocks changing in spring and autumn.

`calendar` shows who works what, and `cover` counts the crews on each shift. Both show one cycle
from the start date, unless you give `--from` or `--days`. `calendar --crew NAME` shows one crew.

    $ rota calendar examples/depot.rota --days 3
    Date            Alpha  Bravo  Cedar  Delta  Echo
    Mon 2027-01-04  E      R      R      N      E
    Tue 2027-01-05  E      R      R      N      E
    Wed 2027-01-06  L      E      R      R      E

    $ rota cover examples/depot.rota --from 2027-01-05 --days 2
    Date            Early  Late  Night  Rest
    Tue 2027-01-05      2     0      1     2
    Wed 2027-01-06      2     1      0     2

`check` finds short rests and long runs. Every crew works the whole cycle, so each meets them all.

    $ rota check examples/depot.rota
    0 problems in 37 days (rests of at least 660 minutes, runs of at most 6 days).

    $ sed 's/^pattern.*/pattern 4E 2R 3L/' examples/depot.rota | rota check -
    Short rest: 480 minutes between L on day 9 and E on day 1 of the next cycle.
    Long run: 7 days of work from day 7 to day 4 of the next cycle.
    2 problems in 9 days (rests of at least 660 minutes, runs of at most 6 days).

`rewrite` prints the roster with its standard pattern, and with offsets that keep everyone's calendar
as it was. It doesn't change the file, so save its output under a new name.

    $ rota rewrite examples/depot.rota | head -n 6
    # Five crews, a week or so apart.
    pattern 5E 2R (2E 2L 2N 4R)x3
    start 2027-01-04

    crew Alpha 7
    crew Bravo 15

The exit code is 1 if `check` finds a problem or `same` finds different rotations, and 2 if the
input can't be used.

## What's proved

These hold for every expanded cycle, whenever the program gives an answer:

- Each short rest that's found is real and has the right minutes. After any other shift of the
  cycle, no later shift starts too soon, even past midnight or across the join.
- Each long run that's found is real and has its full length, and none is missed. If none is found,
  nobody ever works more days in a row than the limit.
- Two cycles are called the same exactly when one gives the other's calendar from some starting
  point, and the day that's found is such a point.
- The standard cycle and its adjusted offsets give each crew the same duty on every day.
- Each day's counts match the crews' own duties, and add up to the number of crews.

Checked on every run: a compact pattern reads back as the days that it was made from.

Only tested: reading patterns and roster files, turning dates into days, all that's printed
(including the rewritten file), that no problem is listed twice, that a rotation has just one
standard pattern, and that the program finishes without crashing.
