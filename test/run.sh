#!/bin/sh
# Tests the output and exit codes of the built program, $PROGRAM. It runs in an empty folder.
set -eu

# Runs a command, saves what it prints in the files out and err, and checks its exit code.
expect_exit() {
  expected_code=$1
  shift
  code=0
  "$@" > out 2> err || code=$?
  if [ "$code" != "$expected_code" ]; then
    echo "$*: expected exit code $expected_code, but got $code: $(cat err)"
    exit 1
  fi
}

expect_text() {
  grep -qF -- "$2" "$1" || { echo "expected '$2' in $1, but got: $(cat "$1")"; exit 1; }
}

expect_exit 0 "$PROGRAM" expand '(2E N)x2 R'
expect_text out 'E E N E E N R'

expect_exit 2 "$PROGRAM" expand '(2E'
expect_text err 'never closed'

# The longest cycle that's allowed, through every command. Its only problems are at the join.
longest='4E (R 2E 2L 2N 3R)x365241 8R 3L'
cat > roster <<END
pattern $longest
start 0000-01-01
crew A 0
crew B 9223372036854775807
shift E 06:00-14:00
shift L 14:00-22:00
shift N 22:00-06:00
min-rest 11h
max-run 6
END

expect_exit 0 "$PROGRAM" expand "$longest"
[ "$(wc -w < out)" -eq 3652425 ]

turned='3L 4E (R 2E 2L 2N 3R)x365241 8R'
expect_exit 0 "$PROGRAM" same "$longest" "$turned"
expect_text out 'starts on day 3652423 '

expect_exit 0 "$PROGRAM" standard "$turned"
expect_text out '4E R (2E 2L 2N 4R)x365240 2E 2L 2N 11R 3L'

expect_exit 1 "$PROGRAM" check roster
expect_text out '480 minutes between L on day 3652425 and E on day 1 of the next cycle'
expect_text out '7 days of work from day 3652423 to day 4 of the next cycle'
[ "$(wc -l < out)" -eq 3 ]

"$PROGRAM" cover roster | tail -n 1 > out
expect_text out 'Fri 9999-12-31'

# The longest span has a gap on nearly every day. With needs by weekday, one a day shorter is too long.
{ cat roster; echo 'need N 1'; } > short_of_nights
expect_exit 1 "$PROGRAM" check short_of_nights
tail -n 2 out > last
expect_text last 'Short cover: Fri 9999-12-31 has 0 on N and needs 1.'
expect_text last 'cover for 3,652,425 days'

sed 's/ 8R / 7R /; s/^need.*/need N 1 Sun/' short_of_nights > weekly
expect_exit 2 "$PROGRAM" check weekly
expect_text err 'cover for 25,566,968 days'
[ ! -s out ]

sed "s/^pattern.*/pattern $turned/" roster > before
"$PROGRAM" rewrite before > after
expect_text after 'crew A 3652422'
"$PROGRAM" calendar after | tail -n 1 > out
expect_text out 'Fri 9999-12-31  R'
[ "$("$PROGRAM" calendar before | cksum)" = "$("$PROGRAM" calendar after | cksum)" ]

# 20,000 crews, each named twice, from the last to the first.
{ echo 'pattern E L N R'; echo 'start 2027-01-04'; seq 20000 | sed 's/.*/crew C& &/'; } > crowd
names=$(seq 20000 -1 1 | sed 's/^/--crew=c/')
timeout 60 "$PROGRAM" calendar crowd $names $names > named
tac crowd | "$PROGRAM" calendar - | cmp - named

# The same crews by 20,000 ranges, each of which adds one crew to those before it.
ranges=$(seq 20000 -1 1 | sed 's/.*/--crew=&-20000/')
timeout 60 "$PROGRAM" calendar crowd $ranges | cmp - named

# Of 200,000 numbered crews, only the last has a name that clashes with a place.
{ head -n 2 crowd; seq 199999 | sed 's/.*/crew & 0/'; echo 'crew 01 0'; } > numbered
expect_exit 2 timeout 60 "$PROGRAM" calendar numbered --crew 01 --crew 1-2
expect_text err "no crew named 1-2, and places can't be used"

# Staggers crews that all start at offset 0. It takes a pattern, a need and the offsets to expect.
expect_staggered() {
  { echo "pattern $1"; echo 'start 2027-01-04'; echo "need $2"; } > bunched
  cp bunched spread
  for offset in $3; do
    echo "crew C$offset 0" >> bunched
    echo "crew C$offset $offset" >> spread
  done
  expect_exit 0 timeout 60 "$PROGRAM" stagger bunched
  cmp out spread
}

# The last two have exactly 10,000,000,000 choices, and the last is the largest search there is.
expect_staggered '7E 7L 7N 21R' 'N 1' '0 7 14 21 28 35'
expect_staggered '17E 67R' 'E 1' '0 16 33 50 67'
expect_staggered 'E 9R' 'E 1' '0 1 2 3 4 5 6 7 8 9'
expect_staggered '20E 80R' 'E 1 Mon-Fri' '0 20 40 60 80'

# There's no limit on the crews that are kept, or on those of a one-day cycle.
{ cat crowd; echo 'crew Free 0'; echo 'need E 999'; } > one_free
expect_exit 0 timeout 60 "$PROGRAM" stagger one_free $(seq 20000 | sed 's/^/--keep=c/')
cmp out one_free
expect_exit 0 timeout 60 "$PROGRAM" stagger one_free --keep 1-20000
cmp out one_free

{ echo 'pattern E'; echo 'start 2027-01-04'; echo 'need L 2'; seq 200000 | sed 's/.*/crew C& &/'; } > daily
expect_exit 1 timeout 60 "$PROGRAM" stagger daily
expect_text err 'the least shortfall is 2'
cmp out daily

# A short pattern for 2,621,436 days, whose standard pattern has hardly any groups.
nested=N
for _ in $(seq 19); do nested="R E ($nested)x2 L R"; done
expect_exit 0 timeout 60 "$PROGRAM" standard "$nested"
expect_text out 'E 2N L 2R E 2N L R L 2R E R E 2N'
