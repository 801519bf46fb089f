# Four crews, whose offsets leave gaps.
pattern 2E 2L 2N 2R
start 2027-01-04

crew Alpha 0
crew Bravo 1
crew Cedar -3
crew Delta 3

need E 1
need L 1
need N 1

shift E 06:00-14:00
shift L 14:00-22:00
shift N 22:00-06:00

min-rest 11h
max-run 6
