# Five crews, a week or so apart.
pattern (2E 2L 2N 4R)x3 5E 2R
start 2027-01-04

crew Alpha 0
crew Bravo 8
crew Cedar 16
crew Delta 24
crew Echo 32

shift E 06:00-14:00
shift L 14:00-22:00
shift N 22:00-06:00

min-rest 11h
max-run 6
