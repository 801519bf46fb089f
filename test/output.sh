#!/bin/sh
# Tests what the built program, $PROGRAM, does when its output can't be written at once, or at all.
set -eu

if [ ! -w /dev/full ]; then
  echo 'there is no /dev/full' > "$SKIP_FILE"
  exit 0
fi

cat > covered <<END
pattern 5E 2R
start 2027-01-04
crew Alpha 0
shift E 06:00-14:00
min-rest 11h
max-run 6
need E 1 Mon-Fri
END
{ cat covered; echo 'need N 1'; } > short

# Runs a command, and saves its standard error and then its exit code in the file ending.
run() {
  code=0
  "$PROGRAM" "$@" 2> ending || code=$?
  echo "exit $code" >> ending
}

# Takes the lines that $command should have left there.
expect_ending() {
  printf '%s\n' "$@" | cmp -s - ending || { echo "$command: expected $*, but got: $(cat ending)"; exit 1; }
}

lost="The program couldn't write its standard output."

# Descriptor 3 is a pipe whose reader has already gone.
mkfifo abandoned
: < abandoned &
exec 3> abandoned
wait

# Every command with each of its answers: on a full disk, with no standard output, and with no reader.
for command in --help 'expand E' 'same E E' 'same E L' 'standard E' 'calendar short' 'cover short' \
  'rewrite short' 'check covered' 'check short' 'stagger covered' 'stagger short'; do
  run $command > /dev/full
  expect_ending "$lost" 'exit 101'
  run $command >&-
  expect_ending "$lost" 'exit 101'
  run $command >&3
  expect_ending 'exit 141'
  (trap '' PIPE; run $command >&3)
  expect_ending 'exit 141'
done

# A refusal has no output to lose.
command='check missing'
run $command > /dev/full
expect_ending 'rota: missing: no such file or folder' 'exit 2'

# These answers are too long for a pipe to hold, even once the runtime has grown it to 1 MB.
seq 300000 | sed 's/^/# /' > comments
cat comments covered > long_covered
cat comments short > long_short
sed 's/^pattern.*/pattern (5E 2R)x20000/' short > long_cycle

for command in 'expand 2000000E' 'calendar long_cycle' 'cover long_cycle' 'check long_cycle' \
  'rewrite long_short' 'stagger long_covered' 'stagger long_short'; do
  # A file that fills up partway.
  (ulimit -f 2; run $command > cut_off)
  expect_ending "$lost" 'exit 101'

  # A reader that stops early.
  run $command | head -c 1 > /dev/null
  expect_ending 'exit 141'
done

# A slow reader waits for longer than the 2 seconds that the runtime allows at exit.
for command in 'check long_cycle' 'stagger long_covered'; do
  run $command > whole
  usual=$(cat ending)
  run $command | { sleep 3; cat; } | cmp - whole
  expect_ending "$usual"
done
