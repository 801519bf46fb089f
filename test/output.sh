#!/bin/sh
# Tests what the built program, $PROGRAM, does when its output can't be written at once, or at all.
set -eu

if [ ! -w /dev/full ]; then
  echo 'there is no /dev/full' > "$SKIP_FILE"
  exit 0
fi

cat > covered <<END
pattern 5E 2R
start 2027-01-04
crew Alpha 0
shift E 06:00-14:00
min-rest 11h
max-run 6
need E 1 Mon-Fri
END
{ cat covered; echo 'need N 1'; } > short

# Runs a command, and saves its standard error and then its exit code in the file ending.
run() {
  code=0
  "$PROGRAM" "$@" 2> ending || code=$?
  echo "exit $code" >> ending
}

# Takes the lines that $command should have left there.
expect_ending() {
  printf '%s\n' "$@" | cmp -s - ending || { echo "$command: expected $*, but got: $(cat ending)"; exit 1; }
}

lost="The program couldn't write its standard output."

for command in 'stagger covered' 'stagger short' 'check short' 'same E L'; do
  run $command > /dev/full
  expect_ending "$lost" 'exit 101'
done
