#!/bin/sh
# Tests that a volume with many holes stays quick to use, for each policy and each kind of call. It
# runs in an empty folder.
set -eu

# Each run needs a few seconds of processor time. One that went through all the holes for each call
# or each block would need minutes.
ulimit -t 40

# Runs a script, and checks its exit code and how many calls it made, with the `format` that
# comes first. Pointers are the one scheme in which a call doesn't have to walk a file's map
# from its start.
expect_run() {
  code=0
  "$PROGRAM" repeat --block-size 1024 --mapping pointers:12:4 --placement "$1" "$2" > "$1" || code=$?
  [ "$code" = "$3" ] && [ "$(wc -l < "$1")" = "$4" ] || { echo "failed with $1: $2"; exit 1; }
}

# Two files grow in turns until they nearly fill the default volume, and then both are removed.
expect_run first-fit '500000 times append a 1024, append b 1024; remove a; remove b' 0 1000003

# This leaves 400,000 holes of one block. Each kind of call then has to cope with them alone.
aged='400000 times append a 1024, append b 1024; remove a'
try_policy() {
  # Calls that need no space, and then files that are too long for any of the holes.
  expect_run "$1" "$aged; 400000 times read b 0 1; 300000 times append c 2048, remove c" 0 1800002

  # One file takes all the space at the end and some of the holes, and another fills holes one by one.
  expect_run "$1" "$aged; append c 400000000; 200000 times append d 1024; remove b" 0 1000004

  # A call that takes every hole before it's refused.
  expect_run "$1" "$aged; append c 2000000000" 1 800003
}

jobs=
for policy in first-fit next-fit best-fit worst-fit; do
  try_policy $policy &
  jobs="$jobs $!"
done

status=0
for job in $jobs; do wait "$job" || status=1; done
exit $status
