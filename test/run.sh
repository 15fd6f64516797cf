#!/bin/sh
# Tests the output and exit codes of the built program, $PROGRAM. It runs in an empty folder.
set -eu

"$PROGRAM" --help | grep -q usage

code=0
"$PROGRAM" unseal --block-size 1000 2> err || code=$?
[ "$code" = 2 ]
grep -q 'power of two' err

# Probes a system, and compares the exact findings with its hidden settings.
expect_exact() {
  "$PROGRAM" unseal "$@" > hidden
  "$PROGRAM" probe "$@" | sed -n 's/: exactly \([^ ]*\) .*/: \1/p' > found
  diff hidden found || { echo "the findings are wrong for $*"; exit 1; }
}

for seed in $(seq 1 200); do expect_exact --seed "$seed"; done

# This layout needs the largest experiment, which is a file of 514 MiB.
expect_exact --block-size 65536 --mapping pointers:32:8 --volume 515

# Runs what suggest prints until it prints nothing, and compares the findings in the same way.
for seed in $(seq 1 20); do
  : > trace
  for _ in $(seq 1 19); do
    calls=$("$PROGRAM" suggest < trace)
    [ -n "$calls" ] || break
    "$PROGRAM" repeat --seed "$seed" "$calls" >> trace
  done

  "$PROGRAM" unseal --seed "$seed" > hidden
  "$PROGRAM" explain < trace | sed -n 's/: exactly \([^ ]*\) .*/: \1/p' > found
  diff hidden found || { echo "the suggestions didn't settle seed $seed"; exit 1; }
done

# With 4 extents in a record, experiments of 10 calls are enough, though one is cut from 66.
: > trace
for _ in $(seq 1 40); do
  calls=$("$PROGRAM" suggest --budget 10 < trace)
  [ -n "$calls" ] || break
  "$PROGRAM" repeat --block-size 4096 --mapping extents:4 "$calls" > out
  [ "$(wc -l < out)" -le 10 ]
  cat out >> trace
done

"$PROGRAM" explain < trace | grep -q '^Layouts that fit: 1 of'

# The largest file: one that nearly fills the largest volume with the smallest blocks.
for mapping in chain:8 extents:1; do
  "$PROGRAM" repeat --volume 4096 --block-size 512 --mapping "$mapping" \
    'append a 4200000000; read a 4199999999 1; remove a' > out
  [ "$(wc -l < out)" = 4 ]
done

code=0
"$PROGRAM" repeat --volume 4096 --block-size 1024 --mapping pointers:0:4 \
  'append a 72057594037927936' > out || code=$?
[ "$code" = 1 ]
grep -q 'the volume is full' out
