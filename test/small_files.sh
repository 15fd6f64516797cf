#!/bin/sh
# Tests that a call which touches only a record is quick for explain and suggest, however many
# layouts still fit. It runs in an empty folder.
set -eu

# Each run needs a second or two of processor time. One that tried each call on each layout would
# take a minute or more.
ulimit -t 15

# Records a script, and checks how many layouts fit its trace.
expect_fit() {
  "$PROGRAM" repeat --block-size 4096 --inline-limit 60 --mapping pointers:12:4 \
    --placement first-fit "$1" > trace
  "$PROGRAM" explain < trace > report || { echo "explain failed with $1"; exit 1; }
  grep -q "^Layouts that fit: $2 of" report || { echo "the count is wrong with $1"; exit 1; }
  "$PROGRAM" suggest < trace > next || { echo "suggest failed with $1"; exit 1; }
  grep -q '^format; ' next
}

# A lock file is made and removed.
expect_fit 'format; 500000 times append a 6, remove a' 1,571,200
