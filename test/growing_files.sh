#!/bin/sh
# Tests that a call takes explain and suggest no longer as its file grows, where the system itself
# goes straight to the blocks that it needs. It runs in an empty folder.
set -eu

# Each run needs a second or two of processor time. One that went through a file's pieces at each
# call would need minutes.
ulimit -t 30

# Records a script on a system, and checks how many layouts fit its trace.
expect_fit() {
  "$PROGRAM" repeat $1 "$2" > trace
  "$PROGRAM" explain < trace > report || { echo "explain failed with $1: $2"; exit 1; }
  grep -q "^Layouts that fit: $3 of" report || { echo "the count is wrong with $1: $2"; exit 1; }
  "$PROGRAM" suggest < trace > next || { echo "suggest failed with $1: $2"; exit 1; }
  grep -q '^format; ' next
}

# Two logs grow side by side.
expect_fit '--block-size 1024 --mapping pointers:12:4 --placement first-fit' \
  'format; 250000 times append a 1024, append b 1024' 1,988
