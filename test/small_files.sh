#!/bin/sh
# Tests that a call which touches only a record is quick for explain and suggest, however many
# layouts still fit. It runs in an empty folder.
set -eu
. "$(dirname "$0")/helpers.sh"

# Each run needs a second or two of processor time. One that tried each call on each layout would
# take a minute or more.
ulimit -t 15

system='--block-size 4096 --inline-limit 60 --mapping pointers:12:4 --placement first-fit'

# A lock file is made and removed.
expect_fit "$system" 'format; 500000 times append a 6, remove a' 1,571,200

# Every other call that stays in a record, with and without a `format` between them.
expect_fit "$system" \
  '100000 times append a 0, append a 20, append b 60, read a 1 9, remove a, remove b' 1,398,400
expect_fit "$system" '300000 times format, append a 6' 1,571,200

# The same once blocks have been used, and calls that move none of a larger file's bytes.
expect_fit "$system" 'append b 512; 300000 times append a 6, remove a' 1,131,264
expect_fit "$system" 'append b 512; 300000 times format, append a 6' 1,131,264
expect_fit "$system" 'append b 512; 200000 times append b 0, read b 512 1, read b 0 0' 1,145,088

# Many runs of `repeat`, each of which looks for a file that's missing.
for call in 'read a 0 1' 'remove a'; do
  run=$("$PROGRAM" repeat "$call") || [ $? = 1 ]
  yes "$run" | head -n 600000 > trace
  check_trace "$call" 1,590,400
done
