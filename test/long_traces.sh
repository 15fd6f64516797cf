#!/bin/sh
# Tests that explain and suggest stay quick on 2,000 calls with files of up to 4 MiB. Each trace
# keeps as many layouts in play as it can. It runs in an empty folder.
set -eu

# The slowest run needs 2 seconds of processor time, or 4 in a quick build. One that simulated each
# layout would need minutes.
ulimit -t 30

# Records a script with this mapping and volume, and checks how many layouts fit its trace.
expect_fit() {
  "$PROGRAM" repeat --block-size 512 --inline-limit 496 --placement first-fit \
    --mapping "$1" --volume "$2" "$3" > trace
  [ "$(wc -l < trace)" -ge 2000 ]
  "$PROGRAM" explain --volume "$2" < trace > report
  grep -q "^Layouts that fit: $4 of" report || { echo "failed with $1: $3"; exit 1; }
  "$PROGRAM" suggest --volume "$2" < trace > next
  grep -q '^format; ' next

  # No experiment has more than 66 calls.
  "$PROGRAM" suggest --volume "$2" --budget 66 < trace | diff next -
}

# Small files leave thousands of layouts for each inline limit, and here 496 lines are telling.
expect_fit extents:3 1024 'format; 496 times append a 1, append b 1, append c 1, read a 0 1, read b 0 1' 3,200
expect_fit extents:3 1024 '1000 times format, append a 512' 1,145,088

# The longest maps, which don't show how many pointers are direct.
expect_fit pointers:12:8 1024 '1000 times format, append a 4194304' 65,604
expect_fit pointers:12:8 1024 'format; 1000 times append a 4194304, remove a' 49,203
expect_fit pointers:12:8 1024 'format; append a 4194304; 1998 times read a 0 4194304' 65,604

# Files in hundreds of pieces, and then a file that fills hundreds of holes at each call.
expect_fit extents:3 1024 'format; 500 times append a 8192, append b 8192; 999 times read a 0 4194304' 1,988
expect_fit chain:8 8 \
  'format; 660 times append a 6144, append b 6144; remove a; 339 times append c 4000000, remove c' 1,988

# The largest append, on the largest volume.
printf 'format -> no traffic\nappend a 72057594037927936 -> read 1, refused: the volume is full\n' |
  "$PROGRAM" explain --volume 4096 > report
grep -q '^Mapping: one of pointers:0..32:4, pointers:0..32:8, extents:1..32 ' report
