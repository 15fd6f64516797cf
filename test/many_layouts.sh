#!/bin/sh
# Tests that explain and suggest stay quick on 2,000 calls with files of up to 4 MiB. Each trace
# keeps as many layouts in play as it can. It runs in an empty folder.
set -eu
. "$(dirname "$0")/helpers.sh"

# The slowest run needs 2 seconds of processor time, or 4 in a quick build. One that simulated each
# layout would need minutes.
ulimit -t 30

# try_mapping MAPPING CALLS COUNT [VOLUME]
# Runs expect_fit with the smallest blocks and the highest inline limit, and then tries a budget.
try_mapping() {
  volume=${4:-1024}
  system="--block-size 512 --inline-limit 496 --placement first-fit --mapping $1"
  expect_fit "$system" "$2" "$3" $volume
  [ "$(wc -l < trace)" -ge 2000 ]

  # No experiment has more than 66 calls.
  "$PROGRAM" suggest --volume $volume --budget 66 < trace | diff next -
}

# Small files leave thousands of layouts for each inline limit, and here 496 lines are telling.
try_mapping extents:3 \
  'format; 496 times append a 1, append b 1, append c 1, read a 0 1, read b 0 1' 3,200
try_mapping extents:3 '1000 times format, append a 512' 1,145,088

# The longest maps, which don't show how many pointers are direct.
try_mapping pointers:12:8 '1000 times format, append a 4194304' 65,604
try_mapping pointers:12:8 'format; 1000 times append a 4194304, remove a' 49,203
try_mapping pointers:12:8 'format; append a 4194304; 1998 times read a 0 4194304' 65,604

# Files in hundreds of pieces, and then a file that fills hundreds of holes at each call.
try_mapping extents:3 \
  'format; 500 times append a 8192, append b 8192; 999 times read a 0 4194304' 1,988
try_mapping chain:8 \
  'format; 660 times append a 6144, append b 6144; remove a; 339 times append c 4000000, remove c' 1,988 8

# The largest append, on the largest volume.
printf 'format -> no traffic\nappend a 72057594037927936 -> read 1, refused: the volume is full\n' |
  "$PROGRAM" explain --volume 4096 > report
grep -q '^Mapping: one of pointers:0..32:4, pointers:0..32:8, extents:1..32 ' report
