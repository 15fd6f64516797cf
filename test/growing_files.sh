#!/bin/sh
# Tests that a call takes explain and suggest no longer as its file grows, where the system itself
# goes straight to the blocks that it needs. It runs in an empty folder.
set -eu
. "$(dirname "$0")/helpers.sh"

# Each run needs a second or two of processor time. One that went through a file's pieces at each
# call would take from twenty seconds to minutes.
ulimit -t 15

# Two logs grow side by side.
expect_fit '--block-size 1024 --mapping pointers:12:4 --placement first-fit' \
  'format; 250000 times append a 1024, append b 1024' 1,988

# Each kind of call, at each end and in the middle of files that are in very many pieces. The sizes
# are large enough to show nothing of the inline limit, and no hole shows the placement.
system='--block-size 512 --mapping pointers:0:8 --placement next-fit'
grown='150000 times append a 512, append b 512'
expect_fit "$system" "$grown; 150000 times read a 0 1, read b 511 2" 1,988
expect_fit "$system" "$grown; 150000 times read a 38400000 1, read b 38399999 1500" 1,988
expect_fit "$system" "$grown; 150000 times read a 76799999 9, read b 76800000 1" 1,988
expect_fit "$system" "$grown; 150000 times append a 1, append b 0" 1,988

# Writes that begin and end inside blocks, on more files, and a file that only its map breaks up.
expect_fit '--block-size 2048 --mapping pointers:32:4 --placement best-fit' \
  '150000 times append a 2500, append b 700, append c 2049' 1,988
expect_fit '--block-size 512 --mapping pointers:5:4 --placement worst-fit' \
  '1000000 times append a 1000' 1,988
