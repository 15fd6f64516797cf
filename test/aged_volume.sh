#!/bin/sh
# Tests that a volume with many holes stays quick to use. It runs in an empty folder.
set -eu

# Each run needs a few seconds of processor time. One that went through all the holes for each call
# or each block would need minutes.
ulimit -t 40

# Two files grow in turns until they nearly fill the default volume, and then both are removed.
"$PROGRAM" repeat --block-size 1024 --mapping pointers:12:4 --placement first-fit \
  '500000 times append a 1024, append b 1024; remove a; remove b' > out
[ "$(wc -l < out)" = 1000002 ]
