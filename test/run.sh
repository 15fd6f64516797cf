#!/bin/sh
# Tests the output and exit codes of the built program, $PROGRAM. It runs in an empty folder.
set -eu

"$PROGRAM" --help | grep -q usage
"$PROGRAM" unseal --block-size 2048 | grep -qx 'Block size: 2048'

code=0
"$PROGRAM" unseal --block-size 1000 2> err || code=$?
[ "$code" = 2 ]
grep -q 'power of two' err
