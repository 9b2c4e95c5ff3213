#!/bin/sh
# Runs the built program, $PROGRAM, in an empty folder.
set -eu

"$PROGRAM" init t --blocks 8 --block-size 512
"$PROGRAM" report t | grep -q '^0 confirmed, 0 doubtful, 8 missing'
