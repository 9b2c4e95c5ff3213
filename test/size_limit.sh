#!/bin/sh
# Runs the built program, $PROGRAM, under a real limit on file size.
set -eu
. "$(dirname "$0")/helpers"

echo "a limit on file size costs no attempt, and a roomy one doesn't stop the capture"
capture_under() { under_size_limit "$1" "$PROGRAM" capture capped --reader "$dd_reader" sound; }
head -c $((4 << 20)) /dev/urandom > sound
"$PROGRAM" init capped --blocks 64 --block-size 65536
for _ in 1 2 3 4; do check 1 limit capture_under $((4 << 20)); done
check 0 'missing    0/4       0-63' "$PROGRAM" report capped
check 0 '64 confirmed' capture_under $((1 << 30))
cmp sound capped/image
