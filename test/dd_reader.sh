#!/bin/sh
# Captures real files with the built program, $PROGRAM, and readers/dd.sh.
set -eu
. "$(dirname "$0")/helpers"

echo "a sound source is copied exactly"
head -c 20480 /dev/urandom > source
"$PROGRAM" init whole --blocks 40 --block-size 512
check 0 '40 confirmed' "$PROGRAM" capture whole --stretch 16 --reader "$dd_reader" -- source
cmp source whole/image

echo "a short source leaves a doubtful block and a missing one"
head -c 1200 source > short
"$PROGRAM" init partial --blocks 4 --block-size 512 --allowance 2
check 3 '2 confirmed, 1 doubtful, 1 missing' "$PROGRAM" capture partial --reader "$dd_reader" short
[ "$(echo partial/readings/*)" = 'partial/readings/2.1 partial/readings/2.2' ]
cmp -n 1200 short partial/image

echo "a source that can't be opened costs only one attempt"
"$PROGRAM" init absent --blocks 9 --block-size 512
check 1 'it exited with 1' "$PROGRAM" capture absent --stretch 2 --reader "$dd_reader" nothing
check 0 'missing    0/4       2-8' "$PROGRAM" report absent

echo "dd.sh refuses a source that it can't seek in, such as a tape drive, and reads none of it"
mkfifo stream
exec 7<> stream
head -c 8192 source >&7
"$PROGRAM" init streamed --blocks 4 --block-size 512
check 1 "can't seek" "$PROGRAM" capture streamed --reader "$dd_reader" stream
head -c 512 <&7 | cmp -n 512 - source
exec 7>&-
for device in /dev/zero /dev/null; do
  check 1 "can't seek" "$dd_reader" "$device" 1 1 512
done

echo "the largest blocks"
head -c $((3 << 24)) /dev/urandom > source
"$PROGRAM" init wide --blocks 3 --block-size $((1 << 24))
check 0 '3 confirmed' "$PROGRAM" capture wide --reader "$dd_reader" source
cmp source wide/image
