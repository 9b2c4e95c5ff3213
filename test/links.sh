#!/bin/sh
# Runs the built program, $PROGRAM, on folders whose files are links.
set -eu
. "$(dirname "$0")/helpers"

echo "an image that can't be written, such as a link out of the folder, costs nothing"
head -c 20480 /dev/urandom > source
"$PROGRAM" init reel --blocks 9 --block-size 512
check 1 'it exited with 1' "$PROGRAM" capture reel --stretch 2 --reader "$dd_reader" nothing
mv reel/image elsewhere
ln -s ../elsewhere reel/image
check 1 'denied' "$PROGRAM" capture reel --reader "$dd_reader" source
check 0 'missing    0/4       2-8' "$PROGRAM" report reel

echo "links that stay inside the folder are followed"
head -c 700 source > short
"$PROGRAM" init linked --blocks 2 --block-size 512
check 3 '1 doubtful' "$PROGRAM" capture linked --passes 1 --reader "$dd_reader" short
mkdir linked/votes
for name in image tally readings votes; do
  mv linked/$name linked/my_$name
  ln -s my_$name linked/$name
done
check 3 '1 doubtful' "$PROGRAM" capture linked --passes 1 --reader "$dd_reader" short
check 0 'holds 1+2 (vote)' "$PROGRAM" choose linked --use vote
check 0 '2 confirmed' "$PROGRAM" capture linked --reader "$dd_reader" source
cmp -n 1024 source linked/my_image
