#!/bin/sh
# Runs the built program, $PROGRAM, on folders that are shared or copied.
set -eu
. "$(dirname "$0")/helpers"

echo "init gives the map the umask's permissions, like the other files"
for pair in 002:664 022:644 077:600; do
  (umask "${pair%:*}" && "$PROGRAM" init "$pair" --blocks 1 --block-size 512)
  for name in tally map.0 map.1; do check 0 "${pair#*:}" stat -c %a "$pair/$name"; done
done

echo "a copy whose map was cut short is refused, with or without its tally"
head -c 20480 /dev/urandom > source
"$PROGRAM" init whole --blocks 40 --block-size 512
check 0 '40 confirmed' "$PROGRAM" capture whole --stretch 16 --reader "$dd_reader" source
mkdir partway
cp whole/image whole/map.1 whole/tally partway
head -c 10000 whole/map.0 > partway/map.0
check 1 'unfinished copy' "$PROGRAM" capture partway --reader "$dd_reader" /dev/zero
rm partway/tally
check 1 'unfinished copy' "$PROGRAM" capture partway --reader "$dd_reader" /dev/zero
cmp source partway/image
