#!/bin/sh
# Runs the built program, $PROGRAM, with real readers, signals and files, in an empty folder.
set -eu
. "$(dirname "$0")/helpers"
dd_reader=$(cd "$(dirname "$0")/../readers" && pwd)/dd.sh

echo "a mistyped reader costs nothing, and a sound source is copied exactly"
head -c 20480 /dev/urandom > source
"$PROGRAM" init whole --blocks 40 --block-size 512
check 1 "the reader can't be run" "$PROGRAM" capture whole --reader ./nothing
check 0 'missing    0/4       0-39' "$PROGRAM" report whole
check 0 '40 confirmed' "$PROGRAM" capture whole --stretch 16 --reader "$dd_reader" -- source
cmp source whole/image

echo "a copy whose map was cut short is refused, with or without its tally"
mkdir partway
cp whole/image whole/map.1 whole/tally partway
head -c 10000 whole/map.0 > partway/map.0
check 1 'unfinished copy' "$PROGRAM" capture partway --reader "$dd_reader" /dev/zero
rm partway/tally
check 1 'unfinished copy' "$PROGRAM" capture partway --reader "$dd_reader" /dev/zero
cmp source partway/image

echo "a short source leaves a doubtful block and a missing one"
head -c 1200 source > short
"$PROGRAM" init partial --blocks 4 --block-size 512 --allowance 2
check 3 '2 confirmed, 1 doubtful, 1 missing' "$PROGRAM" capture partial --reader "$dd_reader" short
[ "$(echo partial/readings/*)" = 'partial/readings/2.1 partial/readings/2.2' ]
cmp -n 1200 short partial/image

echo "a source that can't be opened costs only one attempt"
"$PROGRAM" init absent --blocks 9 --block-size 512
check 1 'it exited with 1' "$PROGRAM" capture absent --stretch 2 --reader "$dd_reader" nothing
check 0 'missing    0/4       2-8' "$PROGRAM" report absent

echo "an image that can't be written, such as a link out of the folder, costs nothing"
mv absent/image elsewhere
ln -s ../elsewhere absent/image
check 1 'denied' "$PROGRAM" capture absent --reader "$dd_reader" source
check 0 'missing    0/4       2-8' "$PROGRAM" report absent

echo "dd.sh refuses a source that it can't seek in, such as a tape drive, and reads none of it"
mkfifo stream
exec 7<> stream
head -c 8192 source >&7
"$PROGRAM" init streamed --blocks 4 --block-size 512
check 1 "can't seek" "$PROGRAM" capture streamed --reader "$dd_reader" stream
head -c 512 <&7 | cmp -n 512 - source
exec 7>&-
for device in /dev/zero /dev/null; do
  check 1 "can't seek" "$dd_reader" "$device" 1 1 512
done

echo "a limit on file size costs no attempt, and a roomy one doesn't stop the capture"
capture_under() (ulimit -f $(($1 / 512)) && "$PROGRAM" capture capped --reader "$dd_reader" sound)
head -c $((4 << 20)) /dev/urandom > sound
"$PROGRAM" init capped --blocks 64 --block-size 65536
for _ in 1 2 3 4; do check 1 limit capture_under $((4 << 20)); done
check 0 'missing    0/4       0-63' "$PROGRAM" report capped
check 0 '64 confirmed' capture_under $((1 << 30))
cmp sound capped/image

echo "init gives the map the umask's permissions, like the other files"
for pair in 002:664 022:644 077:600; do
  (umask "${pair%:*}" && "$PROGRAM" init "$pair" --blocks 1 --block-size 512)
  for name in tally map.0 map.1; do check 0 "${pair#*:}" stat -c %a "$pair/$name"; done
done

# This reader gives one block, and then waits for the file go, or for 30 s. It ignores SIGTERM.
cat > slow <<'END'
#!/bin/sh
trap '' TERM
printf 'good %d\n%0512dend\n' "$1" 0
touch started
for _ in $(seq 600); do [ -e go ] || sleep 0.05; done
printf 'good %d\n%0512dend\n' $(($1 + 1)) 0
END
chmod +x slow

echo "SIGTERM lets the attempt finish, and the image is sparse"
"$PROGRAM" init long --blocks 2000000 --block-size 512
"$PROGRAM" capture long --stretch 2 --reader ./slow &
eventually test -e started
kill -TERM $!
touch go
wait $! || [ $? = 143 ]
check 0 'confirmed  1/4       0-1' "$PROGRAM" report long
check 0 'missing    0/4       2-1999999' "$PROGRAM" report long
[ "$(stat -c %s long/image)" = 1024000000 ]
[ "$(du -k long/image | cut -f1)" -lt 1024 ]

echo "after SIGKILL the reader holds the lock until it's gone, and its first block isn't lost"
has_unsaved() { "$PROGRAM" report long 2>&1 | grep -q 'yet to save'; }
rm go
"$PROGRAM" capture long --stretch 2 --reader ./slow &
eventually has_unsaved
kill -KILL $!
wait $! || [ $? = 137 ]
check 1 'in use' "$PROGRAM" capture long --passes 0 --reader ./slow
touch go
eventually flock -n long true
check 3 '3 confirmed' "$PROGRAM" capture long --passes 0 --reader ./slow

echo "a reader that hangs is stopped"
check 1 'it took too long' "$PROGRAM" capture long --timeout 200ms --reader sleep

echo "the largest blocks"
head -c $((3 << 24)) /dev/urandom > source
"$PROGRAM" init wide --blocks 3 --block-size $((1 << 24))
check 0 '3 confirmed' "$PROGRAM" capture wide --reader "$dd_reader" source
cmp source wide/image
