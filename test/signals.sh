#!/bin/sh
# Stops the built program, $PROGRAM, and its reader with real signals.
set -eu
. "$(dirname "$0")/helpers"

# This reader gives one block, and then waits for the file go, or for 30 s. It ignores SIGTERM.
cat > slow <<'END'
#!/bin/sh
trap '' TERM
printf 'good %d\n%0512dend\n' "$1" 0
touch started
for _ in $(seq 600); do [ -e go ] || sleep 0.05; done
printf 'good %d\n%0512dend\n' $(($1 + 1)) 0
END
chmod +x slow

echo "SIGTERM lets the attempt finish, and the image is sparse"
"$PROGRAM" init long --blocks 2000000 --block-size 512
"$PROGRAM" capture long --stretch 2 --reader ./slow &
eventually test -e started
kill -TERM $!
touch go
wait $! || [ $? = 143 ]
check 0 'confirmed  1/4       0-1' "$PROGRAM" report long
check 0 'missing    0/4       2-1999999' "$PROGRAM" report long
[ "$(stat -c %s long/image)" = 1024000000 ]
[ "$(du -k long/image | cut -f1)" -lt 1024 ]

echo "after SIGKILL the reader holds the lock until it's gone, and its first block isn't lost"
has_unsaved() { "$PROGRAM" report long 2>&1 | grep -q 'yet to save'; }
rm go
"$PROGRAM" capture long --stretch 2 --reader ./slow &
eventually has_unsaved
kill -KILL $!
wait $! || [ $? = 137 ]
check 1 'in use' "$PROGRAM" capture long --passes 0 --reader ./slow
touch go
eventually flock -n long true
check 3 '3 confirmed' "$PROGRAM" capture long --passes 0 --reader ./slow

echo "a reader that hangs is stopped"
check 1 'it took too long' "$PROGRAM" capture long --timeout 200ms --reader sleep
