#!/bin/sh
# Gives a folder's name to another capture while the built program, $PROGRAM, is running in it.
set -eu
. "$(dirname "$0")/helpers"
cp "$dd_reader" .

for tape in A B; do head -c 5120 /dev/zero | tr '\0' $tape > $tape; done

# This reads tape A, and runs its first argument once the last block is in the journal.
cat > rewinds <<'END'
#!/bin/sh
./dd.sh A "$2" "$3" "$4"
for _ in $(seq 600); do
  if "$PROGRAM" report current 2>&1 | grep -q 'yet to save them: 10'; then break; fi
  sleep 0.05
done
sh -c "$1"
sleep 0.1
END
chmod +x rewinds

# Takes the commands that make `current` mean the folder a, and then the folder b.
capture_while_moving() {
  rm -rf a b current
  for folder in a b; do "$PROGRAM" init $folder --blocks 10 --block-size 512; done
  check 0 '10 confirmed' "$PROGRAM" capture b --reader ./dd.sh B
  sums=$(cd b && cksum -- *)
  sh -c "$1"
  check 1 moved "$PROGRAM" capture current --reader ./rewinds "$2"
  cmp B current/image
  [ "$(cd current && cksum -- *)" = "$sums" ]
  check 0 '10 confirmed' "$PROGRAM" capture a --passes 0 --reader ./dd.sh A
  cmp A a/image
}

echo "a link that's pointed at another capture doesn't take the run there"
capture_while_moving 'ln -s a current' 'ln -sfn b current'

echo "nor does giving the folder's name to another capture"
capture_while_moving 'mv a current' 'mv current a && mv b current'
