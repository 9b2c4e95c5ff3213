#!/bin/sh
# Captures one range at a time with the built program, $PROGRAM, and a real reader.
set -eu
. "$(dirname "$0")/helpers"

# Its first argument has a letter for each block: g is good, b bad and d doubtful. After a capital,
# it stops.
cat > drive.sh <<'END'
printf '%s+%s,' "$2" "$3" >> asked
for block in $(seq "$2" $(($2 + $3 - 1))); do
  fate=$(echo "$1" | cut -c $((block + 1)))
  case $fate in
    g) printf 'good %d\nGOODend\n' "$block" ;;
    d|D) printf 'doubtful %d\nG??Dend\n' "$block" ;;
    *) printf 'bad %d\n' "$block" ;;
  esac
  case $fate in B|D) exit 0 ;; esac
done
END

same() { [ "$1" = "$2" ] || { echo "expected '$1', but got '$2'" && exit 1; }; }

# Takes the blocks' letters and any options. Prints the totals, the exit code and what was asked for.
capture() {
  fates=$1 code=0
  shift
  : > asked
  totals=$("$PROGRAM" capture reel "$@" --reader sh -- drive.sh "$fates") || code=$?
  echo "$totals|$code|$(cat asked)"
}

echo "each run goes over its range once, whatever the reader makes of it"
"$PROGRAM" init reel --blocks 10 --block-size 4 --allowance 6
same '0 confirmed, 0 doubtful, 10 missing (0 out of allowance)|3|2+3,5+2,' \
  "$(capture ggbbbbbggg --blocks 2-6 --stretch 3)"
same '1 confirmed, 1 doubtful, 8 missing (0 out of allowance)|3|2+5,' \
  "$(capture gggDgggggg --blocks 2-6)"
same '3 confirmed, 1 doubtful, 6 missing (0 out of allowance)|3|3+4,7+2,' \
  "$(capture gggBgggggg --blocks 3-8 --stretch 4 --passes 5)"
same 'state      attempts  blocks
missing    0/6       0-1
confirmed  2/6       2
doubtful   3/6       3
missing    3/6       4-6
confirmed  1/6       7-8
missing    0/6       9
3 confirmed, 1 doubtful, 6 missing (0 out of allowance)' "$("$PROGRAM" report reel)"

echo "a run without a range goes on from the map"
same '10 confirmed, 0 doubtful, 0 missing (0 out of allowance)|0|0+2,9+1,3+1,4+1,5+1,6+1,' \
  "$(capture gggggggggg)"

echo "a long range at the end of a long tape"
cat > fast.sh <<'END'
seq -f 'good %.0f' "$1" $(($1 + $2 - 1)) | sed 'aGOODend'
END
"$PROGRAM" init long --blocks 2000000 --block-size 4
check 3 '100000 confirmed' \
  "$PROGRAM" capture long --blocks 1900000-1999999 --stretch 10000 --reader sh fast.sh
check 0 'confirmed  1/4       1900000-1999999' "$PROGRAM" report long
