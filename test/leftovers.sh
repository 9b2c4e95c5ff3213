#!/bin/sh
# Runs the built program, $PROGRAM, with readers that leave something running when they exit.
set -eu
. "$(dirname "$0")/helpers"

echo "a reader that keeps a log through tee loses nothing"
cat > logs.sh <<'END'
exec > >(tee -a raw.log)
for ((b = $1; b < $1 + $2; b++)); do printf 'good %d\n%0*dend\n' $b $3 0; done
END
for _ in 1 2 3 4 5; do
  rm -rf reel
  "$PROGRAM" init reel --blocks 70 --block-size 512
  check 3 '64 confirmed, 0 doubtful, 6 missing (0 out of allowance)' \
    "$PROGRAM" capture reel --blocks 0-63 --reader bash -- logs.sh
done
