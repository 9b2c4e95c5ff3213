#!/bin/sh
# Runs the built program, $PROGRAM, with readers that leave something running when they exit.
set -eu
. "$(dirname "$0")/helpers"

echo "a reader that keeps a log through tee loses nothing"
cat > logs.sh <<'END'
exec > >(tee -a raw.log)
for ((b = $1; b < $1 + $2; b++)); do printf 'good %d\n%0*dend\n' $b $3 0; done
END
for _ in 1 2 3 4 5; do
  rm -rf reel
  "$PROGRAM" init reel --blocks 70 --block-size 512
  check 3 '64 confirmed, 0 doubtful, 6 missing (0 out of allowance)' \
    "$PROGRAM" capture reel --blocks 0-63 --reader bash -- logs.sh
done

echo "whole blocks that arrive after a reader has failed are saved"
cat > breaks.sh <<'END'
(sleep 1; printf 'good %d\n%0512dend\ngood %d\n000' $1 0 $(($1 + 1))) &
exit 7
END
check 1 'exited with 7' "$PROGRAM" capture reel --blocks 64-66 --reader sh -- breaks.sh
check 0 'confirmed  1/4       0-64' "$PROGRAM" report reel
check 0 'missing    1/4       65-66' "$PROGRAM" report reel

echo "so are those that arrive after it has succeeded"
cat > late.sh <<'END'
(sleep 0.3; for b in $(seq $1 $(($1 + $2 - 1))); do printf 'good %d\n%0512dend\n' $b 0; done) &
END
check 0 '70 confirmed' "$PROGRAM" capture reel --reader sh -- late.sh

# Runs a case in the background, in a folder that has a capture of one block. `./give N` prints that
# block after N seconds.
cases=
in_background() {
  (
    cd "$(mktemp -d ./case.XXXXXX)"
    printf '#!/bin/sh\ntouch started; sleep $1; printf "good 0\\nGOODend\\n"\n' > give
    chmod +x give
    "$PROGRAM" init reel --blocks 1 --block-size 4 --allowance 2 2> /dev/null
    "$@"
  ) &
  cases="$cases $!"
}

# Takes the reader's script, the exit code, some text, the block's state and any options.
ends_as() {
  script=$1 exit_code=$2 words=$3 state=$4
  shift 4
  check "$exit_code" "$words" "$PROGRAM" capture reel "$@" --reader bash -- -c "$script"
  check 0 "1 $state" "$PROGRAM" report reel
  flock -n reel true
}

echo "however it was started and however the reader ended, what's printed in time counts"
for start in './give 1 &' 'setsid ./give 1 &' 'set -m; ./give 1 &' '(./give 1 &);' './give 7 &'; do
  in_background ends_as "$start exit 0" 0 '1 confirmed' confirmed
  in_background ends_as "$start exit 7" 1 'exited with 7' confirmed
  in_background ends_as "$start kill -KILL \$\$" 1 'signal 9' confirmed
done

echo "what's left is stopped after 10 s, or at the timeout"
in_background ends_as './give 14 &' 1 'ended too soon' missing
in_background ends_as './give 0; sleep 100 &' 0 '1 confirmed' confirmed
in_background ends_as './give 7 &' 1 'took too long' missing --timeout 1s

echo "the next reader doesn't start beside it, even if it has closed its output"
in_background ends_as \
  'mkdir drive || exit 9; echo bad 0; (sleep 1; rmdir drive) >&- 3>&- &' \
  3 '1 out of allowance' missing

echo "a second Ctrl-C doesn't wait for it"
interrupt_twice() {
  env --default-signal=INT "$PROGRAM" capture reel --reader sh -- -c '(./give 7; touch late) &' &
  eventually test -e started
  kill -INT $!
  sleep 1
  kill -INT $!
  wait $! || [ $? = 130 ]
  eventually flock -n reel true
  [ ! -e late ]
}
in_background interrupt_twice

failures=0
for case in $cases; do wait "$case" || failures=$((failures + 1)); done
[ "$failures" = 0 ]
