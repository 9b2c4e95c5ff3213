#!/bin/sh
# Runs the built program, $PROGRAM, with real scripts that Linux can and can't start.
set -eu
. "$(dirname "$0")/helpers"

echo "a script with Windows line endings, or with no #! line, costs nothing"
cat > first.sh <<'END'
printf 'good 0\nAAend\nbad 1\n'
END
printf '#!/bin/sh\r\necho bad $1\r\n' > crlf.sh
printf 'echo bad $1\n' > bare.sh
chmod +x crlf.sh bare.sh
"$PROGRAM" init reel --blocks 2 --block-size 2 --allowance 2
check 3 '1 confirmed' "$PROGRAM" capture reel --passes 1 --reader sh -- first.sh
check 1 '#!' "$PROGRAM" capture reel --reader ./crlf.sh
check 1 '#!' "$PROGRAM" capture reel --reader ./bare.sh
check 0 'missing    1/2       1' "$PROGRAM" report reel
