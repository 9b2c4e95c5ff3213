#!/bin/sh
# Runs the built program, $PROGRAM, with real scripts that Linux can and can't start.
set -eu
. "$(dirname "$0")/helpers"

echo "a mistyped reader costs nothing"
"$PROGRAM" init whole --blocks 40 --block-size 512
check 1 "the reader can't be run" "$PROGRAM" capture whole --reader ./nothing
check 0 'missing    0/4       0-39' "$PROGRAM" report whole

echo "a script with Windows line endings, or with no #! line, costs nothing"
cat > first.sh <<'END'
printf 'good 0\nAAend\nbad 1\n'
END
printf '#!/bin/sh\r\necho bad $1\r\n' > crlf.sh
printf 'echo bad $1\n' > bare.sh
chmod +x crlf.sh bare.sh
"$PROGRAM" init reel --blocks 2 --block-size 2 --allowance 2
check 3 '1 confirmed' "$PROGRAM" capture reel --passes 1 --reader sh -- first.sh
check 1 '#!' "$PROGRAM" capture reel --reader ./crlf.sh
check 1 '#!' "$PROGRAM" capture reel --reader ./bare.sh
check 0 'missing    1/2       1' "$PROGRAM" report reel

mkdir readers folder
PATH=$PATH:$PWD/readers
ln -s readers/my-reader link
ln -s /bin/sh own-sh
ln -s /bin/sh "$(printf 'caf\351')"
ln -s /bin/sh "$(printf 'return\r')"
ln -s nothing dangling
ln -s loop loop
cp /bin/sh unmarked
chmod -x unmarked
mkfifo -m 755 pipe

# Tries a reader that begins with these bytes by its path, by a link and by its name, and checks the
# exit code, some text, and what each try was charged.
try_reader() {
  printf "$1" > readers/my-reader
  chmod +x readers/my-reader
  rm -rf reel
  "$PROGRAM" init reel --blocks 1 --block-size 1 2> /dev/null
  for reader in readers/my-reader ./link my-reader; do
    (check "$2" "$3" "$PROGRAM" capture reel --passes 1 --reader "$reader") || return
  done
  (check 0 "missing    $((3 * $4))/4" "$PROGRAM" report reel)
}

expect() { try_reader "$@" || { printf 'the reader was: %s\n' "$1"; exit 1; }; }
is_refused() { expect "$1" 1 '#!' 0; }
runs() { expect "$1"'\necho bad $1\n' 3 '1 missing' 1; }
keeps_charge() { expect "$1" 1 'the reader failed' 1; }
repeat() { printf "%$2s" '' | tr ' ' "$1"; }

echo "however its #! line is laid out, a script is charged just if its interpreter can be run"
for gap in '' ' \t'; do
  for rest in '' ' -e' '\t-e' '\0junk' " $(repeat ' ' 300)"; do
    for name in /bin/sh own-sh folder/../own-sh 'caf\351' 'return\r'; do
      runs "#!$gap$name$rest"
    done
    for name in /bin/nosuch '/bin/sh\r' /bin/sh/ sh folder unmarked pipe dangling loop; do
      is_refused "#!$gap$name$rest\n"
    done
  done
  for rest in '' '\n/bin/sh\n' '\r\n' '\0/bin/sh\n'; do is_refused "#!$gap$rest"; done
done

echo "text is refused unless #! comes first"
for start in '' '#' '\n#!/bin/sh\n' ' #!/bin/sh\n' '\357\273\277#!/bin/sh\n'; do
  is_refused "$start"
done

echo "only the first 256 bytes count"
runs "#!$(repeat / 247)bin/sh"
is_refused "#!$(repeat / 248)bin/sh\n"
keeps_charge "$(repeat x 255)\0"
is_refused "$(repeat x 256)\0"

echo "any other failure keeps its charge"
for start in '#!/usr/bin/env nosuch\n' '#!/bin/sh -e\r\n' '#!./bare.sh\n' '#!/bin/sh'; do
  keeps_charge "$start"
done
