#!/bin/sh
# Compares and chooses with the built program, $PROGRAM, on a real disk.
set -eu
. "$(dirname "$0")/helpers"

# This reader gives the blocks of the file source as doubtful, with the byte at offset $1 spoiled.
cat > worn <<'END'
#!/bin/sh
for block in $(seq "$2" $(($2 + $3 - 1))); do
  dd if=source of=block bs="$4" skip="$block" count=1 status=none
  printf '#' | dd of=block bs=1 seek="$1" conv=notrunc status=none
  echo "doubtful $block" && cat block && echo end
done
END
chmod +x worn

# Takes a folder, a number of blocks and their size, and reads each block three times.
read_thrice() {
  base64 /dev/urandom | head -c $(($2 * $3)) > source
  "$PROGRAM" init "$1" --blocks "$2" --block-size "$3"
  for offset in 0 1 $(($3 - 1)); do
    check 3 "$2 doubtful" "$PROGRAM" capture "$1" --passes 1 --reader ./worn "$offset"
  done
}

echo "a vote mends what no reading has right, and leaves a shared folder shared"
umask 002
read_thrice reel 3 512
cp -r reel/readings as_read
check 0 '2: readings 1 2 3; differ at 0-1,511; holds 1+2+3 (vote)' "$PROGRAM" choose reel --use vote
cmp source reel/image
diff -r as_read reel/readings
check 0 775 stat -c %a reel/votes
for name in image map.0 map.1 tally votes/0; do check 0 664 stat -c %a "reel/$name"; done

echo "choices survive a copy of the folder"
check 0 'holds 1 (chosen)' "$PROGRAM" choose reel --blocks 2 --use 1
cp -r reel handed_on
check 3 '3 out of allowance' "$PROGRAM" capture handed_on --reader ./worn 7
cmp reel/image handed_on/image
check 0 'holds 1+2+3 (vote)' "$PROGRAM" compare handed_on --blocks 1
check 0 'holds 1 (chosen)' "$PROGRAM" compare handed_on --blocks 2

echo "the largest blocks are set one at a time, but none is set if the last is refused"
read_thrice wide 2 $((1 << 24))
mv wide/readings/1.1 aside
check 1 'block 1' "$PROGRAM" choose wide --use 1
check 0 'differ at 0-1,16777215; holds 3 (latest)' "$PROGRAM" compare wide --blocks 0
mv aside wide/readings/1.1
check 0 '1: readings' "$PROGRAM" choose wide --use vote
cmp source wide/image

echo "a limit on file size that's below the image's is named, and tears no block"
check 1 limit under_size_limit $((24 << 20)) "$PROGRAM" choose wide --use 1
cmp source wide/image
