#!/bin/sh
# A reader for a file or a block device: dd.sh SOURCE FIRST COUNT BLOCK_SIZE
#
# For a tape drive, position the tape once before the loop, as `mt -f "$source" seek "$block"`
# does, and leave out dd's skip and the test below.
set -eu
source=$1 block=$2 end=$(($2 + $3)) size=$4

# In anything else, dd's skip would wear blocks that weren't charged, and land on the wrong one.
if [ ! -f "$source" ] && [ ! -b "$source" ]; then
  echo "dd.sh: can't seek in $source, which isn't a file or a block device" >&2
  exit 1
fi

buffer=$(mktemp)
trap 'rm -f "$buffer"' EXIT
trap 'exit 1' TERM

while [ "$block" -lt "$end" ]; do
  errors=$(LC_ALL=C dd if="$source" bs="$size" skip="$block" count=1 status=none 2>&1 > "$buffer") ||
    case $errors in
      *'error reading'*'Input/output error') ;;
      # An empty drive or a full disk is no fault of the block's, so it has to stop the capture.
      *) echo "$errors" >&2; exit 1 ;;
    esac

  got=$(wc -c < "$buffer")
  if [ "$got" -eq 0 ]; then
    echo "bad $block"
    exit 0
  elif [ "$got" -eq "$size" ]; then
    echo "good $block"
  else
    echo "doubtful $block"
    truncate -s "$size" "$buffer"
  fi
  cat "$buffer"
  echo end
  block=$((block + 1))
done
