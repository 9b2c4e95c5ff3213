# Notes

## Rules that must always hold
1. The tape never moves for an attempt that isn't on record, even if the power fails.
2. No block is asked for more often than its allowance.
3. No attempt is spent on a block that's already saved.
4. A block that's reported as confirmed has its bytes safely in the image, and nothing replaces
   them, least of all a doubtful reading.
5. Readings that conflict are all kept, and readings/ only gets what the reader gave.
6. The tool doesn't give up on a block that has allowance left.
7. A block's last attempt is never spent behind another block, where the reader might not reach it.
8. No charge is ever refunded, even if the reader never reached the block, or didn't start.
9. An attempt that's refused for the reader's first line, or for a limit on file size, isn't
   charged and doesn't move the tape.
10. Captures that earlier versions made still open and go on.
11. Choosing never confirms a block, costs an attempt, loses a reading, or changes a block that isn't
    doubtful.
12. Once `choose` has succeeded, each block keeps its choice, through crashes and later captures,
    until another choice or a good reading replaces it.
13. After an interruption, even a power cut, the next `capture` or `choose` recovers unaided. It
    changes no block of the image but those that were waiting to be saved, and leaves each block of
    an interrupted `choose` wholly as it was or wholly as chosen.
14. A run with `--blocks` never charges or asks for a block outside the range, or for a block twice.
15. A run never changes another capture's folder, even one that has taken its own folder's name. The
    one exception is the map of a folder that takes the name just as a command opens the journal,
    which can only be opened by name.
16. Two readers never run at once for one capture. What a reader started counts as part of it.

## Other rules
These are the ones that neither SPEC.md nor README.md gives.

### Planning
- A tape has one block size and a known length. Anything else, such as file marks, is left to the
  reader.
- Without `--blocks`, only the pass over easy stretches asks for several blocks at once. With an
  allowance of 1, every block is asked for alone.
- That pass skips the stretch that begins at a bad or doubtful block, up to the next confirmed one.
- Retries take the blocks with the fewest attempts first.
- If a range has no block to read, `capture` starts no reader, and prints the totals as usual.

### Checks before a charge or a choice
- No attempt is charged unless the disk has room for the most that its readings could take: four
  times their size, 8 KiB a block and 1 MiB. A disk that doesn't give its free space isn't checked.
- Under a limit on file size, no attempt is charged unless one file could hold the whole image, and
  could hold that much room plus twice the map. `choose` needs the same, with 1 MiB as its room.
- No attempt is charged unless the image may be written, and no vote is chosen unless its file in
  votes/ may be.
- A reader's `#!` line is read as Linux reads it: the interpreter's name has to end within 256 bytes,
  and isn't looked for on the PATH.

### Readers and readings
- Doubtful readings that agree don't confirm a block, since a drive can return the same wrong bytes
  every time.
- If a reader fails, the whole blocks that it had printed are saved. Part of a block is dropped.
- A reader that's killed by a signal has exited too, so what it started gets its 10 s. Being stopped
  after those is no failure in itself: the attempt is judged by the reader's exit and the output.
- A reader that times out or outlives the tool gets SIGTERM, and SIGKILL 10 s later. The folder
  stays locked until it's gone. `plan`, `report` and `compare` need no lock.
- If a doubtful reading's name in readings/ is taken by other bytes, `capture` stops until that file
  is moved aside. The reading waits in the journal.

### Recovery
- Readings and choices that had reached the journal are saved by the next `capture` or `choose`, and
  the tape isn't read again for them. That comes first, even with `--passes 0` or a range that runs
  off the tape.
- Until then, or beside a run that's saving, `compare` may say `holds something else`. It warns on
  standard error if the journal has anything waiting.
- Each 4096-byte page of zeros is a hole in recovery's copy of the image.

### The folder
- `init` refuses a folder that already has a map, or anything named image, image.new, readings, votes
  or tally, apart from a tally of 0. A lone map.0 or map.1 counts as a map, unless it's empty. The
  other commands advise `init` only for a folder that has none of those things.
- They call any other folder an unfinished copy, and change nothing, if it has no record to read, if
  its map has fewer records than its tally, or if its tally is missing or has the wrong size. A tally
  that's just illegible counts as 0, and a capture from before tallies needs none. In both cases the
  next `capture` or `choose` writes a true one, whose loss is then noticed.
- An image is only resized if it's empty.

### Choices
- A later doubtful reading of a chosen block isn't written to the image even if the user has blanked
  the block.
- Deleting a reading changes neither the bytes of a vote that stands, nor the attempts that its line
  names.
- If a reading that was chosen by number is deleted, its block `holds something else`.
- When `compare` or `choose` refuses a block, it prints no line for any.

### The command line
- An option that's given twice is named and refused even if its values agree, and nothing changes.
  The reader's arguments, after `--`, pass as they are.
- A number in `--blocks` or `--use` is just digits. However large it is, it isn't malformed, and a
  backward range still exits with 2.
- A range that runs off the tape is refused even with `--passes 0`.

### Memory
- The map takes up to two bytes of memory for each block, and `plan` twice that. A choice adds a
  small entry, whatever the block's size. `compare` and `choose` hold all of one block's readings.
