# Reviews

## 2027-01-08, at 687cae4

### Bug
**A run can write its readings over another tape's confirmed blocks.** It happens if the folder's
name comes to mean another capture of the same size while an attempt is ending, as when the drive
rewinds.

    head -c 5120 /dev/zero | tr '\0' A > A
    head -c 5120 /dev/zero | tr '\0' B > B
    printf '#!/bin/sh\nreaders/dd.sh "$@"\nsleep 2\n' > rewinds && chmod +x rewinds
    tapesave init a --blocks 10 --block-size 512
    tapesave init b --blocks 10 --block-size 512
    tapesave capture b --reader readers/dd.sh -- B    # 10 confirmed
    ln -s a current
    tapesave capture current --reader ./rewinds -- A &
    sleep 1; ln -sfn b current; wait
    cmp B b/image

- **Right:** b/image still equals B, whether the run on `a` goes on or stops. Nothing replaces a
  confirmed block (NOTES.md, rule 5), and a confirmed block has its bytes in the image (rule 4). That
  run never locked `b`.
- **Seen:** every byte of b/image is `A`. The run exits with 1, and says that its folder was moved
  "so nothing is being saved", and "no such file or folder: missing". `b` still reports 10 confirmed,
  and `capture b` exits with 0 and reads nothing. So tape B's data is gone, with no warning.
- It needs no link. In the same pause, `mv reel first`, a new `init reel` and a capture of B into it
  also leave reel/image full of `A`, with 10 confirmed.

### For the owner to decide
Each of these was seen. The first six are gaps that README.md or NOTES.md names, or follow from one.

1. **Should recovery blank blocks that an older map doesn't know?** Kill a capture as it syncs blocks
   0-1, back up its map and tally, finish it, and put those back. `capture --passes 0` then zeroes the
   saved blocks 2-9, and only says that it's "making a fresh copy". Other runs stop at such bytes.
2. **Should confirmed blocks have checksums?** Copy a folder during a capture, the image first and the
   map an attempt later. The copy ends with 10 confirmed and exit 0, though blocks 0-3 are zeros. So
   does the original, if its image is replaced during the run by a copy from a second earlier.
3. **Should a reader that gives nothing be able to use up a block?** Four runs of `--blocks 2-6` with
   a mistyped source for dd.sh leave block 2 at 4/4 and 3-6 at 3/4, and none was ever read.
4. **May `--blocks` start the reader once for each block?** It does for blocks on their last attempt:
   five starts for 2-6, where the ticket asks for as few as it can. This is NOTES.md's open question.
5. **Is the check for room enough?** If the journal's writes start to fail with "quota exceeded"
   during an attempt, its blocks stay charged, and the readings that it gave after that are lost.
6. **Should a restored backup forget wear?** An older copy of the whole folder plans again blocks
   that the original has confirmed or used up.
7. **Should dd.sh read around the system's cache?** Asked for 32 KiB of a file, it made Linux read
   364 KiB. On a block device, which wasn't tried, that would wear blocks that weren't charged.
8. **Should renaming the folder cost an attempt?** `mv reel first` before the reader has printed
   anything loses that attempt's readings, and they're read again at a second charge.
9. **May image or readings/ be a link to another disk?** Both are refused, with advice about
   package.stet that a user can't follow. For readings/, that comes after a charge. Nothing is lost.

### Tried, with no bug found
- About 600 random tapes against a separate model, mixing `capture`, `--blocks`, `choose` and deleted
  readings, with readers that stop or break. It checked the ranges asked for, the charges, the image,
  readings/, `report` and `compare`.
- 344 kills of `capture` and `choose` at random times, beside 20,000 runs of `report`, `plan` and
  `compare`. A second run beside a killed run's reader.
- One Ctrl-C and two, `--timeout`, nohup, closed or full standard streams, odd ranges, odd folder
  names, `init` over a user's own map.0 and map.1, and a map replaced during a run.
- 16 MiB blocks, 255 attempts, 100,000,000 blocks, 3,000,000 alternately good and bad in one attempt,
  and a vote on 20,000 blocks. The slowest took 15 s.
- Not tried: a real drive, a block device, a power cut, a really full disk, or a second account.
