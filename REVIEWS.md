# Reviews
Each review describes the commit that it names. The three bugs below have since been fixed, as have
recovery's blanking of blocks and the repeated `--blocks`. NOTES.md has today's rules.

## 2027-01-08, at 687cae4

### Bug
**A run can write its readings over another tape's confirmed blocks.** It happens if the folder's
name comes to mean another capture of the same size while an attempt is ending, as when the drive
rewinds.

    head -c 5120 /dev/zero | tr '\0' A > A
    head -c 5120 /dev/zero | tr '\0' B > B
    printf '#!/bin/sh\nreaders/dd.sh "$@"\nsleep 2\n' > rewinds && chmod +x rewinds
    tapesave init a --blocks 10 --block-size 512
    tapesave init b --blocks 10 --block-size 512
    tapesave capture b --reader readers/dd.sh -- B    # 10 confirmed
    ln -s a current
    tapesave capture current --reader ./rewinds -- A &
    sleep 1; ln -sfn b current; wait
    cmp B b/image

- **Right:** b/image still equals B, whether the run on `a` goes on or stops. Nothing replaces a
  confirmed block (NOTES.md, rule 5), and a confirmed block has its bytes in the image (rule 4). That
  run never locked `b`.
- **Seen:** every byte of b/image is `A`. The run exits with 1, and says that its folder was moved
  "so nothing is being saved", and "no such file or folder: missing". `b` still reports 10 confirmed,
  and `capture b` exits with 0 and reads nothing. So tape B's data is gone, with no warning.
- It needs no link. In the same pause, `mv reel first`, a new `init reel` and a capture of B into it
  also leave reel/image full of `A`, with 10 confirmed.

### For the owner to decide
Each of these was seen. The first six are gaps that README.md or NOTES.md names, or follow from one.

1. **Should recovery blank blocks that an older map doesn't know?** Kill a capture as it syncs blocks
   0-1, back up its map and tally, finish it, and put those back. `capture --passes 0` then zeroes the
   saved blocks 2-9, and only says that it's "making a fresh copy". Other runs stop at such bytes.
2. **Should confirmed blocks have checksums?** Copy a folder during a capture, the image first and the
   map an attempt later. The copy ends with 10 confirmed and exit 0, though blocks 0-3 are zeros. So
   does the original, if its image is replaced during the run by a copy from a second earlier.
3. **Should a reader that gives nothing be able to use up a block?** Four runs of `--blocks 2-6` with
   a mistyped source for dd.sh leave block 2 at 4/4 and 3-6 at 3/4, and none was ever read.
4. **May `--blocks` start the reader once for each block?** It does for blocks on their last attempt:
   five starts for 2-6, where the ticket asks for as few as it can. This is NOTES.md's open question.
5. **Is the check for room enough?** If the journal's writes start to fail with "quota exceeded"
   during an attempt, its blocks stay charged, and the readings that it gave after that are lost.
6. **Should a restored backup forget wear?** An older copy of the whole folder plans again blocks
   that the original has confirmed or used up.
7. **Should dd.sh read around the system's cache?** Asked for 32 KiB of a file, it made Linux read
   364 KiB. On a block device, which wasn't tried, that would wear blocks that weren't charged.
8. **Should renaming the folder cost an attempt?** `mv reel first` before the reader has printed
   anything loses that attempt's readings, and they're read again at a second charge.
9. **May image or readings/ be a link to another disk?** Both are refused, with advice about
   package.stet that a user can't follow. For readings/, that comes after a charge. Nothing is lost.

### Tried, with no bug found
- About 600 random tapes against a separate model, mixing `capture`, `--blocks`, `choose` and deleted
  readings, with readers that stop or break. It checked the ranges asked for, the charges, the image,
  readings/, `report` and `compare`.
- 344 kills of `capture` and `choose` at random times, beside 20,000 runs of `report`, `plan` and
  `compare`. A second run beside a killed run's reader.
- One Ctrl-C and two, `--timeout`, nohup, closed or full standard streams, odd ranges, odd folder
  names, `init` over a user's own map.0 and map.1, and a map replaced during a run.
- 16 MiB blocks, 255 attempts, 100,000,000 blocks, 3,000,000 alternately good and bad in one attempt,
  and a vote on 20,000 blocks. The slowest took 15 s.
- Not tried: a real drive, a block device, a power cut, a really full disk, or a second account.

## 2027-01-08, at 9980561
This one looked where the review above didn't. The code is the same, so that review's bug is open.

### Bugs
**1. A reader that logs its output with bash's `exec > >(tee …)` loses readings that were paid for.**
This one stands for a sound tape:

    cat > logs <<'END'
    #!/bin/bash
    exec > >(tee -a raw.log)
    for ((b = $1; b < $1 + $2; b++)); do printf 'good %d\n%0*dend\n' $b $3 0; done
    END
    chmod +x logs
    tapesave init reel --blocks 64 --block-size 512
    tapesave capture reel --reader ./logs

- **Right:** 64 confirmed, and exit 0. The reader prints every block and exits with 0, which is all
  that README.md asks, and NOTES.md says that whole blocks which it printed are saved even if it
  fails. `./logs 0 64 512 | cksum` got the whole output in 100 tries of 100.
- **Seen:** exit 1, with "the reader failed on 0-63: its output ended too soon". All 64 blocks were
  charged and none was saved, in 119 tries of 120. Running it again until it stopped failing left 62
  to 64 blocks missing and out of allowance. Without the `exec` line, all 64 are confirmed.
- It depends on timing, and a slower reader loses less. With `readers/dd.sh "$@"` for the loop, and
  64 blocks of 65536 bytes, it didn't fail on a fast disk. With each sync delayed by 20 ms, to stand
  for a hard disk, it failed in 10 tries of 10. `readers/dd.sh "$@" | tee -a raw.log` never failed.
  To delay the syncs, run `capture` under:

      strace -f -b execve -o /dev/null -e inject=fsync,fdatasync:delay_exit=20000

**2. A whole capture is refused as an unfinished copy, if a version from before tallies finished it
after this one had opened it.** `old` is the program as built at c377001.

    head -c 4259840 /dev/urandom > tape
    old init reel --blocks 65 --block-size 65536
    tapesave capture reel --blocks 0 --reader readers/dd.sh -- tape
    old capture reel --reader readers/dd.sh -- tape    # 65 confirmed, and the image equals tape
    tapesave report reel

- **Right:** 65 confirmed, as `old report reel` says. Captures that earlier versions made still open
  and go on (rule 10), and this one has lost nothing.
- **Seen:** `report`, `plan`, `compare`, `choose` and `capture` all refuse it: "the map has lost its
  end or its tally, as in an unfinished copy of the folder".
- It's minor. No data is lost, and NOTES.md's override of the tally opens the folder.

### For the owner to decide
Each of these was seen. Failures of the disk were injected with strace.

1. **Should recovery blank a block that was mended by hand?** Write bytes, say from a second copy of
   the tape, into a block that's missing and out of allowance. Runs leave them alone, until one is
   killed as it syncs the image. The next then zeroes them with no warning. This is question 1 above,
   but it needs no older map.
2. **May a reader ask for a password?** One that reads the terminal, as sudo or ssh would, is stopped
   with "it tried to use the terminal", and its stretch stays charged. So is one that only prints
   progress, under `stty tostop`. README.md doesn't say so, and the advice that's printed, "use
   group: :inherit", isn't something that a user can follow.
3. **Should `#!/usr/bin/env bash` with Windows line endings be free too?** It's charged, as README.md
   allows. With an allowance of 1, three runs gave up a three-block tape without reading it.
4. **Should there be a way on from a damaged map?** After one flipped bit in map.0, even in its copy
   of a block that's already confirmed, `report` and `capture` say only "the journal is damaged".
   Overriding the tally doesn't help, and a new folder would wear the tape again.
5. **Should recovery need room for a second image?** After a kill during the image's sync, `capture`
   stops with "the disk is full" if the copy doesn't fit. Only NOTES.md warns of that.
6. **Should `--timeout` count the time spent saving?** With syncs of 50 ms and `--timeout 2s`, a
   reader that never pauses "took too long" on 64 blocks of 65536 bytes, and 22 lost their attempt.
7. **Should closing the terminal cost the rest of the attempt?** It does if the reader prints progress
   under `set -e`: 5 of 10 blocks were charged and not read. README.md warns of this only for tee.
8. **Should these two slips be refused?** With reel/image as dd.sh's source, every block is confirmed
   as zeros, with exit 0. And `--blocks 2 --blocks 7` reads just 7.

### Tried, with no bug found
- About 2,200 runs of `capture`, and 500 each of `init` and `choose`, with a kill or an error injected
  at one system call. The next run always recovered, and no block was asked for too often.
- 300 captures by five earlier versions, each set to be killed at a different sync, and then finished
  and voted on by this one. 3,200 flipped bits in the map and tally, none of which gave a wrong report.
- 1,200 SIGINTs, SIGTERMs and SIGHUPs to the process group at random times, none of which wasted an
  attempt. Ctrl-Z and `fg` at a terminal. A sync that takes 13 s.
- Readers that reuse the lock's descriptor, or print after a timeout's SIGTERM. Arguments that are
  empty, aren't UTF-8 or look like options. dd.sh with "Input/output error" and "No medium found".
- The modes and group of every file in a shared folder, after compaction and a vote.
- 80,000 attempts in one run, with no growth in memory, descriptors or time for each. The last blocks
  of a tape of 4,294,967,296, where the slowest command was `plan`, at 20 s and 8 GiB.
- Still not tried: a real drive, a block device, a power cut, a really full disk, or a second account.
