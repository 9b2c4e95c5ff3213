# Notes

## Open questions
SPEC.md leaves these open. Each has the answer that the program gives today.

- **What makes a reading doubtful?** The reader says so, block by block. Doubtful readings that
  agree don't confirm a block, since a drive can return the same wrong bytes every time.
- **Is a charge refunded if the reader never reached the block?** No. Nobody can tell how far the
  tape really moved.
- **Can an allowance be raised later?** No. It's the same for every block, and is fixed when the
  capture is set up.
- **What about tapes of unknown length, or with blocks of several sizes?** The user gives one size
  and a count. Anything else, such as file marks, is left to the reader.

## Rules that must always hold
1. The tape never moves for an attempt that isn't on record, even if the power fails.
2. No block is asked for more often than its allowance.
3. No attempt is spent on a block that's already saved.
4. A block that's reported as confirmed has its bytes safely in the image.
5. Nothing replaces a confirmed block, least of all a doubtful reading.
6. Readings that conflict are all kept.
7. The tool doesn't give up on a block that has allowance left.
