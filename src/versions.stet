// How this version shares a folder with earlier ones. There have been three kinds of version, and
// each refuses a map that has a record which it doesn't know:
//
//     before tallies    began a map with `snapshot`, which has no count of records
//     before `choose`   added the tally, and `counted_snapshot`
//     since `choose`    added `chosen` and `snapshot_with_choices`
//
// A map shows that its folder has had a tally if its snapshot has a count, or if it has the mark
// that's described below. `Ledger.has_tally` remembers which maps do. When `capture` or `choose`
// opens any other, it takes these steps, and a crash may come between any two:
//
// 1. `give_tally` makes a tally of 0, which no map falls short of.
// 2. The mark is recorded. From now on a missing tally is noticed, and a version from before
//    tallies refuses the map. It has to be kept out, since it would drop the count when it compacts
//    the map. That would leave the tally ahead, and a whole capture would look like an unfinished
//    copy.
// 3. Only then does the tally begin to count.
import ./block_map { Run }
import ./home { Home }
import ./ledger { Choices, Ledger, Record }
import ./tally
import ./tape { Tape }

// Such a capture may have no tally without having lost one.
pub fn is_from_before_tallies(state: Ledger) -> Bool { not state.has_tally }

// Inspection has already refused any folder that should have had a whole tally and doesn't.
pub fn give_tally(home: Home) {
  if not tally.is_whole(home) { tally.create(home) }
}

// The mark is a choice of no blocks. That changes nothing, and unlike a new kind of record, it can
// be read by every version that has `choose`.
pub fn tally_mark() -> Record { :chosen([]) }

// A real choice does as well, since every version that records one makes a tally first.
pub fn is_tally_mark(record: Record) -> Bool { record is :chosen(_) }

// Returns the oldest kind of snapshot that can hold all this. Compacting drops the mark, but either
// kind keeps out a version from before tallies. One from before `choose` can read the map again if
// no choice stands, which is safe, since it keeps the count.
pub fn snapshot(shape: Tape, take runs: List<Run>, count: Size, choices: Choices) -> Record {
  if choices.is_empty() { return :counted_snapshot(shape, runs, count) }
  :snapshot_with_choices(shape, runs, count, choices)
}
