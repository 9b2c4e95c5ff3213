// The map of attempts: what each block has been charged, and what has come of that.
import ./tape { Allowance, BlockCount, Span, Verdict }

pub type State =
  | unreached  // The reader hasn't got to it, though it may have been asked to.
  | failed     // It has been tried, and has given no bytes.
  | doubtful
  | confirmed

pub data Block { attempts: u8 = 0, state: State = :unreached }

// Consecutive blocks that are alike.
pub data Run { count: BlockCount, block: Block }

pub type BlockMap { pub readonly allowance: Allowance, pub readonly blocks: List<Block> }
  claim @blocks.size <= tape.max_blocks
  // No block exceeds its allowance.
  claim every block in @blocks { block.attempts <= @allowance }
  claim every method { only_advances(old self, self) }

// No charge is ever refunded, a confirmed block is neither charged nor demoted, and a doubtful one
// never goes missing.
spec fn only_advances(was: BlockMap, now: BlockMap) -> Bool {
  now.allowance == was.allowance
    and now.blocks.size == was.blocks.size
    and every at in 0..was.blocks.size {
      now.blocks[at].attempts >= was.blocks[at].attempts
        and (was.blocks[at].state is not :confirmed or now.blocks[at] == was.blocks[at])
        and (was.blocks[at].state is not :doubtful
          or now.blocks[at].state is :doubtful | :confirmed)
    }
}

// The blocks that these runs stand for.
pub spec fn spread(runs: [Run]) -> [Block] {
  runs.flat_map(run => range_list(0, run.count).map(_ => run.block))
}

// Returns none if a block is over its allowance, or there are more than a tape can have.
pub fn BlockMap.from_runs(allowance: Allowance, runs: [Run]) -> BlockMap? {
  claim if result is some(map) { map.allowance == allowance and map.blocks == spread(runs) }
  claim (result is not none)
    == (spread(runs).size <= tape.max_blocks
      and every run in runs { run.block.attempts <= allowance })

  var blocks = List<Block>()
  for run in runs {
    if run.block.attempts > allowance or run.count > tape.max_blocks - blocks.size { return none }
    blocks.grow_by(run.count, run.block)
  }

  BlockMap { allowance, blocks }
}

pub fn BlockMap.runs(self) -> List<Run> {
  claim spread(result) == @blocks
  claim every run in result { run.block.attempts <= @allowance }

  var runs = List<Run>(), first = 0
  for at, block in @blocks {
    invariant 0 <= first <= at and spread(runs) == @blocks[..first]
    invariant every earlier in first..at { @blocks[earlier] == @blocks[at] }

    if @blocks.get(at + 1) != block {
      runs.push(Run { count: at + 1 - first, block })
      first = at + 1
    }
  }

  runs
}

// Whether the block is on the tape, still needs reading and may be read.
pub fn BlockMap.is_wanted(self, at: Int) -> Bool {
  // Other claims rest on this and on `is_confirmed`, so a slip in either mustn't carry over to
  // them.
  claim result
    == (0 <= at < @blocks.size
      and @blocks[at].state is :unreached | :failed | :doubtful
      and @allowance - @blocks[at].attempts >= 1)

  @blocks.get(at) is some(block) and block.state is not :confirmed and block.attempts < @allowance
}

pub fn BlockMap.is_confirmed(self, at: Int) -> Bool {
  claim result == (0 <= at < @blocks.size and @blocks[at].state is :confirmed)

  @blocks.get(at)?.state == :confirmed
}

// Charges one attempt to each block of the span, or to none of them if it returns false.
pub fn BlockMap.charge(edit self, span: Span) -> Bool {
  claim result == every at in span.first..span.end() { (old self).is_wanted(at) }
  claim result or self == old self
  claim every at in 0..@blocks.size {
    is_charged = result and span.first <= at < span.first + span.count
    @blocks[at].attempts == (old @blocks)[at].attempts + if is_charged { 1 } else { 0 }
  }

  for at in span.first..span.end() {
    if not @is_wanted(at) { return false }
  }

  for at in span.first..span.end() { @blocks[at].attempts += 1 }

  // The reader starts here, so this block has failed until we hear otherwise. If it crashes the
  // machine, the next run then goes on elsewhere.
  if @blocks[span.first].state is :unreached { @blocks[span.first].state = :failed }
  true
}

table state_after(state: State, verdict: Verdict) -> State {
  :confirmed | _         => :confirmed
  _          | :good     => :confirmed
  _          | :doubtful => :doubtful
  :doubtful  | :bad      => :doubtful
  _          | :bad      => :failed
}

// Notes a reading whose bytes, if it has any, are saved.
pub fn BlockMap.note(edit self, block: Int, verdict: Verdict) {
  require 0 <= block < @blocks.size

  // A good reading confirms its own block, and nothing else confirms any.
  claim every at in 0..@blocks.size {
    @is_confirmed(at) == ((old self).is_confirmed(at) or (at == block and verdict is :good))
  }

  // A block that has given bytes doesn't count as missing.
  claim verdict is :bad or @blocks[block].state is :doubtful | :confirmed

  @blocks[block].state = state_after(@blocks[block].state, verdict)
}
