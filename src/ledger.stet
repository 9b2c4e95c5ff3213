// A capture's state, and the journal records that change it. A run and a recovery apply the same
// records in the same way.
import bytes { Bytes }
import ./block_map { BlockMap, Run }
import ./readings { Source }
import ./tape { BlockNumber, Reading, Span, Tape }
import ./versions

// What a doubtful block is to hold. The latest reading as its source drops any earlier choice.
pub data Choice { block: BlockNumber, source: Source, bytes: List<u8> }

pub type Choices = Map<BlockNumber, Source>

pub type Record =
  // A journal begins with a snapshot, which stands for `record_count` earlier records.
  // versions.stet says why there are three kinds.
  | counted_snapshot(tape: Tape, runs: List<Run>, record_count: Size)
  | snapshot_with_choices(tape: Tape, runs: List<Run>, record_count: Size, choices: Choices)
  | snapshot(tape: Tape, runs: List<Run>)
  | charged(Span)             // The reader is about to start.
  | delivered(List<Reading>)  // The reader has printed these.
  | chosen(List<Choice>)      // The user has chosen these. With none, it's `versions.tally_mark`.
  | syncing                   // They're written, and the image is about to be synced.
  | saved                     // All that was delivered or chosen is in its files.

pub Record is Bytes { is_saved = true }

// A record reads back as it was written.
claim every record: Record { bytes.try_decode<Record>(bytes.encode(record)) == record }

pub type Ledger {
  pub readonly tape: Tape,
  pub readonly map: BlockMap,
  // The readings that only the journal is known to hold. The map doesn't count them yet.
  pub readonly unsaved: List<Reading> = [],
  // The choices that stand, including any that are unwritten.
  pub readonly choices: Choices = Map(),
  // The choices whose bytes only the journal is known to hold.
  pub readonly unwritten: List<Choice> = [],
  // A sync of the image has begun, and isn't known to have succeeded.
  pub readonly is_syncing: Bool = false,
  // How many records have been applied, including those that a snapshot stands for.
  pub readonly record_count: Size,
  // The folder is known to have had a tally (see versions.stet).
  pub readonly has_tally: Bool,
}
  // Nothing that's waiting to be written could land on a confirmed block, or on another reading.
  claim every reading in @unsaved {
    reading.block < @map.blocks.size
      and @map.blocks[reading.block].state is not :confirmed
      and reading.bytes.size == if reading.verdict is :bad { 0 } else { @tape.block_size }
  }
  claim every at in 1..@unsaved.size { @unsaved[at - 1].block < @unsaved[at].block }
  // A choice can only land on a doubtful block, and not on another choice or a waiting reading.
  claim every choice in @unwritten {
    choice.block < @map.blocks.size
      and @map.blocks[choice.block].state is :doubtful
      and choice.bytes.size == @tape.block_size
  }
  claim every at in 1..@unwritten.size { @unwritten[at - 1].block < @unwritten[at].block }
  claim @unsaved.is_empty() or @unwritten.is_empty()
  // The map is this tape's, and has the allowance that it was set up with.
  claim @map.blocks.size == @tape.blocks and @map.allowance == @tape.allowance

// Whether nothing is waiting to be saved.
pub fn Ledger.is_settled(self) -> Bool { @unsaved.is_empty() and @unwritten.is_empty() }

pub fn Ledger.has_begun(self) -> Bool { @map.blocks.any(block => block.attempts > 0) }

// Applies a journal's next record. Returns false if it makes no sense there.
pub fn replay(edit ledger: Ledger?, encoded: [u8]) -> Bool {
  record = bytes.try_decode<Record>(encoded) else return false
  if edit ledger is some(begun) { return begun.apply(record) }

  ledger = match record {
    :counted_snapshot(shape, runs, count) => restore(shape, runs, count, Map())
    :snapshot_with_choices(shape, runs, count, choices) => restore(shape, runs, count, choices)
    :snapshot(shape, runs) => restore(shape, runs, none, Map())
    else => none
  }

  ledger is not none
}

fn restore(shape: Tape, runs: [Run], count: Size?, take choices: Choices) -> Ledger? {
  map = try BlockMap.from_runs(shape.allowance, runs)
  if map.blocks.size != shape.blocks { return none }
  Ledger { tape: shape, map, choices, record_count: count else 0, has_tally: count is not none }
}

pub fn Ledger.snapshot(self) -> Record {
  require @is_settled()
  proved require not @is_syncing

  // Compacting the journal forgets nothing, and refunds no charge.
  claim Ledger { ..self, has_tally: true } == match result {
    :counted_snapshot(shape, runs, count) => restore(shape, runs, count, Map())
    :snapshot_with_choices(shape, runs, count, choices) => restore(shape, runs, count, choices)
    else => none
  }

  versions.snapshot(@tape, @map.runs(), @record_count, @choices)
}

// Returns false if the record can't follow the earlier ones.
pub fn Ledger.apply(edit self, record: Record) -> Bool {
  // A block is only confirmed by a good reading of it that has been saved.
  claim every at in 0..@map.blocks.size {
    if @map.is_confirmed(at) and not (old @map).is_confirmed(at) {
      record is :saved and has_good_reading(old @unsaved, at)
    }
  }

  // A save is always allowed, and confirms the block of every good reading that was waiting.
  claim if record is :saved {
    result and every reading in old @unsaved {
      if reading.verdict is :good { @map.is_confirmed(reading.block) }
    }
  }

  // A charge is refused just if a block is saved or out of allowance, or a save is waiting.
  claim if record is :charged(span) {
    is_wanted = every at in span.first..span.first + span.count { (old @map).is_wanted(at) }
    result == (is_wanted and (old self).is_settled())
  }

  // Only a charge costs attempts, and it costs each of its blocks one.
  claim every at in 0..@map.blocks.size {
    is_charged = result and record is :charged(span) and span.first <= at < span.first + span.count
    @map.blocks[at].attempts == (old @map).blocks[at].attempts + if is_charged { 1 } else { 0 }
  }

  // A sync is in doubt from the record that announces it until the one that follows it.
  claim @is_syncing == (record is :syncing or (old @is_syncing and record is not :saved))

  claim @tape == old @tape and @record_count == old @record_count + 1

  // The readings that wait are just those that were delivered, until they're saved.
  claim if result {
    match record {
      :delivered(readings) => @unsaved == old @unsaved + readings
      :saved => @unsaved.is_empty()
      else => @unsaved == old @unsaved
    }
  }

  // So are the choices.
  claim if result {
    match record {
      :chosen(choices) => @unwritten == old @unwritten + choices
      :saved => @unwritten.is_empty()
      else => @unwritten == old @unwritten
    }
  }

  // Choosing changes nothing that the report or the planner looks at.
  claim if record is :chosen(_) { @map == old @map }

  // Each choice that's recorded stands, and choosing the latest reading leaves none.
  claim if result and record is :chosen(choices) {
    every choice in choices { stands(choice, @choices) }
  }

  // A block keeps its choice until it's chosen again, or a good reading of it is saved.
  claim every block: BlockNumber {
    @choices.get(block) == (old @choices).get(block)
      or (record is :chosen(choices) and any choice in choices { choice.block == block })
      or (record is :saved and has_good_reading(old @unsaved, block))
  }

  // A confirmed block stays confirmed, and no charge is refunded.
  claim @map.blocks.size == (old @map).blocks.size
  claim every at in 0..@map.blocks.size {
    @map.blocks[at].attempts >= (old @map).blocks[at].attempts
      and (@map.is_confirmed(at) or not (old @map).is_confirmed(at))
  }

  @record_count += 1
  if versions.is_tally_mark(record) { @has_tally = true }
  match record {
    :counted_snapshot(_, _, _) | :snapshot_with_choices(_, _, _, _) | :snapshot(_, _) => false
    :charged(span) => @is_settled() and @map.charge(span)
    :delivered(readings) => {
      for reading in readings {
        if not @accept(reading) { return false }
      }

      true
    }
    :chosen(choices) => {
      for at, choice in choices {
        invariant every earlier in choices[..at] {
          stands(earlier, @choices)
            and @unwritten.last() is some(previous)
            and earlier.block <= previous.block
        }

        if not @accept_choice(choice) { return false }
      }

      true
    }
    :syncing => {
      @is_syncing = true
      true
    }
    :saved => {
      @is_syncing = false
      saved = replace(edit @unsaved, [])
      @unwritten = []
      for reading in saved {
        @map.note(reading.block, reading.verdict)
        if reading.verdict is :good { @choices.swap_remove(reading.block) }
      }

      true
    }
  }
}

spec fn stands(choice: Choice, choices: Choices) -> Bool {
  choices.get(choice.block) == if choice.source is :latest(_) { none } else { some(choice.source) }
}

spec fn has_good_reading(readings: [Reading], block: Int) -> Bool {
  any reading in readings { reading.block == block and reading.verdict is :good }
}

fn Ledger.accept(edit self, reading: Reading) -> Bool {
  block = @map.blocks.get(reading.block) else return false
  if block.attempts == 0 or block.state is :confirmed { return false }
  if not @unwritten.is_empty() { return false }
  if @unsaved.last() is some(previous) and previous.block >= reading.block { return false }

  size = if reading.verdict is :bad { 0 } else { @tape.block_size }
  if reading.bytes.size != size { return false }

  @unsaved.push(reading)
  true
}

fn Ledger.accept_choice(edit self, choice: Choice) -> Bool {
  if @map.blocks.get(choice.block)?.state != :doubtful { return false }
  if not @unsaved.is_empty() or choice.bytes.size != @tape.block_size { return false }
  if @unwritten.last() is some(previous) and previous.block >= choice.block { return false }

  match choice.source {
    :latest(_) => @choices.swap_remove(choice.block)
    :numbered(_) | :vote(_) => @choices[choice.block] = choice.source
  }

  @unwritten.push(choice)
  true
}
