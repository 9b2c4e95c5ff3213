// A capture's state, and the journal records that change it. A run and a recovery apply the same
// records in the same way.
import bytes { Bytes }
import ./block_map { BlockMap, Run }
import ./tape { Reading, Span, Tape }

pub type Record =
  // A journal begins with one of these, which stands for `record_count` earlier records.
  | counted_snapshot(tape: Tape, runs: List<Run>, record_count: Size)
  | snapshot(tape: Tape, runs: List<Run>)  // Or with this, if it's from before there were tallies.
  | charged(Span)                          // The reader is about to start.
  | delivered(List<Reading>)               // The reader has printed these.
  | syncing                                // They're written, and the image is about to be synced.
  | saved                                  // All that was delivered is in the image and readings/.

pub Record is Bytes { is_saved = true }

// A record reads back as it was written.
claim every record: Record { bytes.try_decode<Record>(bytes.encode(record)) == record }

pub type Ledger {
  pub readonly tape: Tape,
  pub readonly map: BlockMap,
  // The readings that only the journal is known to hold. The map doesn't count them yet.
  pub readonly unsaved: List<Reading> = [],
  // A sync of the image has begun, and isn't known to have succeeded.
  pub readonly is_syncing: Bool = false,
  // How many records have been applied, including those that a snapshot stands for.
  pub readonly record_count: Size,
  // The folder is known to have had a tally.
  pub readonly has_tally: Bool,
}
  // Nothing that's waiting to be written could land on a confirmed block, or on another reading.
  claim every reading in @unsaved {
    reading.block < @map.blocks.size
      and @map.blocks[reading.block].state is not :confirmed
      and reading.bytes.size == if reading.verdict is :bad { 0 } else { @tape.block_size }
  }
  claim every at in 1..@unsaved.size { @unsaved[at - 1].block < @unsaved[at].block }
  // The map is this tape's, and has the allowance that it was set up with.
  claim @map.blocks.size == @tape.blocks and @map.allowance == @tape.allowance

// Applies a journal's next record. Returns false if it makes no sense there.
pub fn replay(edit ledger: Ledger?, encoded: [u8]) -> Bool {
  record = bytes.try_decode<Record>(encoded) else return false
  if edit ledger is some(begun) { return begun.apply(record) }

  ledger = match record {
    :counted_snapshot(shape, runs, count) => restore(shape, runs, count)
    :snapshot(shape, runs) => restore(shape, runs, none)
    else => none
  }

  ledger is not none
}

fn restore(shape: Tape, runs: [Run], count: Size?) -> Ledger? {
  map = try BlockMap.from_runs(shape.allowance, runs)
  if map.blocks.size != shape.blocks { return none }
  Ledger { tape: shape, map, record_count: count else 0, has_tally: count is not none }
}

pub fn Ledger.snapshot(self) -> Record {
  require @unsaved.is_empty()
  proved require not @is_syncing

  // Compacting the journal forgets nothing, and refunds no charge.
  claim result is :counted_snapshot(shape, runs, count)
    and restore(shape, runs, count) == Ledger { ..self, has_tally: true }

  :counted_snapshot(@tape, @map.runs(), @record_count)
}

// Returns false if the record can't follow the earlier ones.
pub fn Ledger.apply(edit self, record: Record) -> Bool {
  // A block is only confirmed by a good reading of it that has been saved.
  claim every at in 0..@map.blocks.size {
    if @map.is_confirmed(at) and not (old @map).is_confirmed(at) {
      record is :saved and has_good_reading(old @unsaved, at)
    }
  }

  // A save is always allowed, and confirms the block of every good reading that was waiting.
  claim if record is :saved {
    result and every reading in old @unsaved {
      if reading.verdict is :good { @map.is_confirmed(reading.block) }
    }
  }

  // A charge is refused just if a block is saved or out of allowance, or readings are waiting.
  claim if record is :charged(span) {
    is_wanted = every at in span.first..span.first + span.count { (old @map).is_wanted(at) }
    result == (is_wanted and (old @unsaved).is_empty())
  }

  // Only a charge costs attempts, and it costs each of its blocks one.
  claim every at in 0..@map.blocks.size {
    is_charged = result and record is :charged(span) and span.first <= at < span.first + span.count
    @map.blocks[at].attempts == (old @map).blocks[at].attempts + if is_charged { 1 } else { 0 }
  }

  // A sync is in doubt from the record that announces it until the one that follows it.
  claim @is_syncing == (record is :syncing or (old @is_syncing and record is not :saved))

  claim @tape == old @tape and @record_count == old @record_count + 1

  // The readings that wait are just those that were delivered, until they're saved.
  claim if result {
    match record {
      :delivered(readings) => @unsaved == old @unsaved + readings
      :saved => @unsaved.is_empty()
      else => @unsaved == old @unsaved
    }
  }

  // A confirmed block stays confirmed, and no charge is refunded.
  claim @map.blocks.size == (old @map).blocks.size
  claim every at in 0..@map.blocks.size {
    @map.blocks[at].attempts >= (old @map).blocks[at].attempts
      and (@map.is_confirmed(at) or not (old @map).is_confirmed(at))
  }

  @record_count += 1
  match record {
    :counted_snapshot(_, _, _) | :snapshot(_, _) => false
    :charged(span) => @unsaved.is_empty() and @map.charge(span)
    :delivered(readings) => {
      for reading in readings {
        if not @accept(reading) { return false }
      }

      true
    }
    :syncing => {
      @is_syncing = true
      true
    }
    :saved => {
      @is_syncing = false
      saved = replace(edit @unsaved, [])
      for reading in saved { @map.note(reading.block, reading.verdict) }
      true
    }
  }
}

spec fn has_good_reading(readings: [Reading], block: Int) -> Bool {
  any reading in readings { reading.block == block and reading.verdict is :good }
}

fn Ledger.accept(edit self, reading: Reading) -> Bool {
  block = @map.blocks.get(reading.block) else return false
  if block.attempts == 0 or block.state is :confirmed { return false }
  if @unsaved.last() is some(previous) and previous.block >= reading.block { return false }

  size = if reading.verdict is :bad { 0 } else { @tape.block_size }
  if reading.bytes.size != size { return false }

  @unsaved.push(reading)
  true
}
