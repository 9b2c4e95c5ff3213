// The commands that use the kept readings of doubtful blocks.
import ./capture
import ./ledger { Ledger }
import ./readings { Readings, Source }

// The blocks that the user named, which may not all be on the tape.
pub data BlockRange { first: Size, last: Size }

pub BlockRange is Shown {
  fn text(self) -> Text { "{@first}-{@last}" }
}

pub BlockRange is FromText {
  misfit = "must be a block or a range of them, such as 8 or 8-12"

  fn read(text: Str) -> BlockRange? {
    (start, end) = text.cut('-')
    first = try start.bytes.parse_size_clamped()
    last = try (end else start).bytes.parse_size_clamped()
    if first <= last { BlockRange { first, last } } else { none }
  }
}

pub type Refusal = off_tape(last_block: Int)

pub Refusal is Shown {
  fn text(self) -> LogLine {
    match self {
      :off_tape(last_block) => "--blocks runs off the tape, which ends at {last_block}"
    }
  }
}

// Returns a line for each doubtful block.
pub fn compare(folder: Path, range: BlockRange?) -> List<Text> {
  claim never uses files except [files.read]
  claim never uses programs

  state = capture.inspect(folder)
  if not state.unsaved.is_empty() {
    Log.line("the journal has changes that have yet to be saved, so the image may be behind")
  }

  doubtful_blocks(state, range).map(block => {
    found = capture.kept_readings(folder, state, block)
    found.line(block, source_held(folder, state, block, found))
  })
}

fn doubtful_blocks(state: Ledger, range: BlockRange?) -> List<Int> {
  last_block = state.tape.blocks - 1
  BlockRange { first, last } = (range else BlockRange { first: 0, last: last_block })
  if last > last_block { fail Refusal.off_tape(last_block) }

  var blocks = List<Int>()
  for block in first..last + 1 {
    if state.map.blocks[block].state is :doubtful { blocks.push(block) }
  }

  blocks
}

// Returns none if the image doesn't have the bytes that it should.
fn source_held(folder: Path, state: Ledger, block: Int, found: Readings) -> Source? {
  held = capture.held_bytes(folder, state.tape, block)
  if held == found.latest().bytes { Source.latest(found.latest().attempt) } else { none }
}
