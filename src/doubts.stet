// The commands that use the kept readings of doubtful blocks.
import ./block_range { BlockRange }
import ./capture { Capture }
import ./home { Home }
import ./image
import ./inspection { inspect }
import ./kept_readings
import ./ledger { Choice, Ledger }
import ./readings { Readings, Source }
import ./room
import ./tape { Span }
import ./votes

// What the user wants each block to hold.
pub type Wish = numbered(attempt: Size) | vote | latest

pub Wish is Shown {
  fn text(self) -> Text {
    match self {
      :numbered(attempt) => "{attempt}"
      :vote => "vote"
      :latest => "latest"
    }
  }
}

pub Wish is FromText {
  misfit = "must be an attempt's number from 1, vote or latest"

  fn read(text: Str) -> Wish? {
    if text == "vote" { return :vote }
    if text == "latest" { return :latest }
    attempt = try text.bytes.parse_size_clamped()
    if attempt >= 1 { :numbered(attempt) } else { none }
  }
}

pub type Refusal = nothing_to_set | lacks_reading(block: Int)

pub Refusal is Shown {
  fn text(self) -> LogLine {
    match self {
      :nothing_to_set => "there's no doubtful block to set (one chosen by number needs --blocks)"
      :lacks_reading(block) => "block {block} has no reading from that attempt"
    }
  }
}

// Returns a line for each doubtful block.
pub fn compare(folder: Path, range: BlockRange?) -> List<Text> {
  claim never uses files except [files.read]
  claim never uses programs

  state = inspect(folder)
  if not state.is_settled() {
    Log.line("the journal has changes that have yet to be saved, so the image may be behind")
  }

  doubtful_blocks(state, range).map(block => {
    found = kept_readings.load(folder, state, block)
    found.line(block, source_held(folder, state, block, found))
  })
}

// Sets the blocks, and returns their new lines.
pub fn choose(folder: Path, range: BlockRange?, wish: Wish) -> List<Text> {
  claim never uses programs
  claim Capture.charge never called and Capture.deliver never called

  // No block is set until every one of them has passed its checks.
  claim before Capture.choose(_, _) {
    any blocks_to_set(_, _) returned blocks {
      every block in blocks { check_settable(_, _, block, wish) returned _ }
    }
  }

  claim before check_settable(checked, _, _, _) { checked.path == folder }

  var target = capture.open(folder)
  blocks = blocks_to_set(target.ledger, range)
  if blocks.is_empty() { fail Refusal.nothing_to_set }

  // A refusal has to come before any block is set, and the bytes of them all may not fit in memory.
  // So the readings are read once to check them, and again to use them.
  for at, block in blocks {
    invariant every done in blocks[..at] { check_settable(_, _, done, wish) returned _ }

    check_settable(target.home, target.ledger, block, wish)
  }

  room.check_size_limit_for_saving(folder, target.ledger.tape)

  var lines = List<Text>()
  for batch in blocks.chunks(capture.batch_bytes.ceil_div(target.ledger.tape.block_size)) {
    var choices = List<Choice>()
    for block in batch {
      found = kept_readings.load(folder, target.ledger, block)
      choice = choice_for(block, found, wish)
      lines.push(found.line(block, choice.source))
      choices.push(choice)
    }

    target.choose(choices)
  }

  lines
}

// Someone judged each block that was chosen by number, so it's only set again if it's named.
fn blocks_to_set(state: Ledger, range: BlockRange?) -> List<Int> {
  doubtful_blocks(state, range).filter(block => {
    range is not none or state.choices.get(block) is not some(:numbered(_))
  })
}

// Any readings at all will give a vote or a latest one, so only a number can be lacking.
fn check_settable(home: Home, state: Ledger, block: Int, wish: Wish) {
  claim if succeeds {
    any image.check_replaceable(_, _, span) returned _ { span.first == block }
  }

  found = kept_readings.load(home.path, state, block)
  if wish is :numbered(attempt) and found.from_attempt(attempt) is none {
    fail Refusal.lacks_reading(block)
  }

  image.check_replaceable(home, state, Span { first: block, count: 1 })
}

fn choice_for(block: Int, found: Readings, wish: Wish) -> Choice {
  match wish {
    :numbered(attempt) => {
      reading = found.from_attempt(attempt) else fail Refusal.lacks_reading(block)
      Choice { block, source: :numbered(reading.attempt), bytes: reading.bytes }
    }
    :vote => Choice {
      block,
      source: :vote(found.kept.map(kept => kept.attempt)),
      bytes: found.vote(),
    }
    :latest => Choice {
      block,
      source: :latest(found.latest().attempt),
      bytes: found.latest().bytes,
    }
  }
}

fn doubtful_blocks(state: Ledger, range: BlockRange?) -> List<Int> {
  span = range?.span_on(state.tape) else Span { first: 0, count: state.tape.blocks }

  var blocks = List<Int>()
  for block in span.first..span.end() {
    if state.map.blocks[block].state is :doubtful { blocks.push(block) }
  }

  blocks
}

// Returns none if the image doesn't have the bytes that it should.
fn source_held(folder: Path, state: Ledger, block: Int, found: Readings) -> Source? {
  held = image.read_block(folder, state.tape, block)
  source = state.choices.get(block) else Source.latest(found.latest().attempt)
  is_held = match source {
    :latest(attempt) | :numbered(attempt) =>
      found.kept.any(kept => kept.attempt == attempt and kept.bytes == held)
    :vote(_) => votes.load(folder, state, block) == held
  }

  if is_held { source } else { none }
}
