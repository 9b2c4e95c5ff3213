// Parses what the reader prints, as it arrives. For each block, in order, that's one of:
//
//     good 17\n      BYTES  end\n
//     doubtful 17\n  BYTES  end\n
//     bad 17\n
//
// The number and the closing word catch a reader that has lost its place, or whose blocks aren't
// the size that we were told.
import ./tape { BlockSize, Reading, Span, Verdict }

const closing = "end\n"

pub type Answer {
  span: Span,
  block_size: BlockSize,
  next_block: Int,
  last_verdict: Verdict? = none,
  unparsed: List<u8> = [],
  // Once this is set, no more readings are accepted.
  pub readonly is_garbled: Bool = false,
}
  claim @span.first <= @next_block <= @span.first + @span.count

type Parsed = whole(Reading, size: Size) | incomplete | garbled

pub fn Answer.new(span: Span, block_size: BlockSize) -> Answer {
  Answer { span, block_size, next_block: span.first }
}

// Returns the readings that this chunk completes.
pub fn Answer.add(edit self, chunk: [u8]) -> List<Reading> {
  // The span's blocks come in order, and none comes twice.
  claim @span == old @span and @next_block == old @next_block + result.size
  claim every index, reading in result { reading.block == old @next_block + index }

  // The readings are just what the reader printed, however its output was split.
  claim old @unparsed + chunk == result.flat_map(reading => printed(reading)) + @unparsed

  @unparsed.extend(chunk)

  var readings = List<Reading>(), used = 0
  while used < @unparsed.size and not @is_garbled {
    match @parse_reading(@unparsed[used..]) {
      :whole(reading, size) => {
        used += size
        @next_block += 1
        @last_verdict = reading.verdict
        readings.push(reading)
      }
      :incomplete => break
      :garbled => @is_garbled = true
    }
  }

  @unparsed.remove_range(0, used)
  readings
}

fn Answer.parse_reading(self, input: [u8]) -> Parsed {
  // A reading has just the verdict, the number and the bytes that the reader printed.
  claim if result is :whole(reading, size) {
    size <= input.size
      and input[..size] == printed(reading)
      and reading.bytes.size == if reading.verdict is :bad { 0 } else { @block_size }
  }

  block = @awaited_block() else return :garbled
  for verdict in Verdict.all {
    heading = "{verdict.name} {block}\n"
    if not input.starts_with(heading) {
      if heading.bytes.starts_with(input) { return :incomplete }
      continue
    }

    if verdict is :bad { return :whole(Reading { block, verdict }, heading.size) }

    end = heading.size + @block_size
    if input.size < end + closing.size { return :incomplete }
    if not input[end..].starts_with(closing) { return :garbled }
    return :whole(Reading { block, verdict, bytes: input[heading.size..end] }, end + closing.size)
  }

  :garbled
}

spec fn printed(reading: Reading) -> [u8] {
  number = signed_decimal(reading.block) + "\n"
  match reading.verdict {
    :good => "good " + number + reading.bytes + "end\n"
    :doubtful => "doubtful " + number + reading.bytes + "end\n"
    :bad => "bad " + number
  }
}

// The first block that the reader hasn't accounted for.
pub fn Answer.awaited_block(self) -> Int? {
  if @next_block < @span.end() { @next_block } else { none }
}

// A reader may stop early, but only at a block that gave it trouble. Otherwise a broken one that
// printed nothing would use up the whole tape's allowance.
pub fn Answer.may_end_here(self) -> Bool {
  @unparsed.is_empty() and (@awaited_block() is none or @last_verdict is some(:bad | :doubtful))
}
