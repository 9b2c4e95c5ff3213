// The value of --blocks.
import ./tape { Span, Tape }

// The blocks that the user named, which may not all be on the tape.
pub data BlockRange { first: Size, last: Size } where first <= last

pub BlockRange is Shown {
  fn text(self) -> Text { "{@first}-{@last}" }
}

pub BlockRange is FromText {
  misfit = "must be a block or a range of them, such as 8 or 8-12"

  fn read(text: Str) -> BlockRange? {
    (start, rest) = text.cut('-')
    end = rest else start
    first = try start.bytes.parse_size_clamped()
    last = try end.bytes.parse_size_clamped()

    // Huge numbers are all clamped to one value, so only their digits give their order.
    width = max(start.size, end.size)
    if start.pad_start(width, '0') > end.pad_start(width, '0') { return none }
    BlockRange { first, last }
  }
}

pub data OffTape { last_block: Int }

pub OffTape is Shown {
  fn text(self) -> LogLine { "--blocks runs off the tape, which ends at {@last_block}" }
}

pub fn BlockRange.span_on(self, shape: Tape) -> Span {
  claim fails == (@last >= shape.blocks)
  claim if succeeds {
    result.first == @first and result.first + result.count - 1 == @last
  }

  if @last >= shape.blocks { fail OffTape { last_block: shape.blocks - 1 } }
  Span { first: @first, count: @last - @first + 1 }
}
