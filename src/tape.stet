// The words that the rest of the program uses for a tape and what's read from it.
import bytes { Bytes }

// A SCSI tape drive has 32 bits for a block's number, and 24 for its size.
pub const max_blocks = 1 << 32
const max_block_size = 1 << 24

pub type BlockNumber = Int where 0 <= it < max_blocks
pub type BlockCount = Int where 1 <= it <= max_blocks
pub type BlockSize = Int where 1 <= it <= max_block_size

// How many attempts one block may ever be charged.
pub type Allowance = u8 where it >= 1

pub data Tape { blocks: BlockCount, block_size: BlockSize, allowance: Allowance }

pub fn Tape.size(self) -> Size { @blocks * @block_size }

// Consecutive blocks, such as those that one attempt asks for.
pub data Span { first: BlockNumber, count: BlockCount }
pub Span is Bytes

pub fn Span.end(self) -> Int { @first + @count }

pub Span is Shown {
  fn text(self) -> LogLine {
    if @count == 1 { "{@first}" } else { "{@first}-{@end() - 1}" }
  }
}

// What the reader made of one block.
pub type Verdict = good | doubtful | bad

// A bad reading has no bytes, and any other has a whole block.
pub data Reading { block: BlockNumber, verdict: Verdict, bytes: List<u8> = [] }

expect "{Span { first: 7, count: 1 }} {Span { first: 7, count: 3 }}" == "7 7-9"
