// The image is the sparse output file, which has each block of the tape at its own offset.
import io
import ./home { Home }
import ./kept_readings
import ./ledger { Ledger }
import ./refusal { Refusal }
import ./tape { Span, Tape }
import ./votes

pub const name: Literal = "image"

pub data Unaccounted { block: Int }

pub Unaccounted is Shown {
  fn text(self) -> LogLine {
    "block {@block} of the image has bytes that neither the map nor readings/ accounts for"
  }
}

pub fn path(folder: Path) -> Path { "{folder}/{name}" }

pub fn make(home: Home, shape: Tape) {
  image = home.open_to_write(name)
  if image.size() == 0 { image.resize(shape.size()) }
  check_size(home.path, shape)
  image.sync()
}

pub fn check_size(folder: Path, shape: Tape) {
  if io.stat(path(folder))?.size != shape.size() { fail Refusal.image_changed }
}

pub fn read_block(folder: Path, shape: Tape, block: Int) -> List<u8> {
  image = io.open(path(folder))
  image.read_exact(block * shape.block_size, shape.block_size) else fail Refusal.image_changed
}

// If the map is older than the image, or readings/ has lost a file, the image may have the only
// copy of a reading. So a block is only read or chosen if it holds zeros, a kept reading or its
// vote.
pub fn check_replaceable(home: Home, state: Ledger, span: Span) {
  claim never uses files except [files.read, io.Folder.open_to_write]
  claim before io.Folder.open_to_write(_, _, creates, _, _) { not creates }

  check_size(home.path, state.tape)

  // Opening it to write means that no attempt is charged for an image that we may only read.
  image = home.open_to_write(name, create: false)
  size = state.tape.block_size
  for block in span.first..span.end() {
    held = image.read_exact(block * size, size) else fail Refusal.image_changed
    if held.all(byte => byte == 0) { continue }
    if votes.load(home.path, state, block) == held { continue }
    if not kept_readings.has(home.path, block, state.map.blocks[block].attempts, held) {
      fail Unaccounted { block }
    }
  }
}

// Whether the image or its copy, whichever has this name, has been synced.
pub spec fn is_synced(full_name: Str) -> Bool {
  any io.File.sync(file) returned _ { file.name == full_name }
}
