// The tally says how many records the journal has taken. A journal that has lost its end, as in an
// unfinished copy, looks just like one that a crash interrupted, so only this can tell them apart.
//
// A count is written once its record is on the disk, and isn't synced. So a power cut can leave the
// tally behind the journal, or illegible, but never ahead of it. The file is made whole and keeps
// its size, so no crash can leave it short.
import file_details
import io
import ./home { Home }

const name: Literal = "tally"

fn path(folder: Path) -> Path { "{folder}/{name}" }

pub fn create(home: Home) {
  home.handle.remove(name)  // Saving over an earlier one would keep its permissions.
  home.handle.save(name, encode(0))
}

pub fn mode(home: Home) -> Int { file_details.metadata_of(home.handle.open(name)).mode }

// Whether `create` would replace anything but a new tally, which an interrupted init may have left.
pub fn would_be_lost(folder: Path) -> Bool {
  io.exists(path(folder)) and io.read(path(folder)) != encode(0).bytes
}

// Returns none if the tally is missing or has the wrong size. One that's illegible vouches for
// nothing, and so counts as 0.
pub fn read(folder: Path) -> Int? {
  contents = io.read(path(folder)) catch io.Error { reason: :missing, .. } { return none }
  if contents.size != encode(0).size { return none }
  decode(contents) else 0
}

pub fn is_whole(home: Home) -> Bool { home.handle.stat(home.resolve(name))?.size == encode(0).size }

pub type Tally { file: io.File }

pub fn open(home: Home) -> Tally { Tally { file: home.open_to_write(name) } }

// Falling behind is safe, so a failure mustn't waste the attempt that has just been paid for.
pub fn Tally.set(self, count: Size) {
  @file.write_at(0, encode(count)) catch e { Log.line("couldn't update the tally: {e}") }
}

// The count is there twice, so that a torn write can't pass for some other number.
fn encode(count: Size) -> Text { "{count.zero_pad(17)}\n".repeat(2) }

fn decode(contents: [u8]) -> Size? {
  count = try Size.of(try contents.cut('\n').0.to_int())
  if contents == encode(count).bytes { count } else { none }
}

test "a torn write reads as the old count, the new one or neither" (was: Size, now: Size, at: u8) {
  split = Int(at) % encode(0).size
  torn = concat([encode(now).bytes[..split], encode(was).bytes[split..]])
  expect decode(encode(now)) == now
  expect decode(torn) is none or decode(torn) == was or decode(torn) == now
}
