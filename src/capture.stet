// A capture's folder, and the only module that writes to it.
//
//     map.0, map.1   the journal
//     image          the sparse output file
import bytes
import io
import server/wal
import ./block_map { Block, Run }
import ./ledger { Ledger, Record, replay }
import ./tape { Tape }

const journal_name = "map"

pub table Refusal | message: LogLine {
  not_set_up      | "there's no capture in that folder, so run init first"
  taken           | "that folder already holds a capture, or part of one"
  in_use          | "that capture is in use by another run, or by its reader"
  image_changed   | "the image is missing or has changed size, so the map no longer describes it"
}

pub Refusal is Shown {
  fn text(self) -> LogLine { @message }
}

pub fn create(folder: Path, shape: Tape) {
  io.make_folders(folder)
  _lock = lock(folder)
  if io.exists("{folder}/image") or io.exists("{folder}/readings") { fail Refusal.taken }

  var state: Ledger? = none
  var journal = wal.open_blocking(folder, journal_name, record => replay(edit state, record))
  if state is not none { fail Refusal.taken }

  // The first run makes the image, so that setting up is this one write.
  journal.append(bytes.encode(Record.snapshot(shape, [
    Run { count: shape.blocks, block: Block {} },
  ])))
}

fn lock(folder: Path) -> io.Lock {
  io.lock("{folder}/", 0s) catch e {
    if e.reason is :busy { fail Refusal.in_use }
    if e.reason is :missing { fail Refusal.not_set_up }
    fail e
  }
}

// Reads the map and changes nothing, so it's safe beside a running capture.
pub fn inspect(folder: Path) -> Ledger {
  loop {
    var state: Ledger? = none
    wal.read(folder, journal_name, record => replay(edit state, record)) catch e {
      if e.cause is :busy { continue }  // A running capture has just compacted the journal.
      if e.cause is :missing { fail Refusal.not_set_up }
      fail e
    }

    found = state else fail Refusal.not_set_up
    if has_begun(found) { check_image(folder, found.tape) }
    return found
  }
}

fn has_begun(state: Ledger) -> Bool { state.map.blocks.any(block => block.attempts > 0) }

fn check_image(folder: Path, shape: Tape) {
  if io.stat("{folder}/image")?.size != shape.blocks * shape.block_size {
    fail Refusal.image_changed
  }
}
