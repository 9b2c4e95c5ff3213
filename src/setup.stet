// Sets up a folder for one tape, as `init` asks.
import bytes
import io
import ./block_map { Block, Run }
import ./fresh_copy
import ./home { Home }
import ./image
import ./kept_readings
import ./ledger { Ledger, Record }
import ./map_files
import ./refusal { Refusal }
import ./tally
import ./tape { Tape }
import ./votes

pub fn create(folder: Path, shape: Tape) {
  io.make_folders(folder)
  home = Home.open(folder)
  _lock = home.lock()
  if has_part_of_a_capture(folder) { fail Refusal.taken }

  var state: Ledger? = none
  var journal = map_files.open_journal(home, edit state)
  if state is not none { fail Refusal.taken }

  // The journal makes its files private, while the tally gets what the umask gives.
  tally.create(home)
  map_files.set_mode(home, tally.mode(home))

  // The first run makes the image, so that setting up takes effect with this one write.
  runs: List<Run> = [Run { count: shape.blocks, block: Block {} }]
  journal.append(bytes.encode(Record.counted_snapshot(shape, runs, 0)))
}

// Whether the folder rules out `init`, even if no record can be read from it.
pub fn has_part_of_a_capture(folder: Path) -> Bool {
  needed: List<Path> = [
    image.path(folder),
    fresh_copy.path(folder),
    kept_readings.path(folder),
    votes.path(folder),
  ]
  needed.any(path => io.exists(path))
    or tally.would_be_lost(folder)
    or map_files.has_lost_one(folder)
}
