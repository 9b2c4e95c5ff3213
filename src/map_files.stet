// map.0 and map.1 are the two files of the journal, whose records are in ledger.stet.
import file_details
import io
import server/wal
import ./home { Home }
import ./ledger { Ledger, replay }

pub const name = "map"

pub fn path(folder: Path, number: Int) -> Path { "{folder}/{name}.{number}" }

// The journal finds its files by the folder's path, and from then on holds them open.
pub fn open_journal(home: Home, edit state: Ledger?) -> wal.BlockingLog {
  home.check_in_place()
  journal = wal.open_blocking(home.path, name, record => replay(edit state, record))
  home.check_in_place()
  journal
}

// The journal makes both of its files before it writes to either, so no crash leaves this.
pub fn has_lost_one(folder: Path) -> Bool {
  [0, 1].any(number => {
    is_written = io.stat(path(folder, number)) is some(file) and file.size > 0
    is_written and not io.exists(path(folder, 1 - number))
  })
}

pub fn set_mode(home: Home, mode: Int) {
  for number in 0..=1 {
    file = home.handle.open_to_write("{name}.{number}", create: false)

    // On a disk such as exFAT, all files have one mode, and setting it can fail.
    if file_details.metadata_of(file).mode != mode { file_details.set_metadata(file, mode: mode) }
    file.sync()
  }
}
