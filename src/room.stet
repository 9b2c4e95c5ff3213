// Checks that the disk, and any limit on file size, leave room for what's about to be written.
import io
import unix
import ./map_files
import ./tape { BlockSize, Span, Tape }

pub data NoRoom { span: Span, needed: Int }

pub NoRoom is Shown {
  fn text(self) -> LogLine {
    "reading {@span} could take {@needed} bytes of disk, so make that much room or lower --stretch"
  }
}

pub data SizeLimited { limit: Int, needed: Int }

pub SizeLimited is Shown {
  fn text(self) -> LogLine {
    "a file could reach {@needed} bytes, so raise the limit on file size (ulimit -f) from {@limit}"
  }
}

// A reading may double in the journal, and goes to the image and perhaps to a file of its own.
// Those two take whole pages, and the journal's file grows in steps.
fn room_for(readings: Int, block_size: BlockSize) -> Int {
  readings * (4 * block_size + 2 * 4096) + (1 << 20)
}

// An attempt would be wasted if its readings couldn't be kept.
pub fn check_free_space(lock: io.Lock, span: Span, block_size: BlockSize) {
  needed = room_for(span.count, block_size)
  match Disk.free_space(lock.file) {
    :ok(free) => if free < needed { fail NoRoom { span, needed } }
    :failed(:unsupported) => {}  // This kind of disk doesn't say.
    :failed(reason) => fail reason
  }
}

// No write may go past the limit on file size, even in an image that's already that long.
pub fn check_size_limit(folder: Path, shape: Tape, new_readings: Int) {
  limit = match Process.resource_limit(:file_size) {
    :ok(soft, _) => soft
    :failed(reason) => fail reason
  }

  if limit == unix.unlimited { return }

  // The journal counts twice, since a snapshot can be longer than the records that it replaces.
  var journal_size = room_for(new_readings, shape.block_size)
  for number in 0..=1 {
    journal_size += 2 * io.open(map_files.path(folder, number)).size()
  }

  needed = max(shape.size(), journal_size)
  if limit < needed { fail SizeLimited { limit, needed } }
}

// Recovering and choosing read nothing from the tape, but still write to the image and the journal.
pub fn check_size_limit_for_saving(folder: Path, shape: Tape) {
  check_size_limit(folder, shape, new_readings: 0)
}
