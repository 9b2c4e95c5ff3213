// readings/B.N has the doubtful reading that block B gave at its Nth attempt.
import io
import ./home { Home, contents_of }
import ./ledger { Ledger }
import ./readings { Kept, Readings }
import ./tape { Reading }

const name: Literal = "readings"

// The reading that should have had this name waits in the journal until the name is free.
pub data NameTaken { file: Path }

pub NameTaken is Shown {
  fn text(self) -> LogLine {
    "{@file} holds some other reading, so move it aside and run again"
  }
}

pub type Unusable = no_readings(block: Int) | wrong_size(block: Int, attempt: Int)

pub Unusable is Shown {
  fn text(self) -> LogLine {
    match self {
      :no_readings(block) => "block {block} has no readings left in readings/"
      :wrong_size(block, attempt) => "reading {attempt} of block {block} has the wrong size"
    }
  }
}

pub fn path(folder: Path) -> Path { "{folder}/{name}" }

fn file_name(block: Int, attempt: Int) -> Text { "{block}.{attempt}" }

fn file_path(folder: Path, block: Int, attempt: Int) -> Path {
  "{folder}/{name}/{file_name(block, attempt)}"
}

// Reads a block's files in readings/. An attempt has none if it gave no bytes, or it was deleted.
pub fn load(folder: Path, state: Ledger, block: Int) -> Readings {
  var kept = List<Kept>()
  for attempt in 1..=state.map.blocks[block].attempts {
    file = file_path(folder, block, attempt)
    contents = io.read(file, max_bytes: state.tape.block_size) catch e {
      if e.reason is :missing { continue }
      if e.reason is :too_large { fail Unusable.wrong_size(block, attempt) }
      fail e
    }

    if contents.size != state.tape.block_size { fail Unusable.wrong_size(block, attempt) }
    kept.push(Kept { attempt, bytes: contents })
  }

  if kept.is_empty() { fail Unusable.no_readings(block) }
  Readings { kept }
}

// Whether any of the block's files has just these bytes.
pub fn has(folder: Path, block: Int, attempts: Int, held: [u8]) -> Bool {
  for attempt in reverse 1..=attempts {
    if contents_of(file_path(folder, block, attempt)) is some(kept) and kept == held { return true }
  }

  false
}

pub fn save(home: Home, reading: Reading, attempt: u8) {
  // A file is only saved under a free name, or over the very same bytes.
  claim before io.Folder.save(within, file, written, _, _) {
    (any io.Folder.read(from, source, _) failed problem {
      from.name == within.name and source == file and problem.reason is :missing
    })
      or any io.Folder.read(from, source, _) returned kept {
        from.name == within.name and source == file and kept == written
      }
  }

  claim if succeeds { io.Folder.save(_, _, reading.bytes, _, true) returned _ }
  claim never uses files except [files.read, Home.subfolder, io.Folder.save]

  subfolder = home.subfolder(name)
  file = file_name(reading.block, attempt)
  if has_other_bytes(subfolder, file, reading.bytes) {
    fail NameTaken { file: file_path(home.path, reading.block, attempt) }
  }

  // If an interrupted save left the same bytes there, their name may not be synced yet.
  subfolder.save(file, reading.bytes)
}

fn has_other_bytes(subfolder: io.Folder, file: Str, bytes: [u8]) -> Bool {
  (subfolder.read(file) != bytes) catch io.Error { reason: :missing, .. } { false }
}
