// image.new is the copy that recovery makes of an image whose sync may have failed.
//
// After a failed sync, the holes that were being filled may never reach the disk, even if they're
// written and synced again. Only a new file is safe.
import io
import ./home { Home }
import ./image { is_synced }
import ./refusal { Refusal }
import ./tape { Tape }

const name: Literal = "image.new"
const piece_size = 4 << 20

pub fn path(folder: Path) -> Path { "{folder}/{name}" }

pub fn replace_image(home: Home, shape: Tape) {
  // Only a whole copy takes the image's place, and only once it has been synced.
  claim before io.Folder.rename(within, from, to, _, into) {
    within.name == home.handle.name
      and into is none
      and to == image.name
      and is_copied(home.handle.name_of(to), home.handle.name_of(from), shape.size())
      and after io.File.write_at(_, _, _) returned _ { is_synced(home.handle.name_of(from)) }
  }

  claim if succeeds { io.Folder.rename(_, _, image.name, true, _) returned _ }

  // The original isn't touched.
  claim before io.File.write_at(file, _, _) { file.name == home.handle.name_of(name) }
  claim before io.File.resize(file, size) {
    file.name == home.handle.name_of(name) and size == shape.size()
  }

  claim before io.Folder.remove(within, removed, _) {
    within.name == home.handle.name and removed == name
  }

  Log.line("the last run ended while it was syncing the image, so making a fresh copy of that")
  original = home.open_to_write(image.name, create: false)
  home.handle.remove(name)
  fresh = home.handle.create_new(name, replacing: home.resolve(image.name))
  fresh.resize(shape.size())
  copy_sparsely(original, fresh, shape.size())
  fresh.sync()
  fresh.close()
  home.handle.rename(name, image.name)
}

// A copy that failed may have filled the disk.
pub fn discard(home: Home) {
  claim before io.Folder.remove(within, removed, _) {
    within.name == home.handle.name and removed == name
  }

  claim never uses files except [io.Folder.remove]

  as_cleanup(() => home.handle.remove(name)) catch e { Log.line("couldn't remove {e}") }
}

spec fn is_copied(from: Str, to: Str, size: Int) -> Bool {
  any copy_sparsely(source, target, copied) returned _ {
    source.name == from and target.name == to and copied == size
  }
}

// The map can't say which blocks have bytes, since it may be from a backup, and the user may have
// mended some. So this reads them all. The target has to begin as zeros.
fn copy_sparsely(source: io.File, target: io.File, size: Size) {
  // Each piece is written where it was read from.
  claim before write_sparsely(file, at, piece) {
    file.name == target.name and any io.File.read_exact(from, offset, _) returned got {
      from.name == source.name and offset == at and got == some(piece)
    }
  }

  claim never uses files except [files.read, write_sparsely]

  // No byte is left out.
  claim if succeeds {
    every byte in 0..size {
      any write_sparsely(_, at, piece) returned _ { at <= byte < at + piece.size }
    }
  }

  var at = 0
  while at < size {
    piece = source.read_exact(at, min(piece_size, size - at)) else fail Refusal.image_changed
    write_sparsely(target, at, piece)
    at += piece.size
  }
}

const blank_page = [u8(0); 4096]

// Leaves a hole for each page of zeros.
fn write_sparsely(target: io.File, at: Size, piece: [u8]) {
  // Each write is a part of the piece, in its own place.
  claim before io.File.write_at(file, offset, part) {
    file.name == target.name
      and at <= offset <= at + piece.size - part.size
      and part == piece[offset - at..offset - at + part.size]
  }

  // Only zeros are left out.
  claim if succeeds {
    every index, byte in piece { byte == 0 or is_written(at + index) }
  }

  var start = 0
  while start < piece.size {
    invariant every index, byte in piece { index >= start or byte == 0 or is_written(at + index) }

    var end = start
    while end < piece.size and not begins_blank(piece[end..]) {
      end = min(end + blank_page.size, piece.size)
    }

    if end > start { target.write_at(at + start, piece[start..end]) }
    start = end + blank_page.size
  }
}

fn begins_blank(rest: [u8]) -> Bool {
  claim if result {
    every index in 0..min(rest.size, blank_page.size) { rest[index] == 0 }
  }

  blank_page.starts_with(rest.first_items(blank_page.size))
}

spec fn is_written(byte: Int) -> Bool {
  any io.File.write_at(_, at, piece) returned _ { at <= byte < at + piece.size }
}
