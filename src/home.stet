// The folder that a run began in. Its path may come to mean another capture, if the folder is
// renamed or a link is pointed elsewhere. So the run holds it open, and makes its changes through
// that.
import io
import ./refusal { Refusal }

pub data Moved {}

pub Moved is Shown {
  fn text(self) -> LogLine {
    "the folder was moved or replaced during this run, so run again under the name that it has now"
  }
}

// Throughout the program, a `home` is one of these, and a `folder` is just a path. A function that
// only reads takes a `folder`, so that `plan`, `report` and `compare` needn't open one for editing.
//
// `path` is only for reading, and for the journal, which can't be opened any other way. Call
// `check_in_place` before acting on what either of them found.
pub type Home { pub readonly path: Path, pub readonly handle: io.Folder }

pub fn Home.open(folder: Path) -> Home {
  Home { path: folder, handle: io.Folder.open_to_edit(folder) }
}

pub fn Home.lock(self) -> io.Lock {
  @handle.lock(0s) catch io.Error { reason: :busy, .. } { fail Refusal.in_use }
}

pub fn Home.check_in_place(self) { check_leads_to(@path, @handle.stat() else fail Moved {}) }

fn check_leads_to(folder: Path, original: io.Stat) {
  if io.stat(folder)?.is_same_file(original) != true { fail Moved {} }
}

// A move can make the work fail in many ways, whose messages would be about the wrong folder.
pub fn blaming_moves<T: Owned, E>(folder: Path, work: fn() -> T fails E) -> T {
  began_in = io.stat(folder)
  work() catch e {
    if began_in is some(original) { check_leads_to(folder, original) }
    fail e
  }
}

pub fn Home.open_to_write(self, name: Literal, create: Bool = true) -> io.File {
  // It opens nothing but what the name leads to.
  claim before io.Folder.open_to_write(within, target, creates, _, _) {
    within.name == @handle.name and @leads_to(name, target) and creates == create
  }

  claim never uses files except [files.read, io.Folder.open_to_write]

  // It returns that very file, under the name that was asked for.
  claim if succeeds {
    result.name == @handle.name_of(name)
      and any io.Folder.open_to_write(_, _, _, _, _) returned file {
        identical(file.handle, result.handle)
      }
  }

  // A file that's opened through a link has its target's name. We give it the link's, since that's
  // the one that our messages and our callers' claims know it by.
  file = @handle.open_to_write(@resolve(name), create)
  io.File.of(file.into_handle(), @handle.name_of(name))
}

// Makes the subfolder if it's missing.
pub fn Home.subfolder(self, name: Literal) -> io.Folder {
  claim before io.Folder.make_folders(within, target, _, _) {
    within.name == @handle.name and @leads_to(name, target)
  }

  claim if succeeds {
    any io.Folder.subfolder(within, target) returned opened {
      within.name == @handle.name and @leads_to(name, target) and identical(opened, result)
    }
  }

  resolved = @resolve(name)
  @handle.make_folders(resolved)
  @handle.subfolder(resolved)
}

// An open folder follows no link, so this follows one that stays inside it. Any other is denied.
pub fn Home.resolve(self, name: Literal) -> Text {
  if @handle.stat(name)?.kind != :link { return name }

  (top, target) = (io.real_path(@path), io.real_path("{@path}/{name}"))
  @check_in_place()
  target.strip_prefix("{top}/") else fail @handle.error(name, :denied)
}

// A name leads to itself, unless it was seen to be a link. Where a link leads is only tested.
spec fn Home.leads_to(self, name: Str, target: Str) -> Bool {
  target == name or any io.Folder.stat(within, asked) returned found {
    within.name == @handle.name and asked == name and found is some(entry) and entry.kind is :link
  }
}

// Returns none if the file is missing.
pub fn contents_of(file: Path) -> List<u8>? {
  claim if succeeds {
    match result {
      some(contents) => io.read(file, _) returned contents
      none => any io.read(path, _) failed problem { path == file and problem.reason is :missing }
    }
  }

  io.read(file) catch io.Error { reason: :missing, .. } { none }
}
