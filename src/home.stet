// The folder that a run began in. Its path may come to mean another capture, if the folder is
// renamed or a link is pointed elsewhere. So the run holds it open, and makes its changes through
// that.
import io

pub data Moved {}

pub Moved is Shown {
  fn text(self) -> LogLine {
    "the folder was moved or replaced during this run, so run again under the name that it has now"
  }
}

// `path` is only for reading, and for the journal, which can't be opened any other way. Call
// `check_in_place` before acting on what either of them found.
pub type Home { pub readonly path: Path, pub readonly held: io.Folder }

pub fn open(path: Path) -> Home { Home { path, held: io.Folder.open_to_edit(path) } }

pub fn Home.check_in_place(self) { check_leads_to(@path, @held.stat() else fail Moved {}) }

fn check_leads_to(path: Path, folder: io.Stat) {
  if io.stat(path)?.is_same_file(folder) != true { fail Moved {} }
}

// A move can make the work fail in many ways, whose messages would be about the wrong folder.
pub fn blaming_moves<T: Owned, E>(path: Path, work: fn() -> T fails E) -> T {
  began_in = io.stat(path)
  work() catch e {
    if began_in is some(folder) { check_leads_to(path, folder) }
    fail e
  }
}

pub fn Home.open_to_write(self, name: Literal, create: Bool = true) -> io.File {
  claim if succeeds { result.name == @held.name_of(name) }

  io.File.of(@held.open_to_write(@resolve(name), create).into_handle(), @held.name_of(name))
}

// Makes the subfolder if it's missing.
pub fn Home.subfolder(self, name: Literal) -> io.Folder {
  resolved = @resolve(name)
  @held.make_folders(resolved)
  @held.subfolder(resolved)
}

// An open folder follows no link, so this follows one that stays inside it. Any other is denied.
pub fn Home.resolve(self, name: Literal) -> Text {
  if @held.stat(name)?.kind != :link { return name }

  (top, target) = (io.real_path(@path), io.real_path("{@path}/{name}"))
  @check_in_place()
  target.strip_prefix("{top}/") else fail @held.error(name, :denied)
}
