// Tells from a program's first line that Linux won't start it. Trying it would cost an attempt.
import exec
import file_details
import io
import system

// Linux looks at only this much of a file to decide how to run it.
const head_size = 256

const blank = ascii_set(" \t")
const name_end = ascii_set(" \t\n\0")

pub type Problem = no_line | no_interpreter | bad_interpreter(name: Text)

pub Problem is Shown {
  fn text(self) -> LogLine {
    match self {
      :no_line => "it's a script that doesn't begin with a #! line"
      :no_interpreter => "its #! line names no interpreter in its first {head_size} bytes"
      :bad_interpreter(name) if name.ends_with("\r") =>
        "its #! line ends in a carriage return, so give it Unix line endings"
      :bad_interpreter(name) => "its #! line names {name}, which is missing or isn't executable"
    }
  }
}

// A program that's missing, or that this user may not read, isn't checked.
pub fn check(program: Setting) {
  path = exec.which(program) else return
  file = file_details.open_regular_file(path) catch io.Error { reason: :denied, .. } { return }
  var head = [u8(0); head_size]
  size = file.read_at(0, edit head)
  if interpreter(head[..size]) is some(name) and not is_executable(name) {
    fail Problem.bad_interpreter(name)
  }
}

// Returns none for a binary.
fn interpreter(head: [u8]) -> Text? {
  line = head.strip_prefix("#!") else {
    if head.has(0) { return none }
    fail Problem.no_line
  }

  rest = line[line.skip(0, blank)..]
  end = rest.find_in(name_end)
  name = rest[..end else rest.size]
  is_cut_off = end is none and head.size == head_size
  if name.is_empty() or is_cut_off { fail Problem.no_interpreter }
  system.decode_file_name(name)
}

// An interpreter is never looked for on the PATH.
fn is_executable(name: Str) -> Bool {
  path = system.any_path(name)
  FileInfo.check_access(path, :execute) is not :failed(_) and io.stat(path)?.kind == :file
}
