import bytes
import file_details
import io
import sim
import server/scenarios { read_file, run_command, write_file }
import server/wal
import ./fake_drive { Drive, FakeDrive }
import ./inspection { inspect }
import ./ledger { Ledger, Record }
import ./machine { on_disk, with_machine }

with Drive = FakeDrive {}

// Both of the capture's blocks are left doubtful, and have allowance left.
fn begin(folder: Str) {
  _ = run_command("init {folder} --blocks 2 --block-size 4")
  expect run_command("capture {folder} --passes 1 --reader drive ??").exit_code == 3
}

// Leaves the map as a kill during the image's sync would.
fn interrupt_sync(folder: Path) {
  var journal = wal.open_blocking(folder, "map", _ => true)
  journal.append(bytes.encode(Record.syncing))
}

// The map is judged by its records, since opening a journal changes its padding.
fn all_of(folder: Path) -> (Ledger, Map<Text, List<u8>>) {
  var files = Map<Text, List<u8>>()
  opened = io.Folder.open_to_read(folder)
  for entry in opened.walk(_ => true) {
    is_compared = entry.stat.kind is :file and not entry.name.starts_with("map.")
    files[entry.name] = if is_compared { opened.read(entry.name) } else { [] }
  }

  (inspect(folder), files)
}

fn give_name_to_b(is_link: Bool) {
  if is_link {
    io.remove("t")
    file_details.make_symlink("b", "t")
  } else {
    io.rename("t", "a")
    io.rename("b", "t")
  }
}

fn is_locked(folder: Path) -> Bool {
  _ = io.lock(folder, 0s) catch io.Error { reason: :busy, .. } { return true }
  false
}

const most_operations = 260

test "whenever its name is given to another capture, a command changes only its own folder"
    with scenarios {
  set_time_limit(120s)
  with_machine(() => {
    (command, usual_code) = each(
      ("capture t --passes 1 --reader drive .?", 3),
      ("choose t --use vote", 0),
      ("init t --blocks 2 --block-size 4", 0),
    )

    is_init = command.starts_with("init")
    begin("b")
    other = on_disk(() => all_of("b"))
    if not is_init { begin("a") }

    is_link = each(true, false)
    on_disk(() => {
      if is_init { io.make_folders("a") } else { interrupt_sync("a") }
      if is_link { file_details.make_symlink("a", "t") } else { io.rename("a", "t") }
    })

    operation = each(1..=most_operations)
    (result, had_begun) = sim.pause_at_file_operation(
      operation,
      1m,
      () => run_command(command),
      _ => on_disk(() => {
        give_name_to_b(is_link)
        is_locked("a/")
      }),
    )

    if operation == most_operations { expect had_begun is none }
    if had_begun != true { return }

    expect on_disk(() => all_of("t")) == other
    if is_init { return }

    expect result.exit_code == usual_code
      or (result.exit_code == 1 and result.stderr.lines().last()?.contains("moved") == true)
    expect run_command("capture a --reader drive ..").exit_code == 0
    expect read_file("a/image") == "<00><01>"
  })
}

test "a file that's opened through a link is its target, and has the link's name" with scenarios {
  with_machine(() => {
    write_file("t/target", "old")
    name = on_disk(() => {
      file_details.make_symlink("target", "t/link")
      file = Home.open("t").open_to_write("link")
      file.write_at(0, "new")
      copy file.name
    })

    expect name == "t/link" and read_file("t/target") == "new"
  })
}
