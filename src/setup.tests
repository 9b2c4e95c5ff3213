import file_details
import system { FakeDisk, FakeLog }
import unix { FakeProcess }
import ./capture { compact_at_each_save }
import ./fake_folder { opened, read_middle, with_each_fault }
import ./inspection { inspect }

with Fs, Disk, FileInfo, FileControl = FakeDisk.new(), Log = FakeLog.new()
with Process = FakeProcess.new()

fn mode_of(name: Str) -> Int? { file_details.metadata("t/{name}", true)?.mode }

test "whatever stopped an earlier init, each file gets the mode that the umask gives" {
  shape = Tape { blocks: 3, block_size: 2, allowance: 4 }
  (umask, mode) = each((0o002, 0o664), (0o077, 0o600))

  // The earlier init may have had another umask, unless it's the one that takes effect.
  is_same_umask = each(true, false)
  Fs.default_umask = if is_same_umask { umask } else { 0o022 }
  with_each_fault(() => create("t", shape))
  Fs.default_umask = umask
  create("t", shape) catch Refusal.taken {
    if not is_same_umask { return }
  }

  Disk.restart(0)
  _ = capture.open("t")
  for name in ["map.0", "map.1", "tally", "image"] { expect mode_of(name) == mode }
}

test "recovering, compacting and a second init leave the map's modes as they are" {
  _ = opened()
  (first, second) = each((0o600, 0o600), (0o664, 0o640))
  file_details.chmod("t/map.0", first)
  file_details.chmod("t/map.1", second)
  Fs.default_umask = each(0o002, 0o077)
  Fs.files["t/map.0"].extend("\n1 2 torn")

  var target = capture.open("t")
  compact_at_each_save(edit target)
  read_middle(edit target, :good, "ab")
  _ = take target
  expect opened() fails Refusal.taken
  expect mode_of("map.0") == first and mode_of("map.1") == second
}

// Removes the file if the size is none.
fn cut_to(name: Str, size: Int?) {
  match size {
    some(kept) => Fs.files["t/{name}"].truncate(kept)
    none => io.remove("t/{name}")
  }
}

test "whatever a copy has lost, init is advised just where it would succeed" {
  stage = each("new", "begun", "compacted")
  var target = opened()
  if stage == "compacted" { compact_at_each_save(edit target) }
  if stage != "new" { read_middle(edit target, :good, "ab") }
  _ = take target

  // The journal's first line has 15 bytes.
  cut_to("map.0", each(none, 0, 5, 15, 30, 1 << 20))
  cut_to("map.1", each(none, 0, 30, 1 << 20))
  cut_to("tally", each(none, 0, 1 << 20))
  match each("image", "image.new", "readings", "label") {
    "image" => {}
    name => io.rename("t/image", "t/{name}")
  }

  files = copy Fs.files
  advice = {
    _ = if each(true, false) { inspect("t") } else { capture.open("t").ledger }
    return
  } catch e {
    "{e}"
  }

  expect Fs.files == files
  create("t", Tape { blocks: 1, block_size: 1, allowance: 1 }) catch _ {
    expect ["unfinished", "damaged", "image is missing"].any(words => advice.contains(words))
    return
  }

  expect advice == "{Refusal.not_set_up}"
}
