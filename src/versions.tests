import bytes
import codec
import io
import system { FakeDisk, FakeLog }
import unix { FakeProcess }
import server/wal
import ./capture
import ./fake_folder { read_middle, with_each_fault }
import ./inspection { inspect }
import ./ledger { replay }
import ./map_files
import ./refusal { Refusal }
import ./tape { Span }

with Fs, Disk, FileInfo, FileControl = FakeDisk.new(), Log = FakeLog.new()
with Process = FakeProcess.new()

fn create_before_tallies() {
  // This is the record that init wrote then, for 12 blocks of 4 bytes.
  first = codec.from_hex("c22ea1837a052d7aceb704040ca1026e5645e482731bc74a00c0b0b40c") else []
  var journal = wal.open_blocking("t", map_files.name, _ => true)
  journal.append(first)
}

test "a capture that was set up before there were tallies goes on, and gets one" {
  create_before_tallies()
  var target = capture.open("t")
  read_middle(edit target, :good, "abcd")
  expect inspect("t").map.is_confirmed(1) and tally.read("t") == 5
}

// Stands for a run of a version from before tallies, which compacts the map unless it refuses it.
fn run_before_tallies() {
  var state: Ledger? = none
  var journal = wal.open_blocking("t", map_files.name, encoded => {
    record = bytes.try_decode<Record>(encoded)
    record is some(:snapshot(_, _) | :charged(_) | :delivered(_) | :syncing | :saved)
      and replay(edit state, encoded)
  }) catch e {
    expect e.cause is :damaged
    return
  }

  found = state else panic("the map is empty")
  journal.set_checkpoint_size(1)
  for _ in 0..10 { journal.append(bytes.encode(Record.saved)) }
  journal.checkpoint_if_due(put => put(bytes.encode(Record.snapshot(found.tape, found.map.runs()))))
}

test "a version from before tallies can't make a whole capture look unfinished" {
  create_before_tallies()
  var target = capture.open("t")
  read_middle(edit target, :good, "abcd")
  _ = take target

  run_before_tallies()
  expect inspect("t").map.is_confirmed(1)
}

test "whatever stops this version, and whichever runs next, only a map that's cut is refused" {
  create_before_tallies()

  // The old version left a charge, so there's something to count.
  io.save("t/image", "\0".repeat(12 * 4))
  var journal = wal.open_blocking("t", map_files.name, _ => true)
  journal.append(bytes.encode(Record.charged(Span { first: 0, count: 1 })))
  _ = take journal

  with_each_fault(() => { _ = capture.open("t") })
  for _ in 0..2 {
    if each(true, false) { run_before_tallies() } else { _ = capture.open("t") }
    expect inspect("t").map.blocks[0].attempts == 1
  }

  var target = capture.open("t")
  cut = [0, 1].map(number => io.read(map_files.path("t", number)))
  target.charge(Span { first: 1, count: 1 })
  _ = take target
  for number, contents in cut { io.save(map_files.path("t", number), contents) }
  expect capture.open("t") fails Refusal.cut_short
}
