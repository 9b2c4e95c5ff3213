import system { FakeDisk, FakeLog }
import unix { FakeProcess }
import ./block_map { Block }
import ./capture { begin_sync }
import ./fake_folder {
  capture_until_sync_fails, expect_recovered, most_steps, opened, read_middle, reading_of,
  with_each_fault,
}
import ./inspection { inspect }
import ./tape { Reading, Span, Verdict }

with Fs, Disk, FileInfo, FileControl = FakeDisk.new(), Log = FakeLog.new()
with Process = FakeProcess.new()

test "the fresh copy of the image has every confirmed and doubtful block" (blocks: List<Verdict>) {
  picture = blocks.map(verdict => [".", "?", "x"][Int(verdict)]).join("") + "."
  capture_until_sync_fails(picture, 1500)
  expect_recovered(picture, 1500)
}

test "the image is copied if its sync fails just after the journal's file has grown" {
  picture = ".".repeat(25) + "???" + ".".repeat(28)
  capture_until_sync_fails(picture, 1500)
  expect_recovered(picture, 1500)
}

test "the fresh copy of the image has the whole of a run that's copied in pieces" {
  block_size = piece_size * 3 / 4 + 1
  capture_until_sync_fails("x...??.", block_size)
  expect_recovered("x...??.", block_size)
}

test "recovery keeps a missing block that was mended by hand" {
  capture_until_sync_fails("...x.", 4)
  io.open_to_write("t/image").write_at(12, "mine")
  expect capture.open("t").ledger.map.blocks[3] == Block { attempts: 1, state: :failed }
  expect Fs.files["t/image"][12..16] == "mine"
}

test "recovery keeps the blocks that a map from a backup doesn't know, and none is charged" {
  var target = opened()
  target.charge(Span { first: 0, count: 1 })
  target.deliver([Reading { block: 0, verdict: :good, bytes: "ab".bytes }])
  begin_sync(edit target)
  _ = take target
  (map, count) = (io.read("t/map.0"), io.read("t/tally"))

  var finished = capture.open("t")
  read_middle(edit finished, :good, "cd")
  _ = take finished
  io.save("t/map.0", map)
  io.save("t/tally", count)

  var restored = capture.open("t")
  expect Fs.files["t/image"] == "abcd\0\0"
  expect restored.charge(Span { first: 1, count: 2 }) fails image.Unaccounted { block: 1 }
  expect inspect("t").map.blocks[1] == Block {}
}

type SmallSize = Int where 1 <= it <= 5000

test "whatever the image holds, recovery changes only the block that was waiting" (
  blocks: [Verdict; 5],
  block_size: SmallSize,
  edits: List<(u16, u8)>,
) {
  capture_until_sync_fails(
    blocks.map(verdict => [".", "?", "x"][Int(verdict)]).join("") + ".",
    block_size,
  )
  waiting = reading_of("......", 5, block_size)
  file = io.open_to_write("t/image")
  for (at, byte) in edits { file.write_at(Int(at) % (6 * block_size), [byte]) }

  expected = concat([file.read_all()[..5 * block_size], waiting.bytes])
  map = inspect("t").map
  expect capture.open("t").ledger.map.blocks[..5] == map.blocks[..5]
  Disk.restart(0)
  is_intact = Fs.files["t/image"] == expected
  expect is_intact
}

test "the copy writes just the pages that aren't all zeros" (marks: [u16?; 6]) {
  var original = List.filled(6 * 4096, u8(0))
  for page, mark in marks {
    if mark is some(at) { original[page * 4096 + Int(at) % 4096] = 1 }
  }

  Fs.files["original"] = original
  fresh = io.open_to_write("fresh")
  fresh.resize(original.size)
  copy_sparsely(io.open("original"), fresh, original.size)
  expect Fs.files["fresh"] == original
  expect Disk.write_at.calls.sum(call => call.args.data.size)
    == 4096 * marks.count(mark => mark is not none)
}

test "a copy that doesn't fit doesn't leave the disk full" {
  capture_until_sync_fails("xxxxxxx.", 1 << 20)
  Fs.free_bytes = 4 << 20
  expect capture.open("t") fails io.Error { path: "t/image.new", reason: :full, .. }
  expect not Fs.files.has("t/image.new")
}

test "a power cut or a failure at any step of the copy loses nothing" {
  capture_until_sync_fails("..x?.", 4096)
  with_each_fault(() => { _ = capture.open("t") })
  expect_recovered("..x?.", 4096)
}

test "a failure at any step of the copy leaves no extra file" {
  capture_until_sync_fails("..x?.", 4096)
  names = io.list_names("t")
  Fs.failing_changes = [each(0..most_steps)]
  { _ = capture.open("t") } catch _ {}
  expect io.list_names("t") == names
}
