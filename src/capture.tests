import file_details
import system { FakeDisk, FakeLog }
import unix { FakeProcess }
import ./fake_folder { choose_middle, image_of, opened, read_middle, reading_of, with_each_fault }
import ./readings { Source }

with Fs, Disk, FileInfo, FileControl = FakeDisk.new(), Log = FakeLog.new()
with Process = FakeProcess.new()

// Other modules' tests use these two, which reach a capture's private parts.
pub fn compact_at_each_save(edit target: Capture) { target.journal.set_checkpoint_size(1) }
pub fn begin_sync(edit target: Capture) { target.record(:syncing) }

test "a long attempt is saved as it goes, and the journal is compacted" {
  var target = opened(batch_bytes)
  target.charge(Span { first: 0, count: 3 })
  target.deliver([Reading { block: 0, verdict: :good, bytes: List.filled(batch_bytes, u8(7)) }])
  expect target.ledger.map.is_confirmed(0) and inspect("t") == target.ledger
  expect Fs.files["t/map.0"].size + Fs.files["t/map.1"].size < batch_bytes
}

test "a power cut or a failure while the journal is compacted loses no charge and no reading" {
  var target = opened()
  read_middle(edit target, :doubtful, "ab")
  compact_at_each_save(edit target)
  target.charge(Span { first: 0, count: 3 })
  target.deliver([reading_of("..", 0, 2), reading_of("..", 1, 2)])
  with_each_fault(() => target.save())
  _ = take target

  map = copy open("t").ledger.map
  expect map.blocks.map(block => block.attempts) == [1, 2, 1]
  expect map.is_confirmed(0) and map.is_confirmed(1) and not map.is_confirmed(2)
  expect Fs.files["t/image"] == image_of("..x", 2) and Fs.files["t/readings/1.1"] == "ab"
}

test "a caller that ignores a failure can't spoil the map, or confirm bytes that were lost" {
  var target = opened(4096)
  with_each_fault(() => {
    target.charge(Span { first: 0, count: 3 })
    for block in 0..3 {
      target.deliver([reading_of("...", block, 4096)]) catch _ {}
      target.save() catch _ {}
    }
  })

  _ = take target
  for block, entry in open("t").ledger.map.blocks {
    saved = Fs.files["t/image"][block * 4096..(block + 1) * 4096]
    is_intact = saved == reading_of("...", block, 4096).bytes
    expect is_intact or entry.state is not :confirmed
  }
}

test "a tally that can't be written doesn't waste the attempt" {
  var target = opened()
  span = Span { first: 1, count: 1 }
  target.charge(span)
  tried = Fs.changes_tried
  target.charge(span)

  Fs.failing_changes = [Fs.changes_tried - tried - 1]  // The tally is the last thing to change.
  target.charge(span)
  expect Log.lines.any(line => line.contains("couldn't update the tally"))
  expect inspect("t").map.blocks[1].attempts == 3
}

test "another account's private map.torn doesn't stop a recovery" {
  _ = opened()
  io.save("t/map.torn", "from an earlier crash")
  file_details.chmod("t/map.torn", 0)
  Fs.files["t/map.0"].extend("\n1 2 torn")
  var target = open("t")
  read_middle(edit target, :good, "ab")
  expect Log.lines.any(line => line.contains("couldn't be saved in map.torn"))
}

test "a choice outlasts a doubtful reading and a compaction, but not a good reading" {
  var target = opened()
  read_middle(edit target, :doubtful, "ab")
  read_middle(edit target, :doubtful, "cd")
  if each(true, false) { compact_at_each_save(edit target) }
  (source, held) = each((Source.numbered(1), "ab"), (Source.vote([1, 2]), "ad"))
  choose_middle(edit target, source, held)
  read_middle(edit target, :doubtful, "ef")
  _ = take target

  var reopened = open("t")
  expect Fs.files["t/image"] == "\0\0{held}\0\0".bytes and Fs.files["t/readings/1.3"] == "ef"
  expect reopened.ledger.choices.get(1) == source

  read_middle(edit reopened, :good, "gh")
  expect Fs.files["t/image"] == "\0\0gh\0\0" and inspect("t").choices.is_empty()
}

test "a power cut or a failure at any step of a choice leaves all of it or none" {
  size = 5000  // A write of this size can be torn.
  var target = opened(size)
  target.charge(Span { first: 0, count: 1 })
  target.deliver([Reading { block: 0, verdict: :good, bytes: "g".repeat(size).bytes }])
  target.save()
  read_middle(edit target, :doubtful, "a".repeat(size))
  read_middle(edit target, :doubtful, "b".repeat(size))
  choose_middle(edit target, :vote([1]), "v".repeat(size))
  compact_at_each_save(edit target)

  (source, letter) =
    each((Source.vote([1, 2]), "w"), (Source.numbered(1), "a"), (Source.latest(2), "b"))
  map = copy target.ledger.map
  var has_succeeded = false
  with_each_fault(() => {
    choose_middle(edit target, source, letter.repeat(size))
    has_succeeded = true
  })

  _ = take target
  _ = open("t")
  Disk.restart(0)

  var reopened = open("t")
  is_chosen = reopened.ledger.choices.get(1) != Source.vote([1])
  expect (is_chosen or not has_succeeded) and reopened.ledger.map == map

  middle = (if is_chosen { letter } else { "v" }).repeat(size)
  is_intact = Fs.files["t/image"] == concat(["g".repeat(size), middle, "\0".repeat(size)])
  expect is_intact
  reopened.charge(Span { first: 1, count: 1 })
}
