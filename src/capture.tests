import system { FakeDisk, FakeLog }
import ./tape { Verdict }

with Fs, Disk, FileInfo, FileControl = FakeDisk.new(), Log = FakeLog.new()

fn opened(block_size: tape.BlockSize = 2) -> Capture {
  create("t", Tape { blocks: 3, block_size, allowance: 4 })
  open("t")
}

fn Capture.read_middle(edit self, verdict: Verdict, text: Str) {
  @charge(Span { first: 1, count: 1 })
  @deliver([Reading { block: 1, verdict, bytes: text.bytes }])
  @save()
}

test "the image has the latest reading, and the doubtful ones are all kept" {
  var target = opened()
  target.read_middle(:doubtful, "ab")
  target.read_middle(:doubtful, "cd")
  target.read_middle(:bad, "")
  expect Fs.files["t/image"] == "\0\0cd\0\0" and not inspect("t").map.is_confirmed(1)

  target.read_middle(:good, "ef")
  expect Fs.files["t/image"] == "\0\0ef\0\0" and inspect("t").map.is_confirmed(1)
  expect Fs.files["t/readings/1.1"] == "ab" and Fs.files["t/readings/1.2"] == "cd"
}

test "nothing is confirmed once the image has been removed" {
  var target = opened()
  io.remove("t/image")
  expect target.read_middle(:good, "ab") fails Refusal.image_changed
  expect not target.ledger.map.is_confirmed(1)
}

test "a long attempt is saved as it goes, and the journal is compacted" {
  var target = opened(batch_bytes)
  target.charge(Span { first: 0, count: 3 })
  target.deliver([Reading { block: 0, verdict: :good, bytes: List.filled(batch_bytes, u8(7)) }])
  expect target.ledger.map.is_confirmed(0) and inspect("t") == target.ledger
  expect Fs.files["t/map.0"].size + Fs.files["t/map.1"].size < batch_bytes
}
