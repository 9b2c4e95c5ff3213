import system { FakeDisk, FakeLog }
import unix { FakeProcess }
import ./capture
import ./fake_folder { opened, read_middle }
import ./inspection { inspect }
import ./setup
import ./tape { Reading }

with Fs, Disk, FileInfo, FileControl = FakeDisk.new(), Log = FakeLog.new()
with Process = FakeProcess.new()

test "a block is only charged if its bytes in the image are blank, or are kept in readings/" {
  var target = opened()
  history = each("", "x", "?", "?x", "x?")
  for attempt in history.bytes {
    if attempt == '?' {
      read_middle(edit target, :doubtful, "ab")
    } else {
      read_middle(edit target, :bad, "")
    }
  }

  has_readings = each(true, false)
  if not has_readings { io.remove_tree("t/readings") }
  held = each("\0\0", "\0z", "z\0", "ab")
  io.open_to_write("t/image").write_at(2, held)

  earlier = inspect("t")
  first = each(0, 1)
  span = Span { first, count: each(2, 3) - first }
  if held == "\0\0" or (held == "ab" and has_readings and history.has('?')) {
    target.charge(span)
  } else {
    expect target.charge(span) fails _
    expect inspect("t") == earlier
  }
}

test "an image that was put there after init is never resized" {
  setup.create("t", Tape { blocks: 3, block_size: 2, allowance: 4 })
  foreign = "z".repeat(each(1..10))
  io.save("t/image", foreign)
  { _ = capture.open("t") } catch Refusal.image_changed {}
  expect Fs.files["t/image"] == foreign.bytes
}

test "nothing is charged or confirmed once the image has been removed" {
  var target = opened()
  target.charge(Span { first: 1, count: 1 })
  io.remove("t/image")
  expect target.charge(Span { first: 2, count: 1 }) fails Refusal.image_changed
  target.deliver([Reading { block: 1, verdict: :good, bytes: "ab".bytes }])
  expect target.save() fails Refusal.image_changed
  expect not target.ledger.map.is_confirmed(1)
}
