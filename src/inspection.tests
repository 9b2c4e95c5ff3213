import io
import system { FakeDisk, FakeLog }
import unix { FakeProcess }
import ./capture
import ./fake_folder { opened, read_middle }
import ./tape { Span }

with Fs, Disk, FileInfo, FileControl = FakeDisk.new(), Log = FakeLog.new()
with Process = FakeProcess.new()

test "wherever the map is cut, it's refused unless it has every record" {
  var target = opened()
  read_middle(edit target, :doubtful, "ab")
  read_middle(edit target, :good, "cd")
  target.charge(Span { first: 2, count: 1 })
  finished = copy target.ledger
  _ = take target

  whole = copy Fs.files["t/map.0"]
  var is_accepted = false
  for size in 0..=(whole.find_last('\n') else 0) + 1 {
    Fs.files["t/map.0"] = whole.first_items(size)

    // If it's cut inside its first record, it's called damaged or missing, and not cut short.
    is_accepted = { capture.open("t").ledger == finished } catch _ { continue }
    expect is_accepted
  }

  expect is_accepted
}

// Makes a capture whose last record is a charge, and returns its map and tally from before that.
fn before_last_charge() -> (List<u8>, List<u8>) {
  var target = opened()
  read_middle(edit target, :bad, "")
  earlier = (copy Fs.files["t/map.0"], copy Fs.files["t/tally"])
  target.charge(Span { first: 1, count: 1 })
  earlier
}

test "whatever the tally's size, a map that has lost a charge is refused" {
  (map, _) = before_last_charge()
  Fs.files["t/map.0"] = map
  padded = concat([Fs.files["t/tally"], "\n"])
  Fs.files["t/tally"] = padded.first_items(each(0..=padded.size))
  expect capture.open("t") fails Refusal.cut_short
}

test "a tally that a crash left behind or torn is mended when the capture is opened" {
  (map, behind) = before_last_charge()
  Fs.files["t/tally"] = each(behind, List.filled(behind.size, u8('9')))
  _ = capture.open("t")
  Fs.files["t/map.0"] = map
  expect capture.open("t") fails Refusal.cut_short
}

test "a copy that didn't reach the tally is refused, but a tally that's behind or torn isn't" {
  var target = opened()
  earlier = copy Fs.files["t/tally"]
  read_middle(edit target, :good, "ab")
  _ = take target

  io.remove("t/tally")
  expect capture.open("t") fails Refusal.cut_short
  Fs.files["t/tally"] = each(earlier, List.filled(earlier.size, u8('9')))
  expect capture.open("t").ledger.map.is_confirmed(1)
}
