import system { FakeDisk, FakeLog }
import unix { FakeProcess }
import ./block_map { Block }
import ./capture { Capture }
import ./fake_folder { capture_until_sync_fails, expect_recovered }
import ./inspection { inspect }
import ./setup
import ./tape { Reading }

with Fs, Disk, FileInfo, FileControl = FakeDisk.new(), Log = FakeLog.new()
with Process = FakeProcess.new()

type Few = Int where 1 <= it <= 8
type SizeBits = Int where 0 <= it <= 20

test "the least room that allows a charge is enough to save its readings" (
  count: Few,
  size_bits: SizeBits,
) {
  block_size = 1 << size_bits
  setup.create("t", Tape { blocks: count, block_size, allowance: 1 })
  var target = capture.open("t")
  Fs.free_bytes = 1 << 16
  loop {
    target.charge(Span { first: 0, count }) catch _ {
      expect Fs.free_bytes < 5 * count * block_size + (2 << 20)
      Fs.free_bytes += 1 << 16
      continue
    }

    break
  }

  save_largest_readings(edit target, Span { first: 0, count })
  expect target.ledger.map.blocks.all(block => block == Block { attempts: 1, state: :doubtful })
}

// These take the most room: the journal doubles a newline, and a doubtful reading gets a file.
fn save_largest_readings(edit target: Capture, span: Span) {
  newlines = "\n".repeat(target.ledger.tape.block_size)
  for block in span.first..span.end() {
    target.deliver([Reading { block, verdict: :doubtful, bytes: newlines.bytes }])
  }

  target.save()
}

// One fake reports the limit, and another enforces it.
fn limit_file_size(limit: Int) {
  Process.limits[:file_size] = (limit, unix.unlimited)
  Fs.max_file_size = limit
}

// Raises the limit until a run opens the capture and charges the span.
fn charged_under_least_limit(span: Span) -> Capture {
  earlier = inspect("t")
  while Fs.max_file_size <= 1 << 30 {
    {
      var target = capture.open("t")
      target.charge(span)
      return target
    } catch e {
      expect "{e}".contains("limit")
      expect inspect("t") == earlier
    }

    limit_file_size(Fs.max_file_size * 9 / 8 + 1000)
  }

  panic("even 1 GiB was refused")
}

test "a limit on file size either refuses an attempt for free, or lets its readings be saved" {
  (block_size, count, attempts) = each(
    (1, 1, 10),
    (1, 300, 10),
    (4096, 40, 10),
    (200_000, 1, 10),
    (1 << 20, 5, 2),
    (1 << 20, 3, 1),
  )

  // The journal grows with each attempt. Far along the tape, the image is the larger file.
  start = if block_size == 1 { 0 } else { each(0, (24 << 20) / block_size) }
  setup.create("t", Tape { blocks: start + attempts * count, block_size, allowance: 1 })
  if each(true, false) { _ = capture.open("t") }  // This makes the image while there's no limit.

  limit_file_size(0)
  for attempt in 0..attempts {
    span = Span { first: start + attempt * count, count }
    var target = charged_under_least_limit(span)
    save_largest_readings(edit target, span)
  }

  expect inspect("t").map.blocks[start..].all(block => block.state is :doubtful)
}

test "a limit on file size that stops a recovery is named, and loses nothing" {
  capture_until_sync_fails("..xxxxx?.", 4096)

  // A torn record makes the journal copy itself.
  if each(true, false) { Fs.files["t/map.0"].extend("\n1 2 torn") }
  limit_file_size(each(0..12) * 4096)
  { _ = capture.open("t") } catch e { expect "{e}".contains("limit") }

  limit_file_size(unix.unlimited)
  expect_recovered("..xxxxx?.", 4096)
}
