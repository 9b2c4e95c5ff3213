// Helpers for the tests that call the modules directly, on a fake disk whose capture is named t.
import io
import system { FakeDisk }
import ./capture { Capture }
import ./inspection { inspect }
import ./ledger { Choice }
import ./readings { Source }
import ./setup
import ./tape { Reading, Span, Tape, Verdict }

with Fs, Disk, FileInfo, FileControl = FakeDisk.new()

pub fn opened(block_size: tape.BlockSize = 2) -> Capture {
  setup.create("t", Tape { blocks: 3, block_size, allowance: 4 })
  capture.open("t")
}

pub fn read_middle(edit target: Capture, verdict: Verdict, text: Str) {
  target.charge(Span { first: 1, count: 1 })
  target.deliver([Reading { block: 1, verdict, bytes: text.bytes }])
  target.save()
}

pub fn choose_middle(edit target: Capture, source: Source, text: Str) {
  target.choose([Choice { block: 1, source, bytes: text.bytes }])
}

// In a picture of a tape, . is a good block, ? a doubtful one and x a bad one.
pub fn reading_of(picture: Str, block: Int, block_size: Int) -> Reading {
  if picture[block] == 'x' { return Reading { block, verdict: :bad } }

  // No byte is 0, and the pattern's length is prime, so a piece that's lost or misplaced shows.
  pattern = List.filled_by(251, at => u8(1 + (at + block) % 251))
  var bytes = List<u8>()
  while bytes.size < block_size { bytes.extend(pattern.first_items(block_size - bytes.size)) }
  Reading { block, verdict: if picture[block] == '?' { :doubtful } else { :good }, bytes }
}

pub fn image_of(picture: Str, block_size: Int) -> List<u8> {
  var image = List<u8>()
  for block in 0..picture.size {
    image.append(reading_of(picture, block, block_size).bytes)
    image.grow_to((block + 1) * block_size, 0)
  }

  image
}

pub const most_steps = 50

// Cuts the power at one of the work's changes to the disk, or else fails that change and cuts the
// power afterward.
pub fn with_each_fault<E>(work: fn() fails E) {
  step = each(0..most_steps)
  tried = Fs.changes_tried
  if each(true, false) { Disk.power_loss_after = step } else { Fs.failing_changes = [step] }
  work() catch _ {}
  if step == most_steps - 1 { expect Fs.changes_tried - tried < step }

  Fs.failing_changes = []
  Disk.power_loss_after = -1
  Disk.restart(each(0..3))
}

// Reads each block once. The run ends when the image's sync fails for the last one, which is good.
pub fn capture_until_sync_fails(picture: Str, block_size: tape.BlockSize) {
  // The journal is synced first, and more than once if its file has to grow.
  for journal_syncs in 1..=4 {
    io.remove_tree("t")
    setup.create("t", Tape { blocks: picture.size, block_size, allowance: 1 })
    var target = capture.open("t")
    for block in 0..picture.size {
      target.save()
      target.charge(Span { first: block, count: 1 })
      target.deliver([reading_of(picture, block, block_size)])
    }

    Fs.syncs_before_failure = journal_syncs
    target.save() catch e {
      Fs.syncs_before_failure = none
      if e is not io.Error(_) { continue }
      expect inspect("t").is_syncing
      return
    }

    break
  }

  panic("the image's sync didn't fail")
}

pub fn expect_recovered(picture: Str, block_size: Int) {
  _ = capture.open("t")
  Disk.restart(0)
  is_intact = Fs.files["t/image"] == image_of(picture, block_size)
  expect is_intact
  expect inspect("t").map.is_confirmed(picture.size - 1)
}
