import file_details
import system { FakeDisk, FakeLog }
import unix { FakeProcess }
import ./fake_folder { choose_middle, opened, read_middle }
import ./image { Unaccounted }
import ./inspection { inspect }
import ./readings { Source }
import ./tape { Span }

with Fs, Disk, FileInfo, FileControl = FakeDisk.new(), Log = FakeLog.new()
with Process = FakeProcess.new()

test "a vote accounts for its own bytes alone, and only while it's the choice" {
  var target = opened()
  read_middle(edit target, :doubtful, "ab")
  choose_middle(edit target, :vote([1]), "vv")
  held = each("zz", "vv")
  if held == "vv" {
    choose_middle(edit target, each(Source.numbered(1), Source.latest(1)), "ab")
  }

  io.open_to_write("t/image").write_at(2, held)
  expect target.charge(Span { first: 1, count: 1 }) fails Unaccounted { block: 1 }
}

test "a vote that votes/ couldn't take isn't recorded, and so doesn't hold up a capture" {
  var target = opened()
  read_middle(edit target, :doubtful, "ab")
  choose_middle(edit target, :vote([1]), "ab")
  file_details.chmod(each("t/votes", "t/votes/1"), 0o555)
  earlier = inspect("t")
  expect choose_middle(edit target, :vote([1]), "cd") fails io.Error { reason: :denied, .. }
  expect inspect("t") == earlier
  read_middle(edit target, :good, "ef")
}
