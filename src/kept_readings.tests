import system { FakeDisk, FakeLog }
import unix { FakeProcess }
import ./capture
import ./fake_folder { opened, read_middle }
import ./inspection { inspect }

with Fs, Disk, FileInfo, FileControl = FakeDisk.new(), Log = FakeLog.new()
with Process = FakeProcess.new()

test "the image has the latest reading, and the doubtful ones are all kept" {
  var target = opened()
  read_middle(edit target, :doubtful, "ab")
  read_middle(edit target, :doubtful, "cd")
  read_middle(edit target, :bad, "")
  expect Fs.files["t/image"] == "\0\0cd\0\0" and not inspect("t").map.is_confirmed(1)

  read_middle(edit target, :good, "ef")
  expect Fs.files["t/image"] == "\0\0ef\0\0" and inspect("t").map.is_confirmed(1)
  expect Fs.files["t/readings/1.1"] == "ab" and Fs.files["t/readings/1.2"] == "cd"
}

test "a file in readings/ is never replaced, and the reading that wanted its name isn't lost" {
  var target = opened()
  Fs.files["t/readings/1.1"] = copy "ab".bytes
  expect read_middle(edit target, :doubtful, "cd") fails NameTaken { .. }
  _ = take target
  expect capture.open("t") fails NameTaken { .. }

  io.rename("t/readings/1.1", "t/readings/aside")
  _ = capture.open("t")
  expect Fs.files["t/readings/aside"] == "ab" and Fs.files["t/readings/1.1"] == "cd"
}
