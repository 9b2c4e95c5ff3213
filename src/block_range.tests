import server/scenarios { CommandResult, run_command }
import ./fake_drive { Drive, FakeDrive }
import ./inspection { inspect }
import ./machine { all_files, on_disk, with_doubts, with_tape }

with Drive = FakeDrive {}

test "a range is accepted just if it isn't backward" (a: u64, b: u64, zeros: (u8, u8)) {
  base: i128 = each(0, 1 << 56, 99999999999999999999999)
  (first, last) = (base + i128(a), base + i128(b))
  text = "{"0".repeat(zeros.0)}{first}-{"0".repeat(zeros.1)}{last}"
  expect (BlockRange.read(text) is not none) == (first <= last)
}

// Runs a scene for each command that takes a range, on a new capture and on one that has begun.
fn with_each_command(scene: fn(Str)) {
  command = each(
    "capture t --reader drive ....",
    "capture t --reader drive .... --passes 0",
    "compare t",
    "choose t --use vote",
  )

  if each(true, false) {
    with_tape(4, () => scene(command))
  } else {
    with_doubts(() => scene(command))
  }
}

test "a malformed or backward range exits with 2, and changes nothing" with scenarios {
  with_each_command(command => {
    malformed: List<Text> = ["", "a", "-", "-1", "1-", "+1", "1-+2", "1-2-3", "1,2", "1.0"]
    backward: List<Text> = ["2-1", "9-8", "99999999999999999999999-88888888888888888888888"]
    earlier = (all_files(), Drive.requests.size)
    for range in malformed + backward {
      result = run_command("{command} --blocks={range}")
      expect result.exit_code == 2 and result.stdout == ""
    }

    expect (all_files(), Drive.requests.size) == earlier
  })
}

test "a range that runs off the tape exits with 1, and costs nothing" with scenarios {
  with_each_command(command => {
    earlier = (on_disk(() => inspect("t")), Drive.requests.size)
    files = all_files()
    for range in ["4", "1-4", "3-4", "0-4294967296", "99999999999999999999"] {
      expect run_command("{command} --blocks {range}") == CommandResult {
        exit_code: 1,
        stderr: "tapesave: --blocks runs off the tape, which ends at 3\n",
      }
    }

    expect (on_disk(() => inspect("t")), Drive.requests.size) == earlier

    // Opening a new capture makes its image, before the range is checked.
    if earlier.0.has_begun() { expect all_files() == files }
  })
}
