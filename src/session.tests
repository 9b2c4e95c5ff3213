// These tests run whole captures on a simulated machine.
import server/scenarios { CommandResult, read_file, remove_file, run_command }
import ./fake_drive { Drive, FakeDrive }
import ./main

with Drive = FakeDrive {}

// Runs a scene that starts with a new capture, t, whose allowance is 3.
fn with_tape(blocks: Int, scene: fn()) {
  scenarios.run(main.main, autostart: false, other_programs: _ => fake_drive.reader(), () => {
    expect run_command("init t --blocks {blocks} --block-size 4 --allowance 3").exit_code == 0
    scene()
  })
}

fn command(picture: Str) -> Text { "capture t --stretch 3 --reader drive {picture}" }

fn requests() -> Text { Drive.requests.map(span => "{span}").join(" ") }

test "a sound tape is read once, however often the capture is run" with scenarios {
  with_tape(4, () => {
    done = "4 confirmed, 0 doubtful, 0 missing (0 out of allowance)\n"
    expect run_command(command("...."))
      == CommandResult { stdout: done, stderr: "pass 1: easy stretches\n" }
    expect run_command(command("????")) == CommandResult { stdout: done }
    expect requests() == "0-2 3" and read_file("t/image") == "<00><01><02><03>"
  })
}

test "a damaged tape is read the same in one run or a pass at a time" with scenarios {
  with_tape(8, () => {
    for _ in 0..each(0, 9) {
      expect run_command(command(".x..3..? --passes 1")).exit_code == 3
    }

    expect run_command(command(".x..3..?")).exit_code == 3
    expect requests() == "0-2 4-6 7 2 3 1 4 7 1 4 7"
    expect read_file("t/image") == "<00>\0\0\0\0<02><03><04><05><06>?7.3"
    for name in ["4.1", "4.2", "7.1", "7.2", "7.3"] {
      expect read_file("t/readings/{name}") == "?{name}"
    }

    expect run_command("report t").stdout.lines() == [
      "state      attempts  blocks",
      "confirmed  1/3       0",
      "missing    3/3       1",
      "confirmed  2/3       2",
      "confirmed  1/3       3",
      "confirmed  3/3       4",
      "confirmed  1/3       5-6",
      "doubtful   3/3       7",
      "6 confirmed, 1 doubtful, 1 missing (2 out of allowance)",
    ]
  })
}

table Breakage | picture: Str | message: Str {
  exits        | ".!.."       | "it exited with 5"
  quits        | ".q.."       | "its output ended too soon"
  garbles      | ".g.."       | "its output is garbled, or its blocks aren't 4 bytes"
  hangs        | ".z.."       | "it took too long"
}

test "a broken reader ends the run, and what it had read is kept" with scenarios {
  with_tape(4, () => {
    breakage = each(Breakage.all)
    expect run_command(command("{breakage.picture} --timeout 20s")) == CommandResult {
      exit_code: 1,
      stderr: "pass 1: easy stretches\ntapesave: the reader failed on 0-2: {breakage.message}\n",
    }

    expect run_command(command("....")).exit_code == 0
    expect requests() == "0-2 3 2 1" and read_file("t/image") == "<00><01><02><03>"
  })
}

test "the tape isn't read for a capture that's missing, or has lost its image" with scenarios {
  with_tape(4, () => {
    expect run_command("capture u --reader drive ....").stderr.contains("run init first")
    _ = run_command(command(".x.. --passes 1"))
    remove_file("t/image")
    expect run_command(command("....")).stderr.contains("the image is missing")
    expect run_command("report t").stderr.contains("the image is missing")
    expect requests() == "0-2"
  })
}
