// These tests run whole captures on a simulated machine.
import exec
import file_details
import io
import tasks
import server/scenarios {
  CommandResult, main_host, power_loss, read_file, read_file_bytes, remove_file, run_command,
  start_command, wait, write_file,
}
import ./inspection { inspect }
import ./ledger { Ledger }
import ./fake_drive { Drive, FakeDrive }
import ./machine { expect_refused, on_disk, printed, with_machine, with_tape }
import ./refusal { Refusal }

with Drive = FakeDrive {}

fn command(picture: Str) -> Text { "capture t --stretch 3 --reader drive {picture}" }

fn requests() -> Text { Drive.requests.map(span => "{span}").join(" ") }

test "a sound tape is read once, however often the capture is run" with scenarios {
  with_tape(4, () => {
    done = "4 confirmed, 0 doubtful, 0 missing (0 out of allowance)\n"
    expect run_command(command("...."))
      == CommandResult { stdout: done, stderr: "pass 1: easy stretches\n" }
    expect run_command(command("????")) == CommandResult { stdout: done }
    expect requests() == "0-2 3" and read_file("t/image") == "<00><01><02><03>"
  })
}

test "a damaged tape is read the same in one run or a pass at a time" with scenarios {
  with_tape(8, () => {
    for _ in 0..each(0, 9) {
      expect run_command(command(".x..3..? --passes 1")).exit_code == 3
    }

    expect run_command(command(".x..3..?")).exit_code == 3
    expect requests() == "0-2 4-6 7 2 3 1 4 7 1 4 7"
    expect read_file("t/image") == "<00>\0\0\0\0<02><03><04><05><06>?7.3"
    for name in ["4.1", "4.2", "7.1", "7.2", "7.3"] {
      expect read_file("t/readings/{name}") == "?{name}"
    }

    expect run_command("report t").stdout.lines() == [
      "state      attempts  blocks",
      "confirmed  1/3       0",
      "missing    3/3       1",
      "confirmed  2/3       2",
      "confirmed  1/3       3",
      "confirmed  3/3       4",
      "confirmed  1/3       5-6",
      "doubtful   3/3       7",
      "6 confirmed, 1 doubtful, 1 missing (2 out of allowance)",
    ]
  })
}

table Breakage | picture: Str | message: Str {
  exits        | ".!.."       | "it exited with 5"
  quits        | ".q.."       | "its output ended too soon"
  garbles      | ".g.."       | "its output is garbled, or its blocks aren't 4 bytes"
  hangs        | ".z.."       | "it took too long"
}

test "a broken reader ends the run, and what it had read is kept" with scenarios {
  with_tape(4, () => {
    breakage = each(Breakage.all)
    expect run_command(command("{breakage.picture} --timeout 20s")) == CommandResult {
      exit_code: 1,
      stderr: "pass 1: easy stretches\ntapesave: the reader failed on 0-2: {breakage.message}\n",
    }

    expect run_command(command("....")).exit_code == 0
    expect requests() == "0-2 3 2 1" and read_file("t/image") == "<00><01><02><03>"
  })
}

test "a capture goes on from garbled output and a timeout, as plan says that it will"
    with scenarios {
  with_tape(8, () => {
    garbled = run_command(command(".g......"))
    expect garbled.exit_code == 1 and garbled.stdout == "" and garbled.stderr.contains("garbled")
    expect printed("plan t --stretch 3") == "next pass: easy stretches\n4-7\n"

    hung = run_command(command("....?z.. --timeout 2s"))
    expect hung.exit_code == 1 and hung.stdout == ""
    expect hung.stderr.contains("4-6: it took too long")
    expect_refused("init t --blocks 2 --block-size 4", "already")
    expect printed("plan t --stretch 3") == "next pass: edges of bad areas\n6-7\n"

    finished = run_command(command("....?..."))
    expect finished.exit_code == 3 and finished.stderr.contains("pass 2: insides of bad areas")
    expect finished.stdout == "7 confirmed, 1 doubtful, 0 missing (1 out of allowance)\n"
    expect printed("choose t --use latest") == "4: readings 1 2 3; differ at 3; holds 3 (latest)\n"
    expect read_file("t/image") == "<00><01><02><03>?4.3<05><06><07>"
  })
}

fn install_reader(contents: Str, mode: u16) {
  write_file("/bin/drive", contents)
  on_disk(() => file_details.chmod("/bin/drive", mode))
}

test "a reader's first line is checked before each attempt" with scenarios {
  with_tape(4, () => {
    process = start_command(command("...."))
    wait(1s)
    install_reader("echo bad $1\n", 0o755)
    expect process.wait_for_exit(1m) == 1 and process.stderr().contains("#!")
    expect requests() == "0-2" and audit().map.blocks[3].attempts == 0
  })
}

test "a reader that can be run but not read isn't checked" with scenarios {
  with_tape(4, () => {
    install_reader("echo bad $1\n", 0o111)
    expect run_command(command("....")).exit_code == 0
  })
}

test "a write that fails after a timeout doesn't spoil the map" with scenarios {
  with_tape(2, () => {
    process = start_command(command("lq --timeout 5s"))
    wait(3s)
    main_host().edit_disk(disk => { disk.failing_changes = [0] })
    expect process.wait_for_exit(1m) == 1
    expect run_command(command("..")).exit_code == 0
  })
}

test "whichever change fails after a timeout, the rules hold" with scenarios {
  with_tape(2, () => {
    process = start_command(command("lq --timeout 5s"))
    wait(3s)
    step = each(0..20)
    main_host().edit_disk(disk => { disk.failing_changes = [step] })
    expect process.wait_for_exit(1m) == 1

    has_failed = main_host().edit_disk(disk => replace(edit disk.failing_changes, []).is_empty())
    if step == 19 { expect not has_failed and audit().map.is_confirmed(0) }
    expect run_command(command("..")).exit_code == 0
    power_loss()
    expect report.totals(audit().map).confirmed == 2
  })
}

test "a timeout doesn't interrupt the saving of what the reader has printed" with scenarios {
  with_machine(() => {
    size = 4 << 20  // A block this large is saved while the reader is still running.
    output = "good 0\n{"a".repeat(size)}end\n"
    Exec.register("wide", exec.Script { steps: [:stdout(output), :sleep(24h)] })
    _ = run_command("init t --blocks 2 --block-size {size}")
    main_host().set_disk_fault(:slow(20s))
    process = start_command("capture t --reader wide --timeout 5s")
    expect process.wait_for_exit(1h) == 1
    expect process.stderr().ends_with("it took too long\n")
    expect run_command("report t").stdout.contains("1 confirmed")
  })
}

test "runs on a full disk don't use up the allowance" with scenarios {
  with_machine(() => {
    size = 1 << 20
    Exec.register("wide", exec.Script { steps: [:stdout("good 0\n{"a".repeat(size)}end\n")] })
    _ = run_command("init t --blocks 1 --block-size {size} --allowance 3")
    _ = run_command("capture t --reader wide --passes 0")
    main_host().edit_disk(disk => { disk.free_bytes = size / 2 })
    for _ in 0..3 { expect run_command("capture t --reader wide").exit_code == 1 }

    main_host().edit_disk(disk => { disk.free_bytes = 10 * size })
    expect run_command("capture t --reader wide").exit_code == 0
    expect run_command("report t").stdout.contains("confirmed  1/3")
  })
}

test "the tape isn't read for a capture that's missing, or has lost its image" with scenarios {
  with_tape(4, () => {
    expect run_command("capture u --reader drive ....").stderr.contains("run init first")
    _ = run_command(command(".x.. --passes 1"))
    remove_file("t/image")
    expect run_command(command("....")).stderr.contains("the image is missing")
    expect run_command("report t").stderr.contains("the image is missing")
    expect requests() == "0-2"
  })
}

// The journal's file is padded with zeros.
fn journal_contents() -> List<u8> {
  contents = read_file_bytes("t/map.0") else panic("there's no journal")
  contents.first_items((contents.find_last('\n') else 0) + 1)
}

test "a map that has been cut short is refused, until the rest of it is copied" with scenarios {
  with_tape(12, () => {
    _ = run_command(command("............"))
    whole = journal_contents()
    half = whole.first_items(whole.size / 2)
    write_file("t/map.0", half)
    for line in [command("..........?."), "plan t", "report t"] {
      expect run_command(line).stderr.ends_with("tapesave: {Refusal.cut_short}\n")
    }

    expect read_file_bytes("t/map.0") == half
    write_file("t/map.0", whole)
    expect run_command(command("..........?.")).exit_code == 0
    expect requests() == "0-2 3-5 6-8 9-11" and audit().map.is_confirmed(10)
  })
}

test "a copy that ran out of room, and so has an empty tally, is refused" with scenarios {
  with_tape(12, () => {
    _ = run_command(command("............"))
    whole = journal_contents()
    write_file("t/map.0", whole.first_items(whole.size / 2))
    write_file("t/tally", "")
    result = run_command(command("..........?."))
    expect read_file("t/image")?.ends_with("<10><11>") == true
    expect result.stderr.ends_with("tapesave: {Refusal.cut_short}\n")
  })
}

test "with the map and tally from a backup, a saved block still isn't replaced" with scenarios {
  with_tape(4, () => {
    _ = run_command(command(".x.. --passes 1"))
    (map, tally) = (journal_contents(), read_file("t/tally") else "")
    expect run_command(command("....")).exit_code == 0
    asked = requests()

    write_file("t/map.0", map)
    write_file("t/tally", tally)
    result = run_command(command("????"))
    expect read_file("t/image") == "<00><01><02><03>" and requests() == asked
    expect result.exit_code == 1 and result.stderr.contains("block 3 of the image")
  })
}

// Reads the map from the disk, and checks it against what the tape went through.
fn audit() -> Ledger {
  state = on_disk(() => inspect("t"))
  for at, block in state.map.blocks {
    expect times_asked(at) <= block.attempts <= 3
    if block.state is :confirmed {
      expect read_file("t/image") is some(image)
        and image[4 * at..4 * at + 4] == fake_drive.contents(at)
    }

    if block.state is :doubtful { expect not kept_readings(at).is_empty() }
  }

  state
}

fn times_asked(block: Int) -> Int {
  Drive.requests.count(span => span.first <= block < span.end())
}

fn kept_readings(block: Int) -> List<Text> {
  [1, 2, 3].filter_map(attempt => read_file("t/readings/{block}.{attempt}"))
}

test "whatever fails, the rules hold and the next run finishes the job" with scenarios {
  set_time_limit(120s)
  with_tape(4, () => {
    _ = simulate(() => run_command(command(".3x.")))
    crashed = audit()
    asked = List.filled_by(4, block => times_asked(block))
    var kept = kept_readings(1)

    expect run_command(command(".3x.")).exit_code == 3
    power_loss()
    finished = audit()

    // Even a reading that had only reached the journal is neither lost nor paid for again.
    for reading in crashed.unsaved {
      if reading.verdict is :good { expect times_asked(reading.block) == asked[reading.block] }
      if reading.verdict is :doubtful { kept.push(reading.bytes.utf8_lossy()) }
    }

    for block in 0..4 {
      if crashed.map.is_confirmed(block) { expect times_asked(block) == asked[block] }
      expect finished.map.is_confirmed(block) or finished.map.blocks[block].attempts == 3
    }

    expect finished.map.is_confirmed(0) and finished.map.is_confirmed(3)
    expect kept.all(reading => kept_readings(1).has(reading))
  })
}

test "whatever fails, the tally that the next run mends isn't ahead of the map" with scenarios {
  set_time_limit(120s)
  with_tape(1, () => {
    _ = simulate(() => run_command(command(".")))
    _ = run_command(command(". --passes 0"))
    on_disk(() => io.sync("t/tally"))
    power_loss()
    _ = audit()
  })
}

test "a power cut during an attempt loses neither its charge nor what it had read" with scenarios {
  with_tape(4, () => {
    _ = start_command(command("..z."))
    wait(5s)
    power_loss()
    expect audit().map.blocks.map(block => block.attempts) == [1, 1, 1, 0]
    expect run_command(command("??..")).exit_code == 0
    expect requests() == "0-2 3 2" and read_file("t/image") == "<00><01><02><03>"
  })
}

test "a block that crashes the machine every time still runs out of allowance" with scenarios {
  with_tape(2, () => {
    for _ in 0..5 {
      _ = start_command(command("z."))
      wait(5s)
      power_loss()
    }

    expect requests() == "0-1 1 0 0" and audit().map.is_confirmed(1)
  })
}

test "runs and reports at the same time never read a block twice" with scenarios {
  with_tape(4, () => {
    commands: List<Text> = [command("...."), command("...."), "report t"]
    results = simulate(only: [], () => tasks.map_index(3, at => run_command(commands[at])))
    for result in results[..2] {
      expect result.exit_code == 0 or result.stderr.contains("in use")
    }

    expect results[2].exit_code == 0
    expect requests() == "0-2 3" and report.totals(audit().map).confirmed == 4
  })
}

test "a signal lets the attempt that was paid for finish, and no other begin" with scenarios {
  with_tape(4, () => {
    process = start_command(command("...."))
    wait(1500ms)
    process.signal(each(:int, :term, :hup))
    expect process.wait_for_exit(1m) is not none
    expect process.stdout().starts_with("3 confirmed") and requests() == "0-2"
    expect audit().map.blocks[3].attempts == 0
  })
}

test "plan shows the next pass, and charges nothing" with scenarios {
  with_tape(8, () => {
    expect run_command("plan t").stdout == "next pass: easy stretches\n0-7\n"
    expect audit().map.blocks.all(block => block.attempts == 0)

    _ = run_command(command(".x...... --passes 1"))
    expect run_command("plan t").stdout == "next pass: edges of bad areas\n2-3\n"
    _ = run_command(command(".x......"))
    expect run_command("plan t").stdout == "nothing is left to try\n"
  })
}

test "after a crash, plan and report allow for the readings in the journal" with scenarios {
  with_tape(8, () => {
    _ = start_command(command("..z....."))
    wait(5s)
    power_loss()
    expect run_command("report t").stderr.ends_with("yet to save them: 2\n")
    expect run_command("plan t").stdout == "next pass: easy stretches\n3-7\n"
    expect run_command(command("........ --passes 0")).stdout.starts_with("2 confirmed")
    expect requests() == "0-2"
  })
}

test "--blocks goes over its range once, however many passes are allowed" with scenarios {
  with_tape(14, () => {
    passes = each("", "--passes 1", "--passes 5")
    expect run_command(command("........x..?.. --blocks 8-12 {passes}")) == CommandResult {
      exit_code: 3,
      stdout: "1 confirmed, 1 doubtful, 12 missing (0 out of allowance)\n",
      stderr: "pass 1: range 8-12\n",
    }

    expect requests() == "8-10 11-12" and charges() == "00000000111110"
  })
}

// A digit for each block.
fn charges() -> Text { audit().map.blocks.map(block => "{block.attempts}").join("") }

test "--blocks spares saved and spent blocks, and risks no last attempt" with scenarios {
  with_tape(6, () => {
    for _ in 0..4 {
      expect run_command(command("..x.?. --blocks 1-4")).exit_code == 3
    }

    expect requests() == "1-3 4 2-4 2 3 4" and charges() == "013330"
    expect audit().map.is_confirmed(3)
    expect kept_readings(4) == ["?4.1", "?4.2"] and read_file("t/readings/4.2") is none
  })
}

test "the range isn't remembered, and the exit code is for the whole tape" with scenarios {
  with_tape(4, () => {
    expect run_command(command(".... --blocks 2")).exit_code == 3
    expect run_command("plan t").stdout == "next pass: easy stretches\n0-1\n3\n"
    expect run_command(command(each("....", ".... --blocks 0-3"))).exit_code == 0
    expect requests() == "2 0-1 3"
  })
}

test "a range that's allowed no pass costs nothing" with scenarios {
  with_tape(4, () => {
    expect run_command(command(".... --blocks 0-3 --passes 0")).exit_code == 3
    expect requests() == "" and charges() == "0000"
  })
}

test "a broken reader ends a pass over a range" with scenarios {
  with_tape(4, () => {
    breakage = each(Breakage.all)
    expect run_command(command("{breakage.picture} --blocks 0-3 --timeout 20s")) == CommandResult {
      exit_code: 1,
      stderr: "pass 1: range 0-3\ntapesave: the reader failed on 0-2: {breakage.message}\n",
    }

    expect charges() == "1110" and audit().map.is_confirmed(0)
  })
}

test "a signal ends a pass over a range, after the attempt that was paid for" with scenarios {
  with_tape(6, () => {
    process = start_command(command("...... --blocks 1-5"))
    wait(1500ms)
    process.signal(:int)
    expect process.wait_for_exit(1m) is not none
    expect process.stdout().starts_with("3 confirmed") and charges() == "011100"
  })
}

test "--blocks doesn't ask again for what a crash left in the journal" with scenarios {
  with_tape(4, () => {
    _ = start_command(command("..z."))
    wait(5s)
    power_loss()
    expect run_command(command("??.. --blocks 1-3")).exit_code == 0
    expect requests() == "0-2 2-3" and charges() == "1121"
  })
}

test "whatever fails, --blocks charges no block twice, and none outside its range" with scenarios {
  set_time_limit(120s)
  with_tape(6, () => {
    _ = simulate(() => run_command(command(".?x... --blocks 1-4")))
    for at, block in audit().map.blocks {
      expect block.attempts <= if 1 <= at <= 4 { 1 } else { 0 }
    }
  })
}
