// These tests run the real main on a simulated machine.
import server/scenarios {
  CommandResult, check_all_or_nothing, check_concurrent, read_file, run_command, write_file,
}
import ./fake_drive { Drive, FakeDrive }
import ./machine { all_files, with_doubts, with_machine, with_tape }
import ./refusal { Refusal }

with Drive = FakeDrive {}

const init = "init t --blocks 8 --block-size 4 --allowance 3"

fn refusal(reason: Refusal) -> CommandResult {
  CommandResult { exit_code: 1, stderr: "tapesave: {reason}\n" }
}

test "a new capture has every block missing" with scenarios {
  with_machine(() => {
    expect run_command("report t") == refusal(:not_set_up)
    expect run_command(init).exit_code == 0
    expect run_command("report t").stdout.lines() == [
      "state      attempts  blocks",
      "missing    0/3       0-7",
      "0 confirmed, 0 doubtful, 8 missing (0 out of allowance)",
    ]
  })
}

test "init never replaces a capture or an image" with scenarios {
  with_machine(() => {
    _ = run_command(init)
    expect run_command(init) == refusal(:taken)

    write_file("u/image", "precious")
    expect run_command("init u --blocks 1 --block-size 1") == refusal(:taken)
    expect read_file("u/image") == "precious"

    write_file("v/tally", "00000000000000007\n00000000000000007\n")
    expect run_command("init v --blocks 1 --block-size 1") == refusal(:taken)
  })
}

test "init refuses a folder where a capture would replace someone's own file" with scenarios {
  with_machine(() => {
    name = each("tally", "image", "image.new", "readings", "readings/0.1", "votes/0")
    notes = "shelf 4: 31 reels\n".repeat(each(1..=3))
    write_file("t/{name}", notes)
    expect run_command(init) == refusal(:taken)
    expect read_file("t/{name}") == notes
  })
}

fn look_at_folder() -> CommandResult {
  run_command(each("report t", "plan t", "capture t --reader true"))
}

test "a copy that has lost its map is called unfinished" with scenarios {
  with_machine(() => {
    if each(true, false) {
      write_file("t/image", "AABB")
      write_file("t/tally", "00000000000000005\n00000000000000005\n")
    } else {
      write_file("t/readings/1.1", "B?")
    }

    expect look_at_folder() == refusal(:cut_short)
  })
}

test "init is advised for a folder that only has the user's own files" with scenarios {
  with_machine(() => {
    write_file("t/label.txt", "Reel 12\n")
    expect look_at_folder() == refusal(:not_set_up)
    expect run_command(init).exit_code == 0
  })
}

test "numbers that are out of range are refused" with scenarios {
  with_machine(() => {
    options = each(
      "--blocks 0 --block-size 4",
      "--blocks 4294967297 --block-size 4",
      "--blocks 8 --block-size 0",
      "--blocks 8 --block-size 4 --allowance 0",
      "--blocks 8 --block-size 4 --allowance 256",
    )

    expect run_command("init t {options}").exit_code == 2
  })
}

test "an allowance that's too large isn't told that 0 would do" with scenarios {
  with_machine(() => {
    expect run_command("init t --blocks 8 --block-size 4 --allowance 256").stderr
      == "tapesave: --allowance must be 1 to 255 (see --help)\n"
  })
}

test "each number that a refusal offers is accepted" with scenarios {
  with_machine(() => {
    command = each(
      "init t --block-size 4 --blocks",
      "init t --blocks 8 --block-size",
      "init t --blocks 8 --block-size 4 --allowance",
      "capture t --reader true --stretch",
      "capture t --reader true --passes",
      "plan t --stretch",
    )

    refusal = run_command("{command}={each(-1, 0, 256, 1 << 33)}")
    for offered in refusal.stderr.words().filter_map(word => word.to_int()) {
      expect run_command("{command}={offered}").exit_code != 2
    }
  })
}

test "in every command, an option that's given twice is named, and nothing changes" with scenarios {
  with_doubts(() => {
    files = all_files()
    for (command, option, first, second) in [
      ("init u --block-size 4", "--blocks", "4", "5"),
      ("init u --blocks 4", "--block-size", "4", "5"),
      ("init u --blocks 4 --block-size 4", "--allowance", "2", "3"),
      ("capture t b b b b", "--reader", "drive", "other"),
      ("capture t --reader drive b b b b", "--blocks", "2", "3"),
      ("capture t --reader drive b b b b", "--stretch", "2", "3"),
      ("capture t --reader drive b b b b", "--passes", "2", "3"),
      ("capture t --reader drive b b b b", "--timeout", "2s", "3s"),
      ("plan t", "--stretch", "2", "3"),
      ("compare t", "--blocks", "1", "2"),
      ("choose t --use vote", "--blocks", "1", "2"),
      ("choose t", "--use", "vote", "2"),
    ] {
      for again in ["{option} {first}", "{option} {second}", "{option}={second}"] {
        result = run_command("{command} {option} {first} {again}")
        expect result.exit_code == 2 and result.stdout == "" and result.stderr.contains(option)
      }
    }

    expect all_files() == files
  })
}

test "the reader's own arguments pass as they are, even if they repeat an option" with scenarios {
  with_tape(1, () => {
    Exec.register("own", exec.Script { steps: [:stdout("good 0\nGOODend\n")] })
    expect run_command("capture t --reader own -- --blocks a --blocks b").exit_code == 0
    expect Exec.calls.last() == ["own", "--blocks", "a", "--blocks", "b", "0", "1", "4"]
  })
}

test "whatever fails, init is done whole or not at all" with scenarios {
  with_machine(() => check_all_or_nothing(init, reads: ["report t"]))
}

test "only one of two inits at once succeeds" with scenarios {
  other = "init t --blocks 2 --block-size 1"
  with_machine(() => check_concurrent(init, other, reads: ["report t"], busy: ["in use"]))
}
