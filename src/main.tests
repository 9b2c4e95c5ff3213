// Tests of the command line. Those of bad ranges are in block_range.tests.
import server/scenarios { run_command }
import ./fake_drive { Drive, FakeDrive }
import ./machine { all_files, with_doubts, with_machine, with_tape }

with Drive = FakeDrive {}

test "numbers that are out of range are refused" with scenarios {
  with_machine(() => {
    options = each(
      "--blocks 0 --block-size 4",
      "--blocks 4294967297 --block-size 4",
      "--blocks 8 --block-size 0",
      "--blocks 8 --block-size 4 --allowance 0",
      "--blocks 8 --block-size 4 --allowance 256",
    )

    expect run_command("init t {options}").exit_code == 2
  })
}

test "an allowance that's too large isn't told that 0 would do" with scenarios {
  with_machine(() => {
    expect run_command("init t --blocks 8 --block-size 4 --allowance 256").stderr
      == "tapesave: --allowance must be 1 to 255 (see --help)\n"
  })
}

test "each number that a refusal offers is accepted" with scenarios {
  with_machine(() => {
    command = each(
      "init t --block-size 4 --blocks",
      "init t --blocks 8 --block-size",
      "init t --blocks 8 --block-size 4 --allowance",
      "capture t --reader true --stretch",
      "capture t --reader true --passes",
      "plan t --stretch",
    )

    refusal = run_command("{command}={each(-1, 0, 256, 1 << 33)}")
    for offered in refusal.stderr.words().filter_map(word => word.to_int()) {
      expect run_command("{command}={offered}").exit_code != 2
    }
  })
}

test "in every command, an option that's given twice is named, and nothing changes" with scenarios {
  with_doubts(() => {
    files = all_files()
    for (command, option, first, second) in [
      ("init u --block-size 4", "--blocks", "4", "5"),
      ("init u --blocks 4", "--block-size", "4", "5"),
      ("init u --blocks 4 --block-size 4", "--allowance", "2", "3"),
      ("capture t b b b b", "--reader", "drive", "other"),
      ("capture t --reader drive b b b b", "--blocks", "2", "3"),
      ("capture t --reader drive b b b b", "--stretch", "2", "3"),
      ("capture t --reader drive b b b b", "--passes", "2", "3"),
      ("capture t --reader drive b b b b", "--timeout", "2s", "3s"),
      ("plan t", "--stretch", "2", "3"),
      ("compare t", "--blocks", "1", "2"),
      ("choose t --use vote", "--blocks", "1", "2"),
      ("choose t", "--use", "vote", "2"),
    ] {
      for again in ["{option} {first}", "{option} {second}", "{option}={second}"] {
        result = run_command("{command} {option} {first} {again}")
        expect result.exit_code == 2 and result.stdout == "" and result.stderr.contains(option)
      }
    }

    expect all_files() == files
  })
}

test "the reader's own arguments pass as they are, even if they repeat an option" with scenarios {
  with_tape(1, () => {
    Exec.register("own", exec.Script { steps: [:stdout("good 0\nGOODend\n")] })
    expect run_command("capture t --reader own -- --blocks a --blocks b").exit_code == 0
    expect Exec.calls.last() == ["own", "--blocks", "a", "--blocks", "b", "0", "1", "4"]
  })
}
