// Tests of the init command, and of when the other commands advise it.
import server/scenarios {
  CommandResult, check_all_or_nothing, check_concurrent, read_file, run_command, write_file,
}
import ./fake_drive { Drive, FakeDrive }
import ./machine { with_machine }
import ./refusal { Refusal }

with Drive = FakeDrive {}

const init = "init t --blocks 8 --block-size 4 --allowance 3"

fn refusal(reason: Refusal) -> CommandResult {
  CommandResult { exit_code: 1, stderr: "tapesave: {reason}\n" }
}

test "a new capture has every block missing" with scenarios {
  with_machine(() => {
    expect run_command("report t") == refusal(:not_set_up)
    expect run_command(init).exit_code == 0
    expect run_command("report t").stdout.lines() == [
      "state      attempts  blocks",
      "missing    0/3       0-7",
      "0 confirmed, 0 doubtful, 8 missing (0 out of allowance)",
    ]
  })
}

test "init never replaces a capture or an image" with scenarios {
  with_machine(() => {
    _ = run_command(init)
    expect run_command(init) == refusal(:taken)

    write_file("u/image", "precious")
    expect run_command("init u --blocks 1 --block-size 1") == refusal(:taken)
    expect read_file("u/image") == "precious"

    write_file("v/tally", "00000000000000007\n00000000000000007\n")
    expect run_command("init v --blocks 1 --block-size 1") == refusal(:taken)
  })
}

test "init refuses a folder where a capture would replace someone's own file" with scenarios {
  with_machine(() => {
    name = each("tally", "image", "image.new", "readings", "readings/0.1", "votes/0")
    notes = "shelf 4: 31 reels\n".repeat(each(1..=3))
    write_file("t/{name}", notes)
    expect run_command(init) == refusal(:taken)
    expect read_file("t/{name}") == notes
  })
}

fn look_at_folder() -> CommandResult {
  run_command(each("report t", "plan t", "capture t --reader true"))
}

test "a copy that has lost its map is called unfinished" with scenarios {
  with_machine(() => {
    if each(true, false) {
      write_file("t/image", "AABB")
      write_file("t/tally", "00000000000000005\n00000000000000005\n")
    } else {
      write_file("t/readings/1.1", "B?")
    }

    expect look_at_folder() == refusal(:cut_short)
  })
}

test "init is advised for a folder that only has the user's own files" with scenarios {
  with_machine(() => {
    write_file("t/label.txt", "Reel 12\n")
    expect look_at_folder() == refusal(:not_set_up)
    expect run_command(init).exit_code == 0
  })
}

test "whatever fails, init is done whole or not at all" with scenarios {
  with_machine(() => check_all_or_nothing(init, reads: ["report t"]))
}

test "only one of two inits at once succeeds" with scenarios {
  other = "init t --blocks 2 --block-size 1"
  with_machine(() => check_concurrent(init, other, reads: ["report t"], busy: ["in use"]))
}
