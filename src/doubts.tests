// These tests run the real main on a simulated machine.
import io
import server/scenarios {
  CommandResult, main_host, power_loss, read_file, remove_file, run_command, write_file,
}
import ./main

// Its arguments begin with a word for each block: x is bad, ?ABCD is doubtful and ABCD is good.
fn reader() -> u8 {
  args = Env.args()
  numbers = args.last_items(3).filter_map(arg => arg.to_int())
  for block in numbers[0]..numbers[0] + numbers[1] {
    word = args[block]
    answer = match word.strip_prefix("?") {
      some(contents) => "doubtful {block}\n{contents}end\n"
      none => if word == "x" { "bad {block}\n" } else { "good {block}\n{word}end\n" }
    }

    io.write_stdout(answer) catch _ { return 1 }
  }

  0
}

fn capture_pass(words: Str) -> CommandResult {
  run_command("capture t --passes 1 --reader drive {words}")
}

// Block 0 is confirmed, 1 and 2 are doubtful and 3 is missing. Those three have one attempt left.
fn with_reel(scene: fn()) {
  scenarios.run(main.main, autostart: false, other_programs: _ => reader(), () => {
    expect run_command("init t --blocks 4 --block-size 4").exit_code == 0
    _ = capture_pass("AAAA ?xBCD x x")
    _ = capture_pass("x ?AyCD ?EEEE x")
    expect capture_pass("x ?ABCz ?EEEE x").stdout
      == "1 confirmed, 2 doubtful, 1 missing (0 out of allowance)\n"
    scene()
  })
}

fn line_1(holds: Str) -> Text { "1: readings 1 2 3; differ at 0-1,3; holds {holds}\n" }
fn line_2(holds: Str) -> Text { "2: readings 2=3; no differences; holds {holds}\n" }

fn printed(command: Str) -> Text {
  result = run_command(command)
  expect result.exit_code == 0 and result.stderr == ""
  result.stdout
}

fn all_files() -> Map<Text, List<u8>> { main_host().edit_disk(disk => copy disk.files) }

fn expect_refused(command: Str, words: Str) {
  files = all_files()
  result = run_command(command)
  expect result.exit_code == 1 and result.stdout == "" and result.stderr.contains(words)
  expect all_files() == files
}

test "compare has a line for each doubtful block in the range, and changes nothing" with scenarios {
  with_reel(() => {
    files = all_files()
    expect printed("compare t") == line_1("3 (latest)") + line_2("3 (latest)")
    expect printed("compare t --blocks 1") == line_1("3 (latest)")
    expect printed("compare t --blocks 2-3") == line_2("3 (latest)")
    expect printed("compare t --blocks 0-0") == ""
    expect all_files() == files
  })
}

test "compare prints nothing for a capture that hasn't begun" with scenarios {
  with_reel(() => {
    _ = run_command("init u --blocks 4 --block-size 4")
    expect printed("compare u") == ""
  })
}

test "a malformed or backward range exits with 2, and one off the tape with 1" with scenarios {
  with_reel(() => {
    command = "compare t"
    for range in ["", "a", "-", "-1", "1-", "+1", "1-+2", "1-2-3", "1,2", "1.0", "2-1", "9-8"] {
      expect run_command("{command} --blocks={range}").exit_code == 2
    }

    for range in ["4", "1-4", "0-4294967296", "99999999999999999999"] {
      expect_refused("{command} --blocks {range}", "off the tape")
    }
  })
}

test "a deleted reading is left out, and other bytes are called something else" with scenarios {
  with_reel(() => {
    write_file("t/image", "AAAA{each("AyCD", "ABCD", "\0\0\0\0")}EEEE\0\0\0\0")
    remove_file("t/readings/2.3")
    expect printed("compare t")
      == line_1("something else") + "2: readings 2; no differences; holds 2 (latest)\n"
  })
}

test "a block that has no readings left, or one of the wrong size, is refused" with scenarios {
  with_reel(() => {
    match each(none, "", "EEE", "EEEEE") {
      some(contents) => write_file("t/readings/2.2", contents)
      none => for name in ["2.2", "2.3"] { remove_file("t/readings/{name}") }
    }

    expect_refused("compare t", "block 2")
    expect printed("compare t --blocks 0-1") == line_1("3 (latest)")
  })
}

test "the folders that report refuses are refused in the same words" with scenarios {
  with_reel(() => {
    remove_file("t/{each("tally", "image", "map.0")}")
    for folder in ["t", "nowhere"] {
      refusal = run_command("report {folder}")
      expect refusal.exit_code == 1
      expect_refused("compare {folder}", refusal.stderr)
    }
  })
}
