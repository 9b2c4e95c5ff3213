// The simulated machine, for the tests that run the real main. A program that has no script of its
// own there is the reader in fake_drive.tests.
import server/scenarios { CommandResult, main_host, run_command }
import ./fake_drive
import ./main

pub fn with_machine(scene: fn()) {
  scenarios.run(main.main, autostart: false, other_programs: _ => fake_drive.reader(), scene)
}

// The scene starts with a new capture, t, whose blocks have four bytes.
pub fn with_tape(blocks: Int, allowance: Int = 3, scene: fn()) {
  with_machine(() => {
    init = "init t --blocks {blocks} --block-size 4 --allowance {allowance}"
    expect run_command(init).exit_code == 0
    scene()
  })
}

// Block 0 is confirmed, 1 and 2 are doubtful and 3 is missing. Those three have one attempt left.
pub fn with_doubts(scene: fn()) {
  with_tape(4, allowance: 4, () => {
    _ = capture_pass(".AAAA ?xBCD b b")
    _ = capture_pass("b ?AyCD ?EEEE b")
    expect capture_pass("b ?ABCz ?EEEE b").stdout
      == "1 confirmed, 2 doubtful, 1 missing (0 out of allowance)\n"
    scene()
  })
}

pub fn capture_pass(picture: Str) -> CommandResult {
  run_command("capture t --passes 1 --reader drive {picture}")
}

pub fn printed(command: Str) -> Text {
  result = run_command(command)
  expect result.exit_code == 0 and result.stderr == ""
  result.stdout
}

pub fn on_disk<T: Owned, E: Shown>(work: fn() -> T fails E) -> T {
  main_host().run_function(() => work() catch e { panic("the test couldn't use the disk: {e}") })
}

pub fn all_files() -> Map<Text, List<u8>> { main_host().edit_disk(disk => copy disk.files) }

pub fn expect_refused(command: Str, words: Str) {
  files = all_files()
  result = run_command(command)
  expect result.exit_code == 1 and result.stdout == "" and result.stderr.contains(words)
  expect all_files() == files
}
