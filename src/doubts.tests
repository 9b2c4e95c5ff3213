// These tests run the real main on a simulated machine.
import server/scenarios {
  check_concurrent, power_loss, read_file, remove_file, run_command, start_command, wait,
  write_file,
}
import ./fake_drive { Drive, FakeDrive }
import ./machine { all_files, capture_pass, expect_refused, printed, with_doubts }

with Drive = FakeDrive {}

fn line_1(holds: Str) -> Text { "1: readings 1 2 3; differ at 0-1,3; holds {holds}\n" }
fn line_2(holds: Str) -> Text { "2: readings 2=3; no differences; holds {holds}\n" }

test "compare has a line for each doubtful block in the range, and changes nothing" with scenarios {
  with_doubts(() => {
    files = all_files()
    expect printed("compare t") == line_1("3 (latest)") + line_2("3 (latest)")
    expect printed("compare t --blocks 1") == line_1("3 (latest)")
    expect printed("compare t --blocks 2-3") == line_2("3 (latest)")
    expect printed("compare t --blocks 0-0") == ""
    expect all_files() == files
  })
}

test "compare prints nothing for a capture that hasn't begun" with scenarios {
  with_doubts(() => {
    _ = run_command("init u --blocks 4 --block-size 4")
    expect printed("compare u") == ""
  })
}

test "a deleted reading is left out, and other bytes are called something else" with scenarios {
  with_doubts(() => {
    write_file("t/image", "AAAA{each("AyCD", "ABCD", "\0\0\0\0")}EEEE\0\0\0\0")
    remove_file("t/readings/2.3")
    expect printed("compare t")
      == line_1("something else") + "2: readings 2; no differences; holds 2 (latest)\n"
  })
}

test "a block that has no readings left, or one of the wrong size, is refused" with scenarios {
  with_doubts(() => {
    match each(none, "", "EEE", "EEEEE") {
      some(contents) => write_file("t/readings/2.2", contents)
      none => for name in ["2.2", "2.3"] { remove_file("t/readings/{name}") }
    }

    for command in [
      "compare t",
      "choose t --use 3",
      "choose t --use vote",
      "choose t --use latest",
    ] {
      expect_refused(command, "block 2")
    }

    expect printed("compare t --blocks 0-1") == line_1("3 (latest)")
  })
}

test "the folders that report refuses are refused in the same words" with scenarios {
  with_doubts(() => {
    remove_file("t/{each("tally", "image", "map.0")}")
    for folder in ["t", "nowhere"] {
      refusal = run_command("report {folder}")
      expect refusal.exit_code == 1
      expect_refused("compare {folder}", refusal.stderr)
      expect_refused("choose {folder} --use vote", refusal.stderr)
    }
  })
}

// What the image holds for blocks 1 and 2. The others never change.
fn held() -> Text {
  image = read_file("t/image") else panic("there's no image")
  expect image[..4] == "AAAA" and image[12..] == "\0\0\0\0"
  image[4..12]
}

test "a vote stands while its block is retried, until another choice or a good reading"
    with scenarios {
  with_doubts(() => {
    expect_refused("choose t --blocks 0-3 --use 1", "block 2")
    expect printed("choose t --use vote") == line_1("1+2+3 (vote)") + line_2("2+3 (vote)")
    expect capture_pass("b ?xBCD .EFGH b").stdout
      == "2 confirmed, 1 doubtful, 1 missing (2 out of allowance)\n"
    expect held() == "ABCDEFGH"

    line = "1: readings 1=4 2 3; differ at 0-1,3; holds"
    expect printed("compare t --blocks 1-3") == "{line} 1+2+3 (vote)\n"
    expect printed("choose t --blocks 1 --use 2") == "{line} 2 (chosen)\n" and held() == "AyCDEFGH"
    expect printed("choose t --blocks 0-3 --use vote") == "{line} 1+2+3+4 (vote)\n"
    expect held() == "xBCDEFGH"
  })
}

test "latest drops a choice, so that the next doubtful reading is held" with scenarios {
  with_doubts(() => {
    _ = printed("choose t --use {each("2", "vote")}")
    expect printed("choose t --blocks 1 --use latest") == line_1("3 (latest)")
    expect held() == "ABCzEEEE"
    _ = capture_pass("b ?1111 ?2222 b")
    expect held() == "1111EEEE"
  })
}

test "without --blocks, those that were chosen by number are passed over" with scenarios {
  with_doubts(() => {
    _ = printed("choose t --blocks 1 --use 1")
    write_file("t/readings/1.2", "the wrong size")
    expect printed("choose t --use vote") == line_2("2+3 (vote)")
    expect printed("choose t --use latest") == line_2("3 (latest)")
    expect printed("choose t --use 3") == line_2("3 (chosen)")
    expect_refused("choose t --use vote", "no doubtful block")
    expect held() == "xBCDEEEE"
  })
}

test "a malformed --use exits with 2, and one that can't be met with 1" with scenarios {
  with_doubts(() => {
    expect run_command("choose t").exit_code == 2
    for wish in ["", "0", "-1", "+1", "1+2", "1.0", "best", "Vote"] {
      expect run_command("choose t --use={wish}").exit_code == 2
    }

    for wish in ["4", "258", "99999999999999999999"] {
      expect_refused("choose t --use {wish}", "block 1")
    }

    for block in [0, 3] {
      expect_refused("choose t --blocks {block} --use 1", "no doubtful block")
    }
  })
}

test "choose only replaces zeros, a kept reading or the block's vote" with scenarios {
  with_doubts(() => {
    if each(true, false) { _ = printed("choose t --use vote") }
    write_file("t/image", "AAAAABCzmine\0\0\0\0")
    for wish in ["2", "vote", "latest"] { expect_refused("choose t --use {wish}", "block 2") }

    // Block 2 lacks this reading, but block 1 comes first.
    write_file("t/image", "AAAAmineEEEE\0\0\0\0")
    expect_refused("choose t --use 1", "block 1")

    write_file("t/image", "AAAAxBCD\0\0\0\0\0\0\0\0")
    _ = printed("choose t --use 2")
    expect held() == "AyCDEEEE"
  })
}

test "the only copy of a deleted reading isn't replaced" with scenarios {
  with_doubts(() => {
    (wish, attempt) = each(("latest", 3), ("2", 2))
    _ = printed("choose t --use {wish}")
    remove_file("t/readings/1.{attempt}")
    expect printed("compare t --blocks 1").ends_with("holds something else\n")
    expect_refused("choose t --blocks 1 --use 1", "block 1")
    expect_refused("capture t --reader drive b .GOOD b b", "block 1")
  })
}

test "with capture --blocks too, only a good reading replaces a choice" with scenarios {
  with_doubts(() => {
    _ = printed("choose t --use vote")
    expect capture_pass("b ?1111 .GOOD b --blocks 1-2").exit_code == 3 and held() == "ABCDGOOD"
    expect read_file("t/readings/1.4") == "1111"
  })
}

test "a vote outlasts a deleted reading, which the next vote leaves out" with scenarios {
  with_doubts(() => {
    _ = printed("choose t --use vote")
    remove_file("t/readings/1.1")
    expect capture_pass("b b b b").exit_code == 3 and held() == "ABCDEEEE"

    line = "1: readings 2 3; differ at 1,3; holds"
    expect printed("compare t --blocks 1") == "{line} 1+2+3 (vote)\n"
    expect printed("choose t --blocks 1 --use vote") == "{line} 2+3 (vote)\n"
    expect held() == "AyCDEEEE"
  })
}

test "report, plan and a later capture print what they would have with no choice" with scenarios {
  with_doubts(() => {
    earlier = (printed("report t"), printed("plan t"))
    if each(none, "2", "vote", "latest") is some(wish) { _ = printed("choose t --use {wish}") }
    expect (printed("report t"), printed("plan t")) == earlier
    expect capture_pass("b .GOOD ?2222 b").stdout
      == "2 confirmed, 1 doubtful, 1 missing (2 out of allowance)\n"
  })
}

test "choose refuses a folder that's in use, and after a crash saves what was waiting"
    with scenarios {
  with_doubts(() => {
    _ = printed("choose t --use vote")
    word = each(".LAST", "?LAST")
    _ = start_command("capture t --reader drive b {word} z b")
    wait(5s)
    expect_refused("choose t --use 2", "in use")
    expect printed("compare t --blocks 2") == line_2("2+3 (vote)")

    _ = run_command("init u --blocks 3 --block-size 4")
    _ = start_command("capture u --reader drive {word} ?1111 z")
    wait(5s)
    power_loss()
    waiting = run_command("compare u")
    expect waiting.exit_code == 0
      and waiting.stdout == ""
      and waiting.stderr.contains("yet to be saved")
    expect printed("choose u --use 1").lines().size == if word == ".LAST" { 1 } else { 2 }
    expect read_file("u/image") == "LAST1111\0\0\0\0"
    expect held() == if word == ".LAST" { "LASTEEEE" } else { "ABCDEEEE" }
  })
}

test "whatever stops choose, the next run leaves it all done or not begun" with scenarios {
  set_time_limit(120s)
  with_doubts(() => {
    _ = printed("choose t --blocks 1 --use vote")
    _ = capture_pass("b ?xBCD ?2222 b")
    (earlier, report) = (printed("compare t"), printed("report t"))
    result = simulate(() => run_command("choose t --use vote"))

    // Even before the recovery, compare names no bytes that the image doesn't have.
    image = held()  // This comes first, since simulate may cut the power after the next command.
    line = run_command("compare t --blocks 1").stdout
    if line.ends_with("1+2+3 (vote)\n") { expect image.starts_with("ABCD") }
    if line.ends_with("1+2+3+4 (vote)\n") { expect image.starts_with("xBCD") }

    if each(true, false) {
      expect capture_pass("b b b b").exit_code == 3
    } else {
      expect run_command("choose t --blocks 0 --use 1").stderr.contains("no doubtful block")
    }

    power_loss()
    if result.exit_code != 0 and printed("compare t") == earlier {
      expect held() == "ABCD2222"
    } else {
      expect held() == "xBCDEEEE" and printed("compare t").count("3+4 (vote)") == 2
    }

    expect printed("report t") == report
  })
}

test "choose is safe beside another choose, or a capture" with scenarios {
  set_time_limit(120s)
  other = each("choose t --blocks 1 --use 2", "capture t --reader drive b .GOOD ?2222 b")
  with_doubts(() => {
    check_concurrent("choose t --use vote", other, reads: ["compare t", "report t"], busy: [
      "in use",
    ])
  })
}
