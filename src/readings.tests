// Each word is the reading of one attempt, and - stands for an attempt that has none.
fn readings_of(words: Str) -> Readings {
  var kept = List<Kept>()
  for index, word in words.words().list() {
    if word != "-" {
      kept.push(Kept { attempt: u8(index + 1), bytes: word.bytes })
    }
  }

  Readings { kept }
}

test "a line has the readings, their differences and what the image holds" {
  expect readings_of("- EEEE EEEE").line(8, Source.latest(3))
    == "8: readings 2=3; no differences; holds 3 (latest)"
  expect readings_of("xBCD AyCD ABCz xBCD").line(1, none)
    == "1: readings 1=4 2 3; differ at 0-1,3; holds something else"
}

test "identical readings are joined, and groups go by their lowest attempt" {
  expect readings_of("a").groups() == "1"
  expect readings_of("z a z - m a - - - z b").groups() == "1=3=10 2=6 5 11"
}

test "five ranges are shown, and dots stand for any more" {
  expect readings_of("..........  x.x.x.x.xx").differences() == "differ at 0,2,4,6,8-9"
  expect readings_of("........... x.x.x.x.x..").differences() == "differ at 0,2,4,6,8"
  expect readings_of("........... x.x.x.x.x.x").differences() == "differ at 0,2,4,6,8,..."
}

test "the ranges are the runs of offsets where any reading differs" (differs: List<Bool>) {
  plain = ".".repeat(differs.size + 1)
  marked = "." + differs.map(is_marked => if is_marked { "x" } else { "." }).join("")

  var ranges = List<Text>(), at = 0
  for run in marked.split('.') {
    if run.size == 1 { ranges.push("{at}") }
    if run.size > 1 { ranges.push("{at}-{at + run.size - 1}") }
    at += run.size + 1
  }

  expect readings_of("{plain} {plain} {marked}").differences() == match ranges.size {
    0 => "no differences"
    1..=5 => "differ at {ranges.join(",")}"
    else => "differ at {ranges[..5].join(",")},..."
  }
}

test "a vote counts identical readings separately, and the earliest wins a tie" {
  expect readings_of("xBCD AyCD ABCz").vote() == "ABCD"
  expect readings_of("xBCD AyCD ABCz xBCD").vote() == "xBCD"
  expect readings_of("a b b").vote() == "b"
  expect readings_of("- zaz aza").vote() == "zaz"
  expect readings_of("a z m m z").vote() == "z"
}

test "a vote can count as many readings as the largest allowance gives" {
  expect readings_of("aa ".repeat(127) + "ab ".repeat(128)).vote() == "ab"
}
