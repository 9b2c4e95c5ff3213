import ./block_map { Block, Run }
import ./tape { Allowance }

// Plays a whole capture, with a reader that stops at the first bad block. Each block fails as many
// times as `failures` says. Returns the final map, and a line for each pass.
fn play(failures: [Int], allowance: Allowance, stretch: BlockCount) -> (BlockMap, List<Text>) {
  var map = BlockMap.from_runs(allowance, [Run { count: failures.size, block: Block {} }])
    else panic("nothing is charged")
  var reads = List.filled(failures.size, 0), lines = List<Text>()
  while next_pass(map, stretch) is some(pass) {
    var previous: Span? = none, line = "{pass}:"
    while pass.next_span(map, stretch, previous) is some(span) {
      expect map.charge(span)
      for at in span.first..span.end() {
        reads[at] += 1
        is_bad = reads[at] <= failures[at]
        map.note(at, if is_bad { :bad } else { :good })
        if is_bad { break }
      }

      line += " {span}"
      previous = span
    }

    expect previous is not none
    lines.push(line)
  }

  (map, lines)
}

// In the picture, x is a block that can never be read.
fn passes(picture: Str, allowance: Allowance, stretch: BlockCount) -> List<Text> {
  play(picture.bytes.map(c => if c == 'x' { 999 } else { 0 }), allowance, stretch).1
}

expect passes("..........", 3, 4) == ["easy stretches: 0-3 4-7 8-9"]
expect passes(".x..", 1, 2) == ["easy stretches: 0 1 3", "edges of bad areas: 2"]

test "easy stretches come first, then edges, then insides, then retries" {
  expect passes("..x..x..........", 3, 6) == [
    "easy stretches: 0-5 8-13 14-15",
    "edges of bad areas: 7 6 5",
    "insides of bad areas: 3 4",
    "retries, attempt 2: 2",
    "retries, attempt 3: 2 5",
  ]
}

test "a bad area at the end of the tape is approached from the end" {
  expect passes(".x..", 2, 4)
    == ["easy stretches: 0-3", "edges of bad areas: 3 2", "retries, attempt 2: 1"]
}

type Failures = Int where 0 <= it <= 5
type Few = Int where 1 <= it <= 5

test "no block loses more than one attempt to its neighbors, and never its only one" (
  others: List<Failures>,
  last: Failures,
  allowance: Few,
  stretch: Few,
) {
  failures = (others + [last]).map(count => Int(count))
  (map, _) = play(failures, u8(allowance), stretch)
  for at, count in failures {
    if count < max(allowance - 1, 1) { expect map.is_confirmed(at) }
    expect map.is_confirmed(at) or map.blocks[at].attempts == allowance
  }
}
