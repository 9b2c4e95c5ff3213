import ./block_map { Block, Run }
import ./tape { Allowance }

// Plays a whole capture, with a reader that stops at the first bad block. Each block fails as many
// times as `failures` says. Returns the final map, and a line for each pass.
fn play(failures: [Int], allowance: Allowance, stretch: BlockCount) -> (BlockMap, List<Text>) {
  var map = BlockMap.from_runs(allowance, [Run { count: failures.size, block: Block {} }])
    else panic("nothing is charged")
  var reads = List.filled(failures.size, 0), lines = List<Text>()
  while next_pass(map, stretch) is some(pass) {
    var previous: Span? = none, line = "{pass}:"
    while pass.next_span(map, stretch, previous) is some(span) {
      expect map.charge(span)
      for at in span.first..span.end() {
        reads[at] += 1
        is_bad = reads[at] <= failures[at]
        map.note(at, if is_bad { :bad } else { :good })
        if is_bad { break }
      }

      line += " {span}"
      previous = span
    }

    expect previous is not none
    lines.push(line)
  }

  (map, lines)
}

// In the picture, x is a block that can never be read.
fn passes(picture: Str, allowance: Allowance, stretch: BlockCount) -> List<Text> {
  play(picture.bytes.map(c => if c == 'x' { 999 } else { 0 }), allowance, stretch).1
}

expect passes("..........", 3, 4) == ["easy stretches: 0-3 4-7 8-9"]
expect passes(".x..", 1, 2) == ["easy stretches: 0 1 3", "edges of bad areas: 2"]

test "easy stretches come first, then edges, then insides, then retries" {
  expect passes("..x..x..........", 3, 6) == [
    "easy stretches: 0-5 8-13 14-15",
    "edges of bad areas: 7 6 5",
    "insides of bad areas: 3 4",
    "retries, attempt 2: 2",
    "retries, attempt 3: 2 5",
  ]
}

test "a bad area at the end of the tape is approached from the end" {
  expect passes(".x..", 2, 4)
    == ["easy stretches: 0-3", "edges of bad areas: 3 2", "retries, attempt 2: 1"]
}

type Failures = Int where 0 <= it <= 5
type Few = Int where 1 <= it <= 5

test "no block loses more than one attempt to its neighbors, and never its only one" (
  others: List<Failures>,
  last: Failures,
  allowance: Few,
  stretch: Few,
) {
  failures = (others + [last]).map(count => Int(count))
  (map, _) = play(failures, u8(allowance), stretch)
  for at, count in failures {
    if count < max(allowance - 1, 1) { expect map.is_confirmed(at) }
    expect map.is_confirmed(at) or map.blocks[at].attempts == allowance
  }
}

// Charges each span of one pass over the range, as if the reader never gave anything.
fn range_spans(take map: BlockMap, range: Span, stretch: BlockCount) -> List<Span> {
  var spans = List<Span>()
  while Pass.range(range).next_span(map, stretch, spans.last()) is some(span) {
    expect map.charge(span)
    spans.push(span)
  }

  spans
}

// The allowance is 3.
fn map_of(blocks: [Block]) -> BlockMap {
  BlockMap.from_runs(3, blocks.map(block => Run { count: 1, block })) else panic("over allowance")
}

// In the picture, c is a confirmed block, and a digit is a failed block's attempts.
fn asked(picture: Str, first: Int, last: Int, stretch: BlockCount) -> Text {
  map = map_of(picture.bytes.map(c => match c.to_digit(10) {
    some(attempts) => Block { attempts: u8(attempts), state: :failed }
    none => Block { attempts: 1, state: :confirmed }
  }))

  spans = range_spans(map, Span { first, count: last - first + 1 }, stretch)
  spans.map(span => "{span}").join(" ")
}

expect asked("11111111111111", 8, 12, 3) == "8-10 11-12"
expect asked("111", 1, 1, 3) == "1"
expect asked("c11c11311c", 0, 9, 9) == "1-2 4-5 7-8"
expect asked("1c31", 1, 2, 9) == ""

test "in a range, a block on its last attempt may lead others, but doesn't follow one" {
  expect asked("112211", 0, 5, 9) == "0-1 2 3-5"
}

type Charged = Block where it.attempts <= 3

test "a range is asked for just as a block-by-block model does it" (
  before: List<Charged>,
  others: List<Charged>,
  last: Charged,
  behind: List<Charged>,
  stretch: Few,
) {
  var expected = List<Span>()
  for offset, block in others + [last] {
    at = before.size + offset
    if block.state is :confirmed or block.attempts == 3 { continue }
    if edit expected.last() is some(span)
        and span.end() == at
        and span.count < stretch
        and block.attempts < 2 {
      span.count += 1
    } else {
      expected.push(Span { first: at, count: 1 })
    }
  }

  map = map_of((before + others + [last] + behind).map(block => Block { ..block }))
  expect range_spans(map, Span { first: before.size, count: others.size + 1 }, stretch) == expected
}
