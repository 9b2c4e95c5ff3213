// Compares the doubtful readings that were kept for one block.

pub data Kept { attempt: u8, bytes: List<u8> }

// The readings of one block, earliest first.
pub data Readings { kept: List<Kept> }
  where 1 <= kept.size <= 255 and kept.all(reading => reading.bytes.size == kept[0].bytes.size)

// Where a block's bytes in the image come from.
pub type Source = latest(attempt: u8) | numbered(attempt: u8) | vote(attempts: List<u8>)

fn Source.label(self) -> Text {
  match self {
    :latest(attempt) => "{attempt} (latest)"
    :numbered(attempt) => "{attempt} (chosen)"
    :vote(attempts) => attempts.map(attempt => "{attempt}").join("+") + " (vote)"
  }
}

const ranges_shown = 5

fn Readings.block_size(self) -> Size { @kept[0].bytes.size }

pub fn Readings.latest(self) -> read Kept { @kept[@kept.size - 1] }

pub fn Readings.from_attempt(self, attempt: Int) -> read Kept? {
  @kept.first_where(reading => reading.attempt == attempt)
}

pub fn Readings.vote(self) -> List<u8> {
  claim result.size == @block_size()
  claim every at in 0..result.size { wins(result[at], @kept.map(reading => reading.bytes[at])) }

  // No byte is made up, so those on which all the readings agree are left as they are.
  claim every at in 0..result.size {
    any reading in @kept { reading.bytes[at] == result[at] }
  }

  var voted = List<u8>()
  for at in 0..@block_size() {
    voted.push(commonest(@kept.map(reading => reading.bytes[at])))
  }

  voted
}

// No value is commoner than the winner, and none that's as common comes before it.
spec fn wins(winner: u8, values: [u8]) -> Bool {
  any first in 0..values.size {
    values[first] == winner
      and (every other in values { times(other, values) <= times(winner, values) })
      and (every earlier in values[..first] { times(earlier, values) < times(winner, values) })
  }
}

spec fn times(value: u8, values: [u8]) -> Int { values.count(other => other == value) }

fn commonest(values: [u8]) -> u8 {
  require 1 <= values.size <= 255
  claim wins(result, values)

  var counts = [u8(0); 256]
  for at, value in values {
    invariant every byte: u8 { counts[byte] == times(byte, values[..at]) }

    counts[value] += 1
  }

  var best = 0
  for at, value in values {
    invariant every other in values[..at] { counts[other] <= counts[values[best]] }
    invariant every earlier in values[..best] { counts[earlier] < counts[values[best]] }

    if counts[value] > counts[values[best]] { best = at }
  }

  values[best]
}

// The block's line in the output. `source` is none if the image doesn't have what it should.
pub fn Readings.line(self, block: Int, source: Source?) -> Text {
  holds = source?.label() else "something else"
  "{block}: readings {@groups()}; {@differences()}; holds {holds}"
}

fn Readings.groups(self) -> Text {
  var groups = List<Text>()
  for index, reading in @kept {
    if @kept[..index].any(earlier => earlier.bytes == reading.bytes) { continue }

    var group = "{reading.attempt}"
    for later in @kept[index + 1..] {
      if later.bytes == reading.bytes { group += "={later.attempt}" }
    }

    groups.push(group)
  }

  groups.join(" ")
}

fn Readings.differences(self) -> Text {
  var ranges = List<Text>(), at = 0
  while at < @block_size() and ranges.size <= ranges_shown {
    first = at
    while at < @block_size() and not @agree_at(at) { at += 1 }
    if at > first {
      ranges.push(if at == first + 1 { "{first}" } else { "{first}-{at - 1}" })
    }

    at += 1
  }

  if ranges.size > ranges_shown { ranges[ranges_shown] = "..." }
  if ranges.is_empty() { "no differences" } else { "differ at {ranges.join(",")}" }
}

fn Readings.agree_at(self, at: Int) -> Bool {
  @kept.all(reading => reading.bytes[at] == @kept[0].bytes[at])
}
