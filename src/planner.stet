// Chooses what to ask for next. It looks only at the map, so a run that follows a crash plans in
// the same way as one that was never interrupted.
import ./block_map { BlockMap }
import ./tape { BlockCount, Span }

// The kinds of pass. The planner picks among the first four, from the likeliest to give data to the
// least.
pub type Pass =
  | sweep
  | edges
  | inside
  | retry(attempts: u8)  // The blocks that have been charged just this many times.
  | range(Span)          // The blocks that the user named, once each.

pub Pass is Shown {
  fn text(self) -> LogLine {
    match self {
      :sweep => "easy stretches"
      :edges => "edges of bad areas"
      :inside => "insides of bad areas"
      :retry(attempts) => "retries, attempt {Int(attempts) + 1}"
      :range(range) => "range {range}"
    }
  }
}

// `stretch` is the most blocks that one attempt may ask for.
pub fn next_pass(map: BlockMap, stretch: BlockCount) -> Pass? {
  // We give up only when every block is confirmed or out of allowance.
  claim (result is none) == every at in 0..map.blocks.size { not map.is_wanted(at) }

  // The pass has a block to ask for, so a run can't go round without making an attempt.
  claim if result is some(pass) { pass.next_span(map, stretch, none) is not none }

  fewest = try fewest_attempts(map)
  for pass in [Pass.sweep, Pass.edges, Pass.inside] {
    if pass.next_span(map, stretch, none) is not none { return pass }
  }

  :retry(fewest)
}

fn fewest_attempts(map: BlockMap) -> u8? {
  claim match result {
    some(attempts) => has_retry(map, attempts, 0)
    none => every at in 0..map.blocks.size { not map.is_wanted(at) }
  }

  var fewest: u8? = none
  for at, block in map.blocks {
    if map.is_wanted(at) { fewest = min(block.attempts, fewest else block.attempts) }
  }

  fewest
}

spec fn has_retry(map: BlockMap, attempts: u8, from: Int) -> Bool {
  any at in from..map.blocks.size { map.is_wanted(at) and map.blocks[at].attempts == attempts }
}

// Returns the attempt that follows `previous` in this pass, or none if the pass is over.
pub fn Pass.next_span(self, map: BlockMap, stretch: BlockCount, previous: Span?) -> Span? {
  claim if result is some(span) { span.count <= stretch and is_sparing(map, span) }
  claim if previous is none and self is :retry(attempts) and has_retry(map, attempts, 0) {
    result is not none
  }

  claim if self is :range(range) {
    start = if previous is some(span) { span.first + span.count } else { Int(range.first) }
    is_next_in_range(result, map, start, range.first + range.count, stretch)
  }

  from = match previous {
    none => if self is :range(range) { Int(range.first) } else { 0 }
    // The reader may not have reached all of that span, but all of it has been charged.
    some(span) if self is :range(_) => span.end()
    // Looking one block back lets the far edge of a bad area be worked inward.
    some(span) if self is :edges => max(span.first - 1, 0)
    some(span) => span.first
  }

  first = try @find_start(map, stretch, from)

  var count = 1
  while count < stretch and @can_follow(map, first + count) { count += 1 }

  Span { first, count }
}

// The span asks for nothing that's saved or out of allowance. And since a reader may stop at a bad
// block, no block's last attempt is spent behind another one.
spec fn is_sparing(map: BlockMap, span: Span) -> Bool {
  span.first + span.count <= map.blocks.size and every at in span.first..span.first + span.count {
    attempts_left = map.allowance - map.blocks[at].attempts
    map.blocks[at].state is not :confirmed and attempts_left >= if at == span.first { 1 } else { 2 }
  }
}

// The span lies in `start..end`, passes over no block that may be read, and is as long as it can
// be.
spec fn is_next_in_range(next: Span?, map: BlockMap, start: Int, end: Int, stretch: Int) -> Bool {
  span = next else return every at in start..end { not map.is_wanted(at) }
  beyond = span.first + span.count
  start <= span.first
    and beyond <= end
    and (every at in start..span.first { not map.is_wanted(at) })
    and (span.count == stretch
      or beyond == end
      or not map.is_wanted(beyond)
      or map.allowance - map.blocks[beyond].attempts == 1)
}

fn Pass.find_start(self, map: BlockMap, stretch: BlockCount, from: Size) -> Size? {
  claim if result is some(at) { map.is_wanted(at) }
  claim if self is :retry(attempts) and has_retry(map, attempts, from) { result is not none }

  // Damage tends to spread, so a sweep leaves alone the stretch that begins at a troubled block.
  var clear_from = 0
  for at in from..map.blocks.size {
    block = map.blocks[at]
    match block.state {
      :failed | :doubtful => clear_from = at + stretch
      :confirmed => clear_from = at
      :unreached => {}
    }

    belongs = match self {
      :sweep => block.attempts == 0 and at >= clear_from
      :edges => block.state is :unreached and is_edge(map, at)
      :inside => block.state is :unreached
      :retry(attempts) => block.attempts == attempts
      :range(range) => at < range.end()
    }

    if belongs and map.is_wanted(at) { return at }
  }

  none
}

fn is_edge(map: BlockMap, at: Size) -> Bool {
  map.is_confirmed(at - 1) or map.is_confirmed(at + 1) or at == map.blocks.size - 1
}

// A block that follows another in a span may be charged without being reached. It runs that risk
// only if it has another attempt to fall back on, and only once unless the user asks.
fn Pass.can_follow(self, map: BlockMap, at: Int) -> Bool {
  if not map.is_wanted(at) or map.allowance - map.blocks[at].attempts < 2 { return false }

  match self {
    :sweep => map.blocks[at].attempts == 0
    :range(range) => at < range.end()
    :edges | :inside | :retry(_) => false
  }
}

// The blocks that a pass would ask for if every reading were good, with neighbors joined.
pub fn Pass.preview(self, take map: BlockMap, stretch: BlockCount) -> List<Span> {
  var ranges = List<Span>(), previous: Span? = none
  while @next_span(map, stretch, previous) is some(span) {
    for at in span.first..span.end() { map.note(at, :good) }
    if edit ranges.last() is some(last) and (last.end() == span.first or span.end() == last.first) {
      last = Span { first: min(last.first, span.first), count: last.count + span.count }
    } else {
      ranges.push(span)
    }

    previous = span
  }

  ranges
}
