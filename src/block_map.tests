fn fresh(count: BlockCount, allowance: Allowance) -> BlockMap {
  BlockMap.from_runs(allowance, [Run { count, block: Block {} }]) else panic("nothing is charged")
}

test "a charge is refused whole if one of its blocks has no allowance left" {
  var map = fresh(4, 1)
  expect map.charge(Span { first: 2, count: 1 })
  expect not map.charge(Span { first: 0, count: 3 })
  expect map.blocks.map(block => block.attempts) == [0, 0, 1, 0]
}

test "a confirmed block, or one past the end, can't be charged" {
  var map = fresh(4, 3)
  map.note(1, :good)
  expect not map.charge(Span { first: 0, count: 2 })
  expect not map.charge(Span { first: 3, count: 2 })
}

test "the largest allowance runs out too" {
  var map = fresh(1, 255)
  for _ in 0..255 { expect map.charge(Span { first: 0, count: 1 }) }
  expect not map.charge(Span { first: 0, count: 1 })
}

test "a block is as good as its best reading" (first: Verdict, later: List<Verdict>) {
  var map = fresh(1, 1)
  verdicts = later + [first]
  for verdict in verdicts { map.note(0, verdict) }
  expect map.blocks[0].state
    == if verdicts.has(:good) {
      State.confirmed
    } else if verdicts.has(:doubtful) {
      State.doubtful
    } else {
      State.failed
    }
}

test "a map is rebuilt from its runs" (blocks: List<Block>) {
  runs = blocks.map(block => Run { count: 2, block })
  map = BlockMap.from_runs(255, runs) else panic("no count is over 255")
  expect map.blocks.size == 2 * blocks.size
  expect BlockMap.from_runs(255, map.runs()) == map
}

expect fresh(9, 1).runs() == [Run { count: 9, block: Block {} }]
expect BlockMap.from_runs(2, [Run { count: 1, block: Block { attempts: 3 } }]) is none
