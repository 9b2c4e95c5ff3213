import ./block_map { Block, Run }

type Few = Int where 1 <= it <= 3
type Charges = u8 where it <= 3

// Reads the rows back, as what they say of each block in turn.
fn read_back(text: Str) -> List<Text> {
  var said = List<Text>()
  rows = text.lines()
  for row in rows[1..rows.size - 1] {
    words = row.words().list()
    ends = words[2].split('-').map(number => number.to_int() else -1).list()
    expect ends[0] == said.size
    for _ in ends[0]..ends[ends.size - 1] + 1 { said.push("{words[0]} {words[1]}") }
  }

  said
}

test "the rows give every block once, with its own standing and charges" (
  stretches: List<(Few, Charges, State)>,
) {
  runs =
    stretches.map(((count, attempts, state)) => Run { count, block: Block { attempts, state } })
  map = BlockMap.from_runs(3, runs) else panic("no block is over its allowance")
  expect read_back(full(map)) == map.blocks.map(block => {
    name = if block.state is :confirmed | :doubtful { block.state.name } else { "missing" }
    "{name} {block.attempts}/3"
  })
}
