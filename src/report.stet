// Describes a map for people.
import ./block_map { BlockMap, State }
import ./ledger { Ledger }
import ./planner
import ./tape { BlockCount, Span }

type Standing = confirmed | doubtful | missing

table standing(state: State) -> Standing {
  :confirmed            => :confirmed
  :doubtful             => :doubtful
  :unreached or :failed => :missing
}

pub data Totals { confirmed: Int, doubtful: Int, missing: Int, out_of_allowance: Int }

pub fn totals(map: BlockMap) -> Totals {
  // Every block is counted once, and only a confirmed one is counted as confirmed.
  claim result.confirmed + result.doubtful + result.missing == map.blocks.size
  claim result.confirmed == map.blocks.count(block => block.state is :confirmed)
  claim result.doubtful == map.blocks.count(block => block.state is :doubtful)

  // The blocks that aren't confirmed are all called out of allowance just if none may be read.
  claim (result.out_of_allowance == result.doubtful + result.missing)
    == every at in 0..map.blocks.size { not map.is_wanted(at) }

  var confirmed = 0, doubtful = 0, missing = 0, out_of_allowance = 0
  for block in map.blocks {
    match standing(block.state) {
      :confirmed => confirmed += 1
      :doubtful => doubtful += 1
      :missing => missing += 1
    }

    if block.state is not :confirmed and block.attempts == map.allowance { out_of_allowance += 1 }
  }

  Totals { confirmed, doubtful, missing, out_of_allowance }
}

pub Totals is Shown {
  fn text(self) -> LogLine {
    "{@confirmed} confirmed, {@doubtful} doubtful, {@missing} missing ({@out_of_allowance} out of allowance)"
  }
}

// A row for each range of blocks that have the same standing and charges, and then the totals.
pub fn full(map: BlockMap) -> Text {
  var text = "state      attempts  blocks\n", first = 0
  for at, block in map.blocks {
    if map.blocks.get(at + 1) is some(next)
        and next.attempts == block.attempts
        and standing(next.state) == standing(block.state) {
      continue
    }

    attempts = "{block.attempts}/{map.allowance}"
    span = Span { first, count: at + 1 - first }
    text += "{standing(block.state).name.pad_end(9)}  {attempts.pad_end(8)}  {span}\n"
    first = at + 1
  }

  text + "{totals(map)}"
}

pub fn plan(take state: Ledger, stretch: BlockCount) -> Text {
  // A run begins by saving what a crash left in the journal.
  if not state.apply(:saved) { panic("a ledger always allows a save") }

  pass = planner.next_pass(state.map, stretch) else return "nothing is left to try"
  ranges = pass.preview(state.map, stretch)
  "next pass: {pass}\n" + ranges.map(span => "{span}").join("\n")
}
