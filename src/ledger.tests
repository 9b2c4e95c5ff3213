import ./block_map { Block }
import ./tape { Verdict }

const shape = Tape { blocks: 3, block_size: 2, allowance: 2 }

fn blank(count: tape.BlockCount = 3) -> Record {
  :counted_snapshot(shape, [Run { count, block: Block {} }], 0)
}

fn charged(first: tape.BlockNumber) -> Record { :charged(Span { first, count: 1 }) }

fn delivered(block: tape.BlockNumber, verdict: Verdict, text: Str = "ab") -> Record {
  :delivered([Reading { block, verdict, bytes: text.bytes }])
}

fn replayed(records: [Record]) -> Ledger? {
  var ledger: Ledger? = none
  for record in records {
    if not replay(edit ledger, bytes.encode(record)) { return none }
  }

  ledger
}

test "a good reading confirms its block only once it's saved" {
  expect replayed([blank(), charged(1), delivered(1, :good)])?.map.is_confirmed(1) == false
  expect replayed([blank(), charged(1), delivered(1, :good), :saved])?.map.is_confirmed(1) == true
}

test "a snapshot stands for the records before it" {
  ledger = replayed([blank(), charged(1), delivered(1, :doubtful), :saved, charged(2)])
    else panic("the records are in order")
  expect replayed([ledger.snapshot()]) == ledger
}

test "a journal that breaks a rule is refused" {
  expect replayed([charged(1)]) is none
  expect replayed([blank(2)]) is none
  expect replayed([blank(), charged(1), blank()]) is none
  expect replayed([blank(), charged(1), charged(1), charged(1)]) is none
  expect replayed([blank(), delivered(1, :good)]) is none
  expect replayed([blank(), charged(1), delivered(1, :good, "abc")]) is none
  expect replayed([blank(), charged(1), delivered(1, :good), charged(1)]) is none
  expect replayed([blank(), charged(1), delivered(1, :good), delivered(1, :doubtful)]) is none
  expect replayed([blank(), charged(1), delivered(1, :good), :saved, delivered(1, :doubtful)])
    is none
}

fn chosen(block: tape.BlockNumber, source: Source = :numbered(1), text: Str = "ab") -> Record {
  :chosen([Choice { block, source, bytes: text.bytes }])
}

// Block 0 is confirmed, 1 is doubtful and 2 is missing, and then come these records.
fn after_doubt(records: [Record]) -> Ledger? {
  var all: List<Record> = [blank(), charged(0), charged(1), charged(2)]
  all.extend([delivered(0, :good), delivered(1, :doubtful), :saved])
  all.extend(records)
  replayed(all)
}

test "a choice stands until the latest reading is chosen, or a good one is saved" {
  retried = after_doubt([chosen(1), :saved, charged(1), delivered(1, :doubtful), :saved])
  expect retried?.choices.values() == [Source.numbered(1)]
  expect after_doubt([chosen(1), :saved, chosen(1, :latest(1))])?.choices.size == 0
  expect after_doubt([chosen(1), :saved, charged(1), delivered(1, :good), :saved])?.choices.size
    == 0
}

test "a snapshot keeps the choices" {
  ledger = after_doubt([chosen(1, :vote([1])), :saved]) else panic("the records are in order")
  expect ledger.choices.has(1) and replayed([ledger.snapshot()]) == ledger
}

test "a journal whose choice breaks a rule is refused" {
  expect after_doubt([chosen(each(0, 2, 3))]) is none
  expect after_doubt([chosen(1, text: "abc")]) is none
  expect after_doubt([chosen(1), chosen(1)]) is none
  expect after_doubt([chosen(1), charged(1)]) is none
  expect after_doubt([chosen(1), delivered(1, :good)]) is none
  expect after_doubt([charged(1), delivered(1, :good), chosen(1)]) is none
}
