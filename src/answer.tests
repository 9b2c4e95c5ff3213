// Blocks 7 and 8 were asked for, and have two bytes each.
fn outcome(output: Str) -> Text {
  var answer = Answer.new(Span { first: 7, count: 2 }, 2)
  count = answer.add(output).size
  ending = if answer.is_garbled {
    "garbled"
  } else if answer.may_end_here() {
    "ok"
  } else {
    "short"
  }

  "{count} {ending}"
}

test "a reader may only stop early at a troubled block" {
  expect outcome("good 7\nabend\ngood 8\ncdend\n") == "2 ok"
  expect outcome("bad 7\ngood 8\ncdend\n") == "2 ok"
  expect outcome("bad 7\n") == "1 ok"
  expect outcome("doubtful 7\nabend\n") == "1 ok"
  expect outcome("") == "0 short"
  expect outcome("good 7\nabend\n") == "1 short"
  expect outcome("bad 7\ngood 8\nc") == "1 short"
}

test "a wrong number or size is caught, and earlier readings still count" {
  expect outcome("good 8\nabend\n") == "0 garbled"
  expect outcome("good 70\nabend\n") == "0 garbled"
  expect outcome("good 7\nabcend\n") == "0 garbled"
  expect outcome("good 7\naend\ngood 8\ncend\n") == "0 garbled"
  expect outcome("good 7\nabend\ndoubtful 7\nxxend\n") == "1 garbled"
  expect outcome("bad 7\nbad 8\nbad 9\n") == "2 garbled"
}

test "readings come back whole, however the output is split" (
  blocks: List<(Verdict, [u8; 4])>,
  split: u8,
) {
  var output = List<u8>(), sent = List<Reading>()
  for block, (verdict, bytes) in blocks {
    output.extend("{verdict.name} {block}\n")
    if verdict is :bad {
      sent.push(Reading { block, verdict })
    } else {
      output.extend(concat([bytes, "end\n"]))
      sent.push(Reading { block, verdict, bytes: bytes[..] })
    }
  }

  var answer = Answer.new(Span { first: 0, count: blocks.size + 1 }, 4), got = List<Reading>()
  for chunk in output.chunks(Int(split) + 1) { got.append(answer.add(chunk)) }
  expect got == sent and not answer.is_garbled
}

test "damaged output never gives a block of the wrong size or number" (position: u8, byte: u8?) {
  var output = copy "good 7\nabend\nbad 8\ndoubtful 9\ncdend\n".bytes
  at = Int(position) % output.size
  if byte is some(new) { output[at] = new } else { _ = output.remove(at) }

  var answer = Answer.new(Span { first: 7, count: 3 }, 2)
  for index, reading in answer.add(output) {
    expect reading.block == 7 + index
    expect reading.verdict is :bad or reading.bytes.size == 2
  }
}
