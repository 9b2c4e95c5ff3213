// One run of the capture command, which makes passes until there's nothing more to try, or its
// task is canceled. Given a range, it makes just one pass, over that.
import tasks
import ./block_range { BlockRange }
import ./capture { Capture }
import ./planner { Pass }
import ./reader { Reader }
import ./report { Totals }
import ./tape { BlockCount, Span }

pub data Limits { stretch: BlockCount, passes: Int?, blocks: BlockRange? }

pub fn run(folder: Path, drive: Reader, limits: Limits) -> Totals {
  // Unless it's limited or canceled, a run only ends with every block confirmed or out of
  // allowance.
  claim if succeeds {
    limits.passes is not none
      or limits.blocks is not none
      or is_canceled() returned true
      or result.out_of_allowance == result.doubtful + result.missing
  }

  var target = capture.open(folder), passes = 0
  range = limits.blocks?.span_on(target.ledger.tape)
  while passes != limits.passes and not is_canceled() {
    pass = match range {
      some(span) => if passes == 0 { Pass.range(span) } else { break }
      none => planner.next_pass(target.ledger.map, limits.stretch) else break
    }

    passes += 1
    Log.line("pass {passes}: {pass}")
    make_pass(edit target, drive, pass, limits.stretch)
  }

  report.totals(target.ledger.map)
}

fn make_pass(edit target: Capture, drive: Reader, pass: Pass, stretch: BlockCount) {
  var previous: Span? = none
  while pass.next_span(target.ledger.map, stretch, previous) is some(span) {
    if is_canceled() { break }

    // An attempt is paid for in advance, so cutting it short would waste it.
    tasks.uncanceled(forever, () => drive.attempt(edit target, span))
    previous = span
  }
}

// Yielding first gives a signal the chance to arrive.
fn is_canceled() -> Bool { not tasks.yield_now() }
