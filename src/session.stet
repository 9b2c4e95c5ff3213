// One run of the capture command, which makes passes until there's nothing more to try.
import ./capture
import ./planner
import ./reader { Reader }
import ./report { Totals }
import ./tape { BlockCount, Span }

pub data Limits { stretch: BlockCount, passes: Int? }

pub fn run(folder: Path, drive: Reader, limits: Limits) -> Totals {
  var target = capture.open(folder), passes = 0
  while passes != limits.passes {
    pass = planner.next_pass(target.ledger.map, limits.stretch) else break
    passes += 1
    Log.line("pass {passes}: {pass}")

    var previous: Span? = none
    while pass.next_span(target.ledger.map, limits.stretch, previous) is some(span) {
      drive.attempt(edit target, span)
      previous = span
    }
  }

  report.totals(target.ledger.map)
}
