// One run of the capture command, which makes passes until there's nothing more to try, or its
// task is canceled.
import tasks
import ./capture
import ./planner
import ./reader { Reader }
import ./report { Totals }
import ./tape { BlockCount, Span }

pub data Limits { stretch: BlockCount, passes: Int? }

pub fn run(folder: Path, drive: Reader, limits: Limits) -> Totals {
  var target = capture.open(folder), passes = 0
  while passes != limits.passes and tasks.yield_now() {
    pass = planner.next_pass(target.ledger.map, limits.stretch) else break
    passes += 1
    Log.line("pass {passes}: {pass}")

    var previous: Span? = none
    while pass.next_span(target.ledger.map, limits.stretch, previous) is some(span) {
      if not tasks.yield_now() { break }

      // An attempt is paid for in advance, so cutting it short would waste it.
      tasks.uncanceled(forever, () => drive.attempt(edit target, span))
      previous = span
    }
  }

  report.totals(target.ledger.map)
}
