// One run of the capture command, which makes passes until there's nothing more to try, or its
// task is canceled. Given a range, it makes just one pass, over that.
import tasks
import ./block_range { BlockRange }
import ./capture { Capture }
import ./planner { Pass }
import ./reader { Reader }
import ./report { Totals }
import ./tape { BlockCount, Span }

pub data Limits { stretch: BlockCount, passes: Int?, blocks: BlockRange? }

pub fn run(folder: Path, drive: Reader, limits: Limits) -> Totals {
  // Unless it's limited or canceled, a run only ends with every block confirmed or out of
  // allowance.
  claim if succeeds {
    limits.passes is not none
      or limits.blocks is not none
      or is_canceled() returned true
      or result.out_of_allowance == result.doubtful + result.missing
  }

  // Given a range, it charges no block outside it, and none twice.
  claim before Capture.charge(_, span) {
    if limits.blocks is some(named) { is_new_within(span, named.first, named.last + 1) }
  }

  var target = capture.open(folder), passes = 0
  range = limits.blocks?.span_on(target.ledger.tape)
  while passes != limits.passes and not is_canceled() {
    invariant passes >= 0 and (passes > 0 or Capture.charge never called)

    pass = match range {
      some(span) => if passes == 0 { Pass.range(span) } else { break }
      none => planner.next_pass(target.ledger.map, limits.stretch) else break
    }

    passes += 1
    Log.line("pass {passes}: {pass}")
    make_pass(edit target, drive, pass, limits.stretch)
  }

  report.totals(target.ledger.map)
}

fn make_pass(edit target: Capture, drive: Reader, pass: Pass, stretch: BlockCount) {
  claim before Capture.charge(_, span) {
    if pass is :range(range) { is_new_within(span, range.first, range.first + range.count) }
  }

  var previous: Span? = none
  while pass.next_span(target.ledger.map, stretch, previous) is some(span) {
    invariant if pass is :range(range) {
      start = if previous is some(done) { done.first + done.count } else { Int(range.first) }
      range.first <= start and is_uncharged_from(start)
    }

    if is_canceled() { break }

    // An attempt is paid for in advance, so cutting it short would waste it.
    tasks.uncanceled(forever, () => drive.attempt(edit target, span))
    previous = span
  }
}

spec fn is_new_within(span: Span, start: Int, end: Int) -> Bool {
  start <= span.first and span.first + span.count <= end and is_uncharged_from(span.first)
}

// A charge that failed may still have reached the disk, so there mustn't have been one.
spec fn is_uncharged_from(block: Int) -> Bool {
  Capture.charge never failed
    and every Capture.charge(_, span) returned _ { span.first + span.count <= block }
}

// Yielding first gives a signal the chance to arrive.
fn is_canceled() -> Bool { not tasks.yield_now() }
