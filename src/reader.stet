// Runs the user's reader command. This is the only module that can move the tape.
import exec
import system
import tasks
import ./answer { Answer }
import ./capture { Capture }
import ./first_line
import ./tape { Reading, Span }

pub data Reader { program: Setting, arguments: List<Text>, timeout: Duration }

// Something is wrong with the reader or the drive, and not just with a block. It ends the run,
// since each further attempt would be charged and might give nothing.
pub data Broken { reason: LogLine }

pub Broken is Shown {
  fn text(self) -> LogLine { @reason }
}

// How long a reader has to leave the drive in order, between SIGTERM and SIGKILL.
const grace = 10s

// How long the processes that a reader started may go on after it has exited. One such as tee may
// still hold readings.
const time_to_finish = 10s

// Charges the span, reads it and saves whatever that gave, even if the reader then broke.
pub fn Reader.attempt(self, edit target: Capture, span: Span) {
  claim after Reader.read(_, _, _) returned _ { Capture.save called }

  // It charges just this span, and just once.
  claim before Capture.charge(_, charged) { charged == span and Capture.charge never called }
  claim if succeeds { Capture.charge never failed }

  // A mistyped command, or a script that can't start, shouldn't cost an attempt.
  claim before Capture.charge(_, _) {
    exec.check_exists returned _ and first_line.check(@program) returned _
  }

  {
    exec.check_exists(exec.any_program(@program))
    first_line.check(@program)
  } catch e {
    fail Broken { reason: "the reader can't be run: {e}" }
  }

  target.charge(span)
  problem = @read(edit target, span)
  target.save()
  if problem is some(reason) {
    fail Broken { reason: "the reader failed on {span}: {reason}" }
  }
}

// Delivers the readings as they arrive, and returns what went wrong with the reader, if anything.
fn Reader.read(self, edit target: Capture, span: Span) -> LogLine? {
  claim exec.run_streaming.calls.size <= 1

  // The reader is asked for just this span, at the tape's block size. A command with no words has
  // been rejected, and starts nothing.
  claim before exec.run_streaming(command, _, _, _, _, _) {
    numbers = ["{span.first}", "{span.count}", "{(old target).ledger.tape.block_size}"]
    words = command.words()
    words.is_empty() or words[1..] == @arguments + numbers
  }

  // No reading is taken for a block that wasn't asked for.
  claim before Capture.deliver(_, readings) {
    every reading in readings { span.first <= reading.block < span.first + span.count }
  }

  // We make up no bytes, and change no verdict.
  claim before Capture.deliver(_, readings) {
    Answer.add returned readings or every reading in readings { reading.verdict is :bad }
  }

  block_size = target.ledger.tape.block_size
  command =
    exec.any_program(@program, @arguments + ["{span.first}", "{span.count}", "{block_size}"])

  // The reader's processes die with us, and hold the lock until they have. So if we're killed, the
  // next run can't start a second reader beside them.
  lock = match Exec.from_file(target.lock.file, 0) {
    :ok(descriptor) => descriptor
    :failed(e) => return "it couldn't be given the lock: {e}"
  }

  options = exec.Start {
    error: :inherit,
    group: :tree(time_to_finish),
    extra_fds: [lock.id()],
    parent_death_signal: :term,
    ends_group: :after(grace),
  }

  stop = exec.StopOptions { grace, error_bytes: 0 }

  var parser = Answer.new(span, block_size)
  problem: LogLine? = {
    run = exec.run_streaming(command, options, @timeout, stop: stop, chunk => {
      // No reading is dropped on its way to the journal.
      claim if succeeds {
        any Answer.add(_, output) returned readings {
          output == chunk and Capture.deliver(_, readings) returned _
        }
      }

      // The timeout is for the reader, and mustn't interrupt the saving of what it has printed.
      tasks.uncanceled(forever, () => target.deliver(parser.add(chunk)))
      if parser.is_garbled { fail Garbled {} }
    })

    problem_with(run.status, parser)
  } catch e {
    match e {
      exec.RunError(error) => problem_with(error.result.status, parser)
      Garbled(_) => "its output is garbled, or its blocks aren't {block_size} bytes"
      else => fail e
    }
  }

  // The block that it stopped at may be to blame, so the next run should start elsewhere.
  if problem is not none and parser.awaited_block() is some(block) {
    target.deliver([Reading { block, verdict: :bad }])
  }

  problem
}

type Garbled {}

fn problem_with(status: exec.ExitStatus, parser: Answer) -> LogLine? {
  match status {
    :exited(0) if parser.may_end_here() => none
    :exited(0) => "its output ended too soon"
    :exited(code) => "it exited with {code}"
    :killed(signal) => "it was killed by signal {signal}"
    :timed_out => "it took too long"
    :needs_terminal => "it tried to use the terminal"
    :canceled | :too_large => "it was stopped"
    :not_runnable => "it isn't a program"
    :failed(e) => "{e}"
  }
}
