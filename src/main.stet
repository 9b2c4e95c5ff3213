import cli
import exec
import file_details
import io
import sockets
import server/wal
import ./block_range { BlockRange }
import ./capture
import ./doubts { Wish }
import ./fresh_copy
import ./home
import ./image
import ./inspection { inspect }
import ./reader { Reader }
import ./report
import ./session
import ./setup
import ./tally
import ./tape { BlockCount, BlockSize, Tape }
import ./versions
import ./votes

// The reader is started once for each attempt, and only after its span has been charged.
claim before Reader.read(_, _, span) inside Reader.attempt {
  capture.Capture.charge(_, span) returned _ and not Reader.read called
}

claim never uses programs except [Reader.read, exec.check_exists]

// Nothing else makes a record or changes a file, so there's no way round these functions' claims.
claim never uses capture.Capture.record except [
  capture.Capture.charge,
  capture.Capture.deliver,
  capture.Capture.choose,
  capture.Capture.save,
  capture.Capture.record_tally_mark,
]

claim never uses files except [
  // These change no file's bytes.
  files.read,
  io.File.sync,
  home.Home.open,
  home.Home.lock,

  // The claims on Reader.read say what this runs.
  exec.run_streaming,

  // The claims on capture.open say when the journal may be opened.
  wal.open_blocking,

  // Ledger.snapshot claims that it forgets nothing, and capture.tests compacts under faults.
  wal.BlockingLog.checkpoint_if_due,

  // Each of these has claims of its own, at the top of its body.
  capture.Capture.record,
  capture.Capture.update_tally,
  capture.write_unsaved,
  fresh_copy.replace_image,
  fresh_copy.discard,
  image.check_replaceable,
  votes.prepare,

  // These are only tested.
  setup.create,         // setup.tests
  image.make,           // image.tests
  versions.give_tally,  // versions.tests
  tally.open,           // inspection.tests and versions.tests
]

// A path may come to mean another capture, so only the journal changes a file by its path. Any
// other file is changed through a folder that's already open.
claim never uses files except [
  files.read,
  exec.run_streaming,
  io.make_folders,
  io.Folder.open_to_edit,
  io.Folder.lock,
  io.Folder.make_folders,
  io.Folder.open_to_write,
  io.Folder.create_new,
  io.Folder.save,
  io.Folder.rename,
  io.Folder.remove,
  io.File.write_at,
  io.File.resize,
  io.File.sync,
  file_details.set_metadata,
  FileControl.check_write_access_in,
  wal.open_blocking,
  wal.BlockingLog.append,
  wal.BlockingLog.checkpoint_if_due,
]

// Captures a fragile tape. Each read is charged in advance, and a saved block is never read again.
type Action =
  | init(folder: cli.File, InitOptions)  // set up a folder for one tape
  // read the tape, or go on reading it
  | capture(folder: cli.File, reader_args: List<Text>, CaptureOptions)
  | plan(folder: cli.File, PlanOptions)  // show the next pass, without reading the tape
  | report(folder: cli.File)             // list the confirmed, doubtful and missing blocks
  // show how the readings of each doubtful block differ, and which the image holds
  | compare(folder: cli.File, CompareOptions)
  | choose(folder: cli.File, ChooseOptions)  // set what the image holds for doubtful blocks

data InitOptions {
  blocks: BlockCount,           // how many blocks the tape has
  block_size: BlockSize,        // how many bytes each block has
  allowance: AttemptCount = 4,  // how many attempts a block may ever be charged
}

data CaptureOptions {
  reader: cli.Setting,                    // run as: READER [READER_ARGS] FIRST COUNT BLOCK_SIZE
  stretch: BlockCount = default_stretch,  // the most blocks to ask for in one attempt
  blocks: BlockRange?,                    // one pass over just these blocks, such as 8 or 8-12
  passes: PassCount?,                     // stop after this many passes
  timeout: Timeout?,                      // stop if one attempt takes longer than this
}

data PlanOptions {
  stretch: BlockCount = default_stretch,  // the most blocks to ask for in one attempt
}

data CompareOptions {
  blocks: BlockRange?,  // only these blocks, such as 8 or 8-12
}

data ChooseOptions {
  use: Wish,            // an attempt's number, vote or latest
  blocks: BlockRange?,  // only these blocks, such as 8 or 8-12, even if they were chosen by number
}

// This is tape.Allowance's range. For a u8, cli's refusal would offer 0.
type AttemptCount = Int where 1 <= it <= 255
type PassCount = Int where it >= 0
type Timeout = Duration where it > 0s

Action is cli.Cli
CaptureOptions is cli.Cli { blocks as "--blocks RANGE" }
CompareOptions is cli.Cli { blocks as "--blocks RANGE" }
ChooseOptions is cli.Cli { use as "--use WHAT", blocks as "--blocks RANGE" }

const default_stretch = 64
const incomplete_exit_code = 3

fn run_capture(folder: Path, drive: Reader, options: CaptureOptions) -> u8 {
  limits = session.Limits {
    stretch: options.stretch,
    passes: options.passes,
    blocks: options.blocks,
  }

  (totals, received) =
    sockets.until_signal([:int, :term, :hup], forever, () => session.run(folder, drive, limits))
  Console.print("{totals}")

  if received is some(signal) { Signals.exit_with_signal(signal) }
  if totals.doubtful + totals.missing == 0 { 0 } else { incomplete_exit_code }
}

fn print_report(folder: Path) {
  state = inspect(folder)
  Console.print(report.full(state.map))
  if not state.unsaved.is_empty() {
    Log.line("readings not counted above, since capture has yet to save them: {state.unsaved.size}")
  }
}

fn print_lines(lines: [Text]) {
  for line in lines { Console.print(line) }
}

fn run(action: Action) -> u8 {
  match action {
    :init(folder, options) => {
      InitOptions { blocks, block_size, allowance } = options
      setup.create(folder.path(), Tape { blocks, block_size, allowance: u8(allowance) })
    }
    :capture(folder, arguments, options) => {
      timeout = options.timeout else forever
      drive = Reader { program: options.reader.setting(), arguments, timeout }
      return home.blaming_moves(folder.path(), () => run_capture(folder.path(), drive, options))
    }
    :plan(folder, options) => Console.print(report.plan(inspect(folder.path()), options.stretch))
    :report(folder) => print_report(folder.path())
    :compare(folder, options) => print_lines(doubts.compare(folder.path(), options.blocks))
    :choose(folder, options) => home.blaming_moves(
      folder.path(),
      () => print_lines(doubts.choose(folder.path(), options.blocks, options.use)),
    )
  }

  0
}

fn main() -> u8 {
  action = cli.read<Action>("tapesave", reject_repeats: true) catch e { return cli.report(e) }
  run(action) catch e { io.report(1, "tapesave: {e}") }
}
