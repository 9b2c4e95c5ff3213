import cli
import io
import ./capture
import ./report
import ./tape { Allowance, BlockCount, BlockSize, Tape }

// Captures a fragile tape. Each read is charged in advance, and a saved block is never read again.
type Action =
  | init(folder: cli.File, InitOptions)  // set up a folder for one tape
  | report(folder: cli.File)             // list the confirmed, doubtful and missing blocks

data InitOptions {
  blocks: BlockCount,        // how many blocks the tape has
  block_size: BlockSize,     // how many bytes each block has
  allowance: Allowance = 4,  // how many attempts a block may ever be charged
}

Action is cli.Cli

fn run(action: Action) -> u8 {
  match action {
    :init(folder, options) => {
      InitOptions { blocks, block_size, allowance } = options
      capture.create(folder.path(), Tape { blocks, block_size, allowance })
    }
    :report(folder) => Console.print(report.full(capture.inspect(folder.path()).map))
  }

  0
}

fn main() -> u8 {
  action = cli.read<Action>("tapesave") catch e { return cli.report(e) }
  run(action) catch e { io.report(1, "tapesave: {e}") }
}
