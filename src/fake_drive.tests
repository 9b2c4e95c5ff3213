// A tape and its reader, for the tests that run main. The tape remembers what was asked of it,
// whatever happens to the machine.
import io
import sockets
import tasks
import ./tape { Span }

pub port Drive {
  ask(span: Span)
  read(block: Int) -> Int
}

pub shared type FakeDrive { pub requests: List<Span> = [], pub reads: Map<Int, Int> = Map() }

pub FakeDrive is Drive {
  fn ask(edit self, span: Span) { @requests.push(span) }

  // Returns how many times the block has now been read.
  fn read(edit self, block: Int) -> Int {
    @reads.increment(block)
    @reads[block]
  }
}

// The reader's arguments draw the tape, whose blocks have four bytes and take a second each:
//
//     .  good                            x  bad, and the reader stops
//     ?  doubtful, different each time   b  bad, and the reader goes on
//     3  doubtful until its third read   q  the reader quits with no word
//     g  garbled                         !  the reader exits with 5
//     z  the reader hangs                l  it hangs, and is good at SIGTERM
//
// The picture is one word, such as `.?x`, or else a word for each block. Then a good or doubtful
// block may give its bytes, as in `.AAAA ?xBCD x`.
pub fn reader() -> u8 {
  args = Env.args()
  [first, count, _] = args.last_items(3) else panic("the reader needs its three numbers")
  picture = args[..args.size - 3]
  span = Span { first: number(first), count: number(count) }
  Drive.ask(span)
  for block in span.first..span.end() {
    _ = tasks.sleep(1s)
    times = Drive.read(block)
    word: Str = if picture.size == 1 { picture[0][block..block + 1] } else { picture[block] }
    given = word[1..]
    match word[0] {
      '.' if given != "" => print("good {block}\n{given}end\n")
      '?' if given != "" => print("doubtful {block}\n{given}end\n")
      'b' => print("bad {block}\n")
      'x' => {
        print("bad {block}\n")
        break
      }
      '?' => print("doubtful {block}\n?{block % 10}.{times}end\n")
      '3' if times < 3 => print("doubtful {block}\n?{block % 10}.{times}end\n")
      'g' => print("dd: 1+0 records in\n")
      'q' => break
      '!' => return 5
      'z' => { _ = tasks.sleep(24h) }
      'l' => {
        _ = sockets.receive_signals([:term], signals => signals.next())
        print("good {block}\n{contents(block)}end\n")
      }
      else => print("good {block}\n{contents(block)}end\n")
    }
  }

  0
}

pub fn contents(block: Int) -> Text { "<{block.zero_pad(2)}>" }

fn number(argument: Str) -> Int { argument.to_int() else panic("not a number: {argument}") }

// The output is closed if the tool has been killed.
fn print(text: Str) {
  io.write_stdout(text) catch _ {}
}
