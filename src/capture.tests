import codec
import file_details
import system { FakeDisk, FakeLog }
import unix { FakeProcess }
import ./fake_folder { choose_middle, image_of, opened, read_middle, reading_of, with_each_fault }
import ./readings { Source }

with Fs, Disk, FileInfo, FileControl = FakeDisk.new(), Log = FakeLog.new()
with Process = FakeProcess.new()

// Other modules' tests use these two, which reach a capture's private parts.
pub fn compact_at_each_save(edit target: Capture) { target.journal.set_checkpoint_size(1) }
pub fn begin_sync(edit target: Capture) { target.record(:syncing) }

test "a long attempt is saved as it goes, and the journal is compacted" {
  var target = opened(batch_bytes)
  target.charge(Span { first: 0, count: 3 })
  target.deliver([Reading { block: 0, verdict: :good, bytes: List.filled(batch_bytes, u8(7)) }])
  expect target.ledger.map.is_confirmed(0) and inspect("t") == target.ledger
  expect Fs.files["t/map.0"].size + Fs.files["t/map.1"].size < batch_bytes
}

test "a power cut or a failure while the journal is compacted loses no charge and no reading" {
  var target = opened()
  read_middle(edit target, :doubtful, "ab")
  compact_at_each_save(edit target)
  target.charge(Span { first: 0, count: 3 })
  target.deliver([reading_of("..", 0, 2), reading_of("..", 1, 2)])
  with_each_fault(() => target.save())
  _ = take target

  map = copy open("t").ledger.map
  expect map.blocks.map(block => block.attempts) == [1, 2, 1]
  expect map.is_confirmed(0) and map.is_confirmed(1) and not map.is_confirmed(2)
  expect Fs.files["t/image"] == image_of("..x", 2) and Fs.files["t/readings/1.1"] == "ab"
}

test "a caller that ignores a failure can't spoil the map, or confirm bytes that were lost" {
  var target = opened(4096)
  with_each_fault(() => {
    target.charge(Span { first: 0, count: 3 })
    for block in 0..3 {
      target.deliver([reading_of("...", block, 4096)]) catch _ {}
      target.save() catch _ {}
    }
  })

  _ = take target
  for block, entry in open("t").ledger.map.blocks {
    saved = Fs.files["t/image"][block * 4096..(block + 1) * 4096]
    is_intact = saved == reading_of("...", block, 4096).bytes
    expect is_intact or entry.state is not :confirmed
  }
}

test "wherever the map is cut, it's refused unless it has every record" {
  var target = opened()
  read_middle(edit target, :doubtful, "ab")
  read_middle(edit target, :good, "cd")
  target.charge(Span { first: 2, count: 1 })
  finished = copy target.ledger
  _ = take target

  whole = copy Fs.files["t/map.0"]
  var is_accepted = false
  for size in 0..=(whole.find_last('\n') else 0) + 1 {
    Fs.files["t/map.0"] = whole.first_items(size)

    // If it's cut inside its first record, it's called damaged or missing, and not cut short.
    is_accepted = { open("t").ledger == finished } catch _ { continue }
    expect is_accepted
  }

  expect is_accepted
}

// Makes a capture whose last record is a charge, and returns its map and tally from before that.
fn before_last_charge() -> (List<u8>, List<u8>) {
  var target = opened()
  read_middle(edit target, :bad, "")
  earlier = (copy Fs.files["t/map.0"], copy Fs.files["t/tally"])
  target.charge(Span { first: 1, count: 1 })
  earlier
}

test "whatever the tally's size, a map that has lost a charge is refused" {
  (map, _) = before_last_charge()
  Fs.files["t/map.0"] = map
  padded = concat([Fs.files["t/tally"], "\n"])
  Fs.files["t/tally"] = padded.first_items(each(0..=padded.size))
  expect open("t") fails Refusal.cut_short
}

test "a tally that a crash left behind or torn is mended when the capture is opened" {
  (map, behind) = before_last_charge()
  Fs.files["t/tally"] = each(behind, List.filled(behind.size, u8('9')))
  _ = open("t")
  Fs.files["t/map.0"] = map
  expect open("t") fails Refusal.cut_short
}

test "a copy that didn't reach the tally is refused, but a tally that's behind or torn isn't" {
  var target = opened()
  earlier = copy Fs.files["t/tally"]
  read_middle(edit target, :good, "ab")
  _ = take target

  io.remove("t/tally")
  expect open("t") fails Refusal.cut_short
  Fs.files["t/tally"] = each(earlier, List.filled(earlier.size, u8('9')))
  expect open("t").ledger.map.is_confirmed(1)
}

test "a tally that can't be written doesn't waste the attempt" {
  var target = opened()
  span = Span { first: 1, count: 1 }
  target.charge(span)
  tried = Fs.changes_tried
  target.charge(span)

  Fs.failing_changes = [Fs.changes_tried - tried - 1]  // The tally is the last thing to change.
  target.charge(span)
  expect Log.lines.any(line => line.contains("couldn't update the tally"))
  expect inspect("t").map.blocks[1].attempts == 3
}

fn create_before_tallies() {
  // This is the record that init wrote then, for 12 blocks of 4 bytes.
  first = codec.from_hex("c22ea1837a052d7aceb704040ca1026e5645e482731bc74a00c0b0b40c") else []
  var journal = wal.open_blocking("t", map_files.name, _ => true)
  journal.append(first)
}

test "a capture that was set up before there were tallies goes on, and gets one" {
  create_before_tallies()
  var target = open("t")
  read_middle(edit target, :good, "abcd")
  expect inspect("t").map.is_confirmed(1) and tally.read("t") == 5
}

// Stands for a run of a version from before tallies, which compacts the map unless it refuses it.
fn run_before_tallies() {
  var state: Ledger? = none
  var journal = wal.open_blocking("t", map_files.name, encoded => {
    record = bytes.try_decode<Record>(encoded)
    record is some(:snapshot(_, _) | :charged(_) | :delivered(_) | :syncing | :saved)
      and replay(edit state, encoded)
  }) catch e {
    expect e.cause is :damaged
    return
  }

  found = state else panic("the map is empty")
  journal.set_checkpoint_size(1)
  for _ in 0..10 { journal.append(bytes.encode(Record.saved)) }
  journal.checkpoint_if_due(put => put(bytes.encode(Record.snapshot(found.tape, found.map.runs()))))
}

test "a version from before tallies can't make a whole capture look unfinished" {
  create_before_tallies()
  var target = open("t")
  read_middle(edit target, :good, "abcd")
  _ = take target

  run_before_tallies()
  expect inspect("t").map.is_confirmed(1)
}

test "whatever stops this version, and whichever runs next, only a map that's cut is refused" {
  create_before_tallies()

  // The old version left a charge, so there's something to count.
  io.save("t/image", "\0".repeat(12 * 4))
  var journal = wal.open_blocking("t", map_files.name, _ => true)
  journal.append(bytes.encode(Record.charged(Span { first: 0, count: 1 })))
  _ = take journal

  with_each_fault(() => { _ = open("t") })
  for _ in 0..2 {
    if each(true, false) { run_before_tallies() } else { _ = open("t") }
    expect inspect("t").map.blocks[0].attempts == 1
  }

  var target = open("t")
  cut = [0, 1].map(number => io.read(map_files.path("t", number)))
  target.charge(Span { first: 1, count: 1 })
  _ = take target
  for number, contents in cut { io.save(map_files.path("t", number), contents) }
  expect open("t") fails Refusal.cut_short
}

fn mode_of(name: Str) -> Int? { file_details.metadata("t/{name}", true)?.mode }

test "whatever stopped an earlier init, each file gets the mode that the umask gives" {
  shape = Tape { blocks: 3, block_size: 2, allowance: 4 }
  (umask, mode) = each((0o002, 0o664), (0o077, 0o600))

  // The earlier init may have had another umask, unless it's the one that takes effect.
  is_same_umask = each(true, false)
  Fs.default_umask = if is_same_umask { umask } else { 0o022 }
  with_each_fault(() => create("t", shape))
  Fs.default_umask = umask
  create("t", shape) catch Refusal.taken {
    if not is_same_umask { return }
  }

  Disk.restart(0)
  _ = open("t")
  for name in ["map.0", "map.1", "tally", "image"] { expect mode_of(name) == mode }
}

test "recovering, compacting and a second init leave the map's modes as they are" {
  _ = opened()
  (first, second) = each((0o600, 0o600), (0o664, 0o640))
  file_details.chmod("t/map.0", first)
  file_details.chmod("t/map.1", second)
  Fs.default_umask = each(0o002, 0o077)
  Fs.files["t/map.0"].extend("\n1 2 torn")

  var target = open("t")
  compact_at_each_save(edit target)
  read_middle(edit target, :good, "ab")
  _ = take target
  expect opened() fails Refusal.taken
  expect mode_of("map.0") == first and mode_of("map.1") == second
}

test "another account's private map.torn doesn't stop a recovery" {
  _ = opened()
  io.save("t/map.torn", "from an earlier crash")
  file_details.chmod("t/map.torn", 0)
  Fs.files["t/map.0"].extend("\n1 2 torn")
  var target = open("t")
  read_middle(edit target, :good, "ab")
  expect Log.lines.any(line => line.contains("couldn't be saved in map.torn"))
}

// Removes the file if the size is none.
fn cut_to(name: Str, size: Int?) {
  match size {
    some(kept) => Fs.files["t/{name}"].truncate(kept)
    none => io.remove("t/{name}")
  }
}

test "whatever a copy has lost, init is advised just where it would succeed" {
  stage = each("new", "begun", "compacted")
  var target = opened()
  if stage == "compacted" { compact_at_each_save(edit target) }
  if stage != "new" { read_middle(edit target, :good, "ab") }
  _ = take target

  // The journal's first line has 15 bytes.
  cut_to("map.0", each(none, 0, 5, 15, 30, 1 << 20))
  cut_to("map.1", each(none, 0, 30, 1 << 20))
  cut_to("tally", each(none, 0, 1 << 20))
  match each("image", "image.new", "readings", "label") {
    "image" => {}
    name => io.rename("t/image", "t/{name}")
  }

  files = copy Fs.files
  advice = {
    _ = if each(true, false) { inspect("t") } else { open("t").ledger }
    return
  } catch e {
    "{e}"
  }

  expect Fs.files == files
  create("t", Tape { blocks: 1, block_size: 1, allowance: 1 }) catch _ {
    expect ["unfinished", "damaged", "image is missing"].any(words => advice.contains(words))
    return
  }

  expect advice == "{Refusal.not_set_up}"
}

test "a choice outlasts a doubtful reading and a compaction, but not a good reading" {
  var target = opened()
  read_middle(edit target, :doubtful, "ab")
  read_middle(edit target, :doubtful, "cd")
  if each(true, false) { compact_at_each_save(edit target) }
  (source, held) = each((Source.numbered(1), "ab"), (Source.vote([1, 2]), "ad"))
  choose_middle(edit target, source, held)
  read_middle(edit target, :doubtful, "ef")
  _ = take target

  var reopened = open("t")
  expect Fs.files["t/image"] == "\0\0{held}\0\0".bytes and Fs.files["t/readings/1.3"] == "ef"
  expect reopened.ledger.choices.get(1) == source

  read_middle(edit reopened, :good, "gh")
  expect Fs.files["t/image"] == "\0\0gh\0\0" and inspect("t").choices.is_empty()
}

test "a power cut or a failure at any step of a choice leaves all of it or none" {
  size = 5000  // A write of this size can be torn.
  var target = opened(size)
  target.charge(Span { first: 0, count: 1 })
  target.deliver([Reading { block: 0, verdict: :good, bytes: "g".repeat(size).bytes }])
  target.save()
  read_middle(edit target, :doubtful, "a".repeat(size))
  read_middle(edit target, :doubtful, "b".repeat(size))
  choose_middle(edit target, :vote([1]), "v".repeat(size))
  compact_at_each_save(edit target)

  (source, letter) =
    each((Source.vote([1, 2]), "w"), (Source.numbered(1), "a"), (Source.latest(2), "b"))
  map = copy target.ledger.map
  var has_succeeded = false
  with_each_fault(() => {
    choose_middle(edit target, source, letter.repeat(size))
    has_succeeded = true
  })

  _ = take target
  _ = open("t")
  Disk.restart(0)

  var reopened = open("t")
  is_chosen = reopened.ledger.choices.get(1) != Source.vote([1])
  expect (is_chosen or not has_succeeded) and reopened.ledger.map == map

  middle = (if is_chosen { letter } else { "v" }).repeat(size)
  is_intact = Fs.files["t/image"] == concat(["g".repeat(size), middle, "\0".repeat(size)])
  expect is_intact
  reopened.charge(Span { first: 1, count: 1 })
}
