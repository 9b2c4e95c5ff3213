// An open capture, which records each charge, reading and choice, and then saves it. Each file in
// its folder has a module:
//
//     map.0, map.1   the journal                                 map_files.stet
//     tally          how many records the journal has taken      tally.stet
//     image          the sparse output file                      image.stet
//     image.new      recovery's copy of the image                fresh_copy.stet
//     readings/B.N   the doubtful reading of block B, attempt N  kept_readings.stet
//     votes/B        the bytes of block B's last vote            votes.stet
//
// A reading goes to the journal first. So if a crash interrupts its saving, the next run finishes
// that from the journal, and the tape isn't read again. A choice takes the same route.
import bytes
import io
import server/wal
import ./fresh_copy
import ./home { Home }
import ./image { is_synced }
import ./inspection { inspect }
import ./kept_readings
import ./ledger { Choice, Ledger, Record }
import ./map_files
import ./refusal { Refusal }
import ./room
import ./tally { Tally }
import ./tape { Reading, Span }
import ./versions
import ./votes

// Readings or choices are saved whenever this many bytes of them are waiting.
pub const batch_bytes = 4 << 20

pub data Halted { reason: LogLine }

pub Halted is Shown {
  fn text(self) -> LogLine { @reason }
}

pub unique type Capture {
  pub readonly home: Home,
  journal: wal.BlockingLog,
  tally: Tally,
  // Once a record or a sync has failed, the ledger may be ahead of the disk. So all later work
  // fails in the same way, even if a caller has dropped the failure.
  failure: Halted? = none,
  pub readonly lock: io.Lock,
  pub readonly ledger: Ledger,
}

// Locks the capture, and finishes whatever saving a crash interrupted.
pub fn open(folder: Path) -> Capture {
  // The journal isn't opened for writing until we hold the lock, and the map has passed inspection.
  claim before wal.open_blocking(_, _, _) {
    (any Home.lock(locked) returned _ { locked.path == folder }) and inspect(folder) returned _
  }

  // An image whose sync may have failed is never written again.
  claim before Capture.save(opened) {
    if opened.ledger.is_syncing {
      any fresh_copy.replace_image(copied, shape) returned _ {
        copied.path == folder and shape == opened.ledger.tape
      }
    }
  }

  // The tally is never ahead of what the journal has on the disk.
  claim before Tally.set(_, _) { wal.BlockingLog.is_ok returned true }

  claim if succeeds { result.ledger.is_settled() and result.home.path == folder }

  home = Home.open(folder) catch io.Error { reason: :missing, .. } { fail Refusal.not_set_up }
  lock = home.lock()

  // Opening a journal creates or rewrites it, so first refuse a folder that's wrong or incomplete.
  shape = inspect(folder).tape

  recover(home, lock) catch e {
    // If the limit on file size may be to blame, the user has to hear of it.
    room.check_size_limit_for_saving(folder, shape)
    fail e
  }
}

fn recover(take home: Home, take lock: io.Lock) -> Capture {
  claim if succeeds { result.ledger.is_settled() }

  var state: Ledger? = none
  var journal = map_files.open_journal(home, edit state)
  found = state else fail Refusal.not_set_up

  // What was replayed may not last if the journal had no room for its copy of it.
  if not journal.is_ok() { fail io.error(home.path, :full) }

  if not found.has_begun() { image.make(home, found.tape) }
  if found.is_syncing {
    fresh_copy.replace_image(home, found.tape) catch e {
      fresh_copy.discard(home)
      fail e
    }
  }

  // A snapshot looks at every block, so a long tape has them less often.
  journal.set_checkpoint_size(max(batch_bytes, found.tape.blocks))

  versions.give_tally(home)
  counter = tally.open(home)
  var opened = Capture { home, journal, tally: counter, lock, ledger: found }
  if versions.is_from_before_tallies(opened.ledger) { opened.record_tally_mark() }
  opened.update_tally()
  opened.save()
  opened
}

fn Capture.record_tally_mark(edit self) {
  claim before Capture.record(_, record) { record is :chosen(choices) and choices.is_empty() }
  claim @ledger.is_syncing == (old @ledger).is_syncing and @ledger.tape == (old @ledger).tape

  @record(versions.tally_mark())
}

// A crash may have left the tally behind the journal.
fn Capture.update_tally(self) {
  claim never uses files except [Tally.set]

  @tally.set(@ledger.record_count)
}

// The record is on the disk when this returns.
fn Capture.record(edit self, record: Record) {
  claim if succeeds {
    any wal.BlockingLog.append(_, written) returned _ { written == bytes.encode(record) }
  }

  // The tally is never ahead of the journal.
  claim before Tally.set(_, count) {
    wal.BlockingLog.append returned _ and count == (old @ledger).record_count + 1
  }

  // No record follows one that failed.
  claim if fails { @failure is not none }
  claim if old @failure is not none { fails and wal.BlockingLog.append never called }

  if @failure is some(earlier) { fail earlier }
  if not @ledger.apply(record) { panic("a run only makes records that its ledger allows") }
  @journal.append(bytes.encode(record)) catch e {
    @failure = Halted { reason: "{e}" }
    fail e
  }

  @tally.set(@ledger.record_count)
}

pub fn Capture.charge(edit self, span: Span) {
  claim if succeeds { Capture.record(_, Record.charged(span)) returned _ }
  claim Capture.record.calls.size <= 1

  // Each block still needed reading, had allowance left, and has paid for this attempt.
  claim if succeeds {
    every at in span.first..span.first + span.count {
      was = (old @ledger).map
      was.is_wanted(at) and @ledger.map.blocks[at].attempts == was.blocks[at].attempts + 1
    }
  }

  claim before Capture.record(_, _) {
    room.check_size_limit(old @home.path, (old @ledger).tape, span.count) returned _
      and room.check_free_space(_, span, (old @ledger).tape.block_size) returned _
      and image.check_replaceable(old @home, old @ledger, span) returned _
  }

  room.check_size_limit(@home.path, @ledger.tape, span.count)
  room.check_free_space(@lock, span, @ledger.tape.block_size)
  image.check_replaceable(@home, @ledger, span)
  @home.check_in_place()
  @record(:charged(span))
}

pub fn Capture.deliver(edit self, take readings: List<Reading>) {
  // Delivering a reading doesn't confirm its block. Only saving it does.
  claim before Capture.record(_, record) {
    if record is :saved { write_unsaved returned _ }
  }

  claim if succeeds {
    readings.is_empty() or Capture.record(_, Record.delivered(readings)) returned _
  }

  if readings.is_empty() { return }
  @record(:delivered(readings))
  if @ledger.unsaved.size * @ledger.tape.block_size >= batch_bytes { @save() }
}

// Once the record is made, a crash can only delay these choices. They're saved when this returns.
pub fn Capture.choose(edit self, take choices: List<Choice>) {
  proved require @ledger.is_settled()

  claim before Capture.save(_) { Capture.record(_, Record.chosen(choices)) returned _ }
  claim if succeeds {
    @ledger.is_settled() and (choices.is_empty() or Capture.save returned _)
  }

  // No block is confirmed or charged.
  claim @ledger.map == (old @ledger).map

  if choices.is_empty() { return }
  voted =
    choices.filter_map(choice => if choice.source is :vote(_) { Int(choice.block) } else { none })
  votes.prepare(@home, voted)
  @home.check_in_place()
  @record(:chosen(choices))
  @save()
}

// Moves the waiting readings or choices to their files. Only then do the readings count in the map.
pub fn Capture.save(edit self) {
  // The record that confirms blocks is only made once they've been written to the image, and then
  // that very file has been synced.
  claim before Capture.record(_, record) {
    if record is :saved {
      write_unsaved(old @home, old @ledger) returned _
        and after io.File.write_at(_, _, _) returned _ {
          is_synced((old @home).handle.name_of(image.name))
        }
    }
  }

  // If that sync fails, the next run has to know of it.
  claim before io.File.sync(file) {
    if file.name == (old @home).handle.name_of(image.name) {
      Capture.record(_, Record.syncing) returned _
    }
  }

  // Every good reading that was waiting has confirmed its block.
  claim if succeeds {
    @ledger.is_settled() and every reading in (old @ledger).unsaved {
      if reading.verdict is :good { @ledger.map.is_confirmed(reading.block) }
    }
  }

  // A sync that failed isn't tried again, since it could then succeed without saving anything.
  claim if fails and write_unsaved returned _ { @failure is not none }
  claim if old @failure is not none { fails and write_unsaved never called }

  if @failure is some(earlier) { fail earlier }
  if @ledger.is_settled() { return }
  image_file = write_unsaved(@home, @ledger)
  @record(:syncing)
  image_file.sync() catch e {
    @failure = Halted { reason: "{e}" }
    fail e
  }

  @record(:saved)
  @journal.checkpoint_if_due(put => put(bytes.encode(@ledger.snapshot())))
}

// It's safe to repeat this after a crash, since it writes the same bytes to the same places.
fn write_unsaved(home: Home, state: Ledger) -> io.File {
  claim if succeeds { result.name == home.handle.name_of(image.name) }

  // Each write is one whole reading, at its own block of the image, which isn't confirmed. Only a
  // good one replaces a choice. Or else it's one whole choice, at its own block, which is doubtful.
  claim before io.File.write_at(file, offset, written) {
    file.name == home.handle.name_of(image.name)
      and written.size == state.tape.block_size
      and ((any reading in state.unsaved {
        offset == reading.block * state.tape.block_size
          and written == reading.bytes
          and not state.map.is_confirmed(reading.block)
          and (reading.verdict is :good or not state.choices.has(reading.block))
      })
        or any choice in state.unwritten {
          offset == choice.block * state.tape.block_size
            and written == choice.bytes
            and state.map.blocks[choice.block].state is :doubtful
        })
  }

  claim never uses files except [
    files.read,
    io.Folder.open_to_write,
    io.File.write_at,
    kept_readings.save,
    votes.save,
  ]

  // No reading is left out, except behind a choice, and each doubtful one is kept by itself.
  claim if succeeds {
    every reading in state.unsaved {
      offset = reading.block * state.tape.block_size
      is_behind_choice = reading.verdict is :doubtful and state.choices.has(reading.block)
      (reading.verdict is :bad
          or is_behind_choice
          or io.File.write_at(_, offset, reading.bytes) returned _)
        and (reading.verdict is not :doubtful or kept_readings.save(_, reading, _) returned _)
    }
  }

  // Nor is any choice, and each vote is kept by itself.
  claim if succeeds {
    every choice in state.unwritten {
      offset = choice.block * state.tape.block_size
      io.File.write_at(_, offset, choice.bytes) returned _
        and (choice.source is not :vote(_)
          or votes.save(home, choice.block, choice.bytes) returned _)
    }
  }

  // The image is opened each time, so that we notice if it has been removed during the run.
  image.check_size(home.path, state.tape)
  image_file = home.open_to_write(image.name, create: false)
  for reading in state.unsaved {
    if reading.verdict is :bad { continue }
    if reading.verdict is :doubtful {
      kept_readings.save(home, reading, state.map.blocks[reading.block].attempts)
      if state.choices.has(reading.block) { continue }
    }

    image_file.write_at(reading.block * state.tape.block_size, reading.bytes)
  }

  for choice in state.unwritten {
    if choice.source is :vote(_) { votes.save(home, choice.block, choice.bytes) }
    image_file.write_at(choice.block * state.tape.block_size, choice.bytes)
  }

  image_file
}
