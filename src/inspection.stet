// Reads a capture's map, and refuses a folder that's wrong or incomplete.
import server/wal
import ./image
import ./ledger { Ledger, replay }
import ./map_files
import ./refusal { Refusal }
import ./setup
import ./tally
import ./versions

// Reads the map and changes nothing, so it's safe beside a running capture.
pub fn inspect(folder: Path) -> Ledger {
  // A map that has fewer records than its tally, or has lost its tally, is never accepted.
  claim if succeeds {
    any tally.read(from) returned tallied {
      from == folder and match tallied {
        some(count) => count <= result.record_count
        none => not result.has_tally
      }
    }
  }

  // These come first, since another run may add records and files before we read the journal.
  tallied = tally.read(folder)
  no_records = if setup.has_part_of_a_capture(folder) {
    Refusal.cut_short
  } else {
    Refusal.not_set_up
  }

  loop {
    var state: Ledger? = none
    wal.read(folder, map_files.name, record => replay(edit state, record)) catch e {
      if e.cause is :busy { continue }  // A running capture has just compacted the journal.
      if e.cause is :missing { fail no_records }
      fail e
    }

    found = state else fail no_records
    if is_cut_short(found, tallied) { fail Refusal.cut_short }
    if found.has_begun() { image.check_size(folder, found.tape) }
    return found
  }
}

// A copy that stopped partway through the journal may not have got as far as the tally.
fn is_cut_short(state: Ledger, tallied: Int?) -> Bool {
  count = tallied else return not versions.is_from_before_tallies(state)
  state.record_count < count
}
