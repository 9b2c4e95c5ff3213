// votes/B has the bytes of the last vote that was chosen for block B. A vote may match no reading,
// and can't be counted again once one of its readings is deleted, so this is how we know it in the
// image. Only the map says whether it's still the block's choice.
import io
import ./home { Home, contents_of }
import ./ledger { Ledger }

const name: Literal = "votes"

pub fn path(folder: Path) -> Path { "{folder}/{name}" }
pub fn file_path(folder: Path, block: Int) -> Path { "{folder}/{name}/{block}" }

// Returns the bytes of the block's vote, if that's its choice.
pub fn load(folder: Path, state: Ledger, block: Int) -> List<u8>? {
  if state.choices.get(block) is not some(:vote(_)) { return none }

  // Until it's saved, votes/ may still have an earlier one.
  at = state.unwritten.partition_point(choice => choice.block < block)
  if state.unwritten.get(at) is some(choice) and choice.block == block { return choice.bytes }
  contents_of(file_path(folder, block))
}

// A vote that was recorded but couldn't be saved would hold up every capture, so this comes first.
pub fn prepare(home: Home, blocks: [Int]) {
  claim never uses files except [files.read, Home.subfolder, FileControl.check_write_access_in]

  if blocks.is_empty() { return }
  votes = home.subfolder(name)
  for block in blocks {
    if FileControl.check_write_access_in(votes.handle, "{block}", true) is :failed(reason) {
      fail votes.error("{block}", reason)
    }
  }
}

pub fn save(home: Home, block: Int, voted: [u8]) {
  claim before io.Folder.save(votes, file, _, _, _) {
    file == "{block}"
      and any Home.subfolder(_, which) returned opened {
        which == name and opened.name == votes.name
      }
  }

  claim if succeeds { io.Folder.save(_, _, voted, _, true) returned _ }
  claim never uses files except [files.read, Home.subfolder, io.Folder.save]

  home.subfolder(name).save("{block}", voted)
}
