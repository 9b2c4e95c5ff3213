// votes/B has the bytes of the last vote that was chosen for block B. A vote may match no reading,
// and can't be counted again once one of its readings is deleted, so this is how we know it in the
// image. Only the map says whether it's still the block's choice.
import io

pub fn folder_in(folder: Path) -> Path { "{folder}/votes" }
pub fn path(folder: Path, block: Int) -> Path { "{folder}/votes/{block}" }

// A vote that was recorded but couldn't be saved would hold up every capture, so this comes first.
pub fn prepare(folder: Path, blocks: [Int]) {
  claim never uses files except [
    files.read,
    io.Folder.open_or_create,
    FileControl.check_write_access_in,
  ]

  if blocks.is_empty() { return }
  votes = io.Folder.open_or_create(folder_in(folder))
  for block in blocks {
    if FileControl.check_write_access_in(votes.handle, "{block}", true) is :failed(reason) {
      fail votes.error("{block}", reason)
    }
  }
}

pub fn save(folder: Path, block: Int, voted: [u8]) {
  claim before io.save(file, _, _) { file == path(folder, block) }
  claim if succeeds { io.save(_, voted, true) returned _ }
  claim never uses files except [files.read, io.make_folders, io.save]

  io.make_folders(folder_in(folder))  // A copy may have left it out, if it was empty.
  io.save(path(folder, block), voted)
}
