// After `cp -al`, a draft is another folder's file too, so it can't be changed where it is.
import file_details
import io

// Gives a file a copy of its own if it has other names, and makes that copy in `scratch_folder`.
// Returns its mode, or none if no file is there.
pub fn unshare(top: io.Folder, path: Str, scratch_folder: Str) -> Int? {
  found = try file_details.metadata_in(top, path)
  if found.kind != :file { return none }
  if found.links > 1 {
    // No input has a hidden name, so one that's left here is later removed as a stray draft.
    spare = "{scratch_folder}/.copy"
    top.remove(spare)
    own = top.create_new(spare, replacing: path)
    top.open(path).read_with(piece => own.add(piece))
    top.rename(spare, path)
  }

  found.mode
}
