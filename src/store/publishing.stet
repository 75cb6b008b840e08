// Moves complete drafts to their places.
part of store

const read_bits = 0o444

// Moves a held draft aside before it stops being held. If the run is then killed, removing the file
// that was called damaged still can't pass for publishing it.
fn Store.release(self, file: OutputFile, written: Fingerprint) {
  @top.make_folders(@layout.parent(:released, file))
  draft = @find_draft(file)
  @move_checked(file, draft, written, () => @top.rename(draft, @layout.path(:released, file)))
}

fn Store.publish(self, file: OutputFile, written: Fingerprint) {
  draft = @find_draft(file)
  published = @layout.path(:published, file)
  @make_source_folder(:published, file)
  @move_checked(file, draft, written, () => {
    // After a kill, a file that has been put at its usual name would be taken for the draft.
    if draft != @layout.path(:draft, file) { @top.remove(@layout.path(:draft, file)) }

    mode = @unshare(file, draft) else fail @top.error(draft, :missing)
    file_details.set_metadata(@top, draft, mode: mode & read_bits)
    @top.rename_new(draft, published)
  }) catch io.Error { reason: :exists, .. } {
    // A power cut during the rename can leave the file with both names.
    if not written.matches(@top.open(published)) {
      fail error.other("{@top.name_of(published)} is in the way, and won't be replaced")
    }

    @top.sync(published)
    @top.sync(@layout.parent(:published, file))
    @top.remove(draft)
  }
}

fn Store.move_checked(
  self,
  file: OutputFile,
  draft: Str,
  written: Fingerprint,
  move: fn() fails io.Error,
) {
  @check_draft(file, draft, written)
  move() catch e {
    // It may have been removed meanwhile.
    if e.reason is :missing { @check_draft(file, draft, written) }
    fail e
  }
}
