// Adds lines to the drafts, and saves the checkpoint that counts them.
part of store

const owner_write_bit = 0o200

// Saves the state together with the lines that led to it, and publishes what's complete.
pub fn Store.commit(self, edit state: Checkpoint, unwritten: Unwritten) {
  // A file is published only when it's complete by a checkpoint that's safely on the disk, and
  // that lets a restart take it as published.
  claim before Store.publish(_, file, _) {
    last Store.save(_, saved) returned _ and saved.is_complete(file) and not saved.held.has(file)
  }

  // A checkpoint is saved only once all the lines that led to it are in their drafts, after what
  // the last checkpoint had there. Nothing else is added, and nothing to a file that's given up.
  claim before Store.save(_, saved) {
    identical(saved.job, (old state).job)
      and saved.given_up == (old state).given_up
      and every file, lines in unwritten {
        saved.given_up.has(file)
          or any Store.append(_, to, size, added) returned _ {
            to == file and size == (old state).draft_size(file) and added == lines
          }
      }
  }

  claim before Store.append(_, file, size, lines) {
    unwritten.get(file) == lines
      and size == (old state).draft_size(file)
      and not Store.save called
      and not (old state).given_up.has(file)
  }

  // The checkpoint counts those lines, so a restart won't cut them off.
  claim before Store.save(_, saved) {
    every file: OutputFile {
      saved.draft_size(file)
          == (old state).draft_size(file) + bytes_owed(old state, unwritten, file)
        or Store.publish(file: file) returned _
    }
  }

  claim if succeeds { Store.save returned _ }

  for file, lines in unwritten {
    invariant every other: OutputFile {
      state.draft_size(other)
        == (old state).draft_size(other)
          + if _rest.has(other) { 0 } else { bytes_owed(old state, unwritten, other) }
    }

    invariant every done, its_lines in unwritten {
      _rest.has(done)
        or state.given_up.has(done)
        or any Store.append(_, to, size, added) returned _ {
          to == done and size == (old state).draft_size(done) and added == its_lines
        }
    }

    if state.given_up.has(file) { continue }
    @append(file, state.drafts.get(file)?.size else 0, lines)
    state.add_lines(file, lines)
  }

  @save(state)

  complete = state.drafts.keys().filter(file => state.is_complete(file))
  released = Set.of(complete).intersection(state.held)
  if not released.is_empty() {
    for file in released { @release(file, state.drafts[file]) }
    state.release(released)
    @save(state)
  }

  // In the order of their names, so that a reader sees each hour only after the earlier ones.
  for file in complete.sorted_by(file => file.name()) {
    invariant every other: OutputFile {
      state.draft_size(other)
          == (old state).draft_size(other) + bytes_owed(old state, unwritten, other)
        or Store.publish(file: other) returned _
    }

    @publish(file, state.drafts[file])
    state.forget(file)
  }

  // This tells `status` that those files will outlast a power cut, which their names alone don't.
  if not complete.is_empty() { @save(state) }
}

spec fn bytes_owed(state: Checkpoint, unwritten: Unwritten, file: OutputFile) -> Int {
  if state.given_up.has(file) { 0 } else { unwritten.get(file)?.size else 0 }
}

// Cuts a draft to `size`, adds the lines, and syncs it.
fn Store.append(self, file: OutputFile, size: Size, lines: [u8]) {
  claim before file_changes.write_from(_, at, _) { at == size }
  claim before file_changes.Writer.sync(_) { file_changes.Writer.add(_, lines) returned _ }
  claim if succeeds { file_changes.Writer.sync returned _ }

  if size == 0 { @make_source_folder(:draft, file) }
  path = @layout.path(:draft, file)

  // It's read-only if it was put back from a published file, or shared with one.
  if @unshare(file, path) is some(mode) and (mode & owner_write_bit) == 0 {
    file_details.set_metadata(@top, path, mode: mode | owner_write_bit)
  }

  draft = @top.open_to_write(path, create: size == 0) catch e {
    if e.reason is :missing and size > 0 { fail @gone(file, path) }
    fail e
  }

  if draft.size() < size { fail @damaged(file, path) }
  file_changes.write_from(draft, size, (edit writer) => {
    writer.add(lines)
    writer.sync()
  })
}
