// The output folder. Each output file grows as a draft under work/, beside the checkpoint, and is
// renamed into its place once it's complete.
//
// Saving the checkpoint is the one step that commits. Drafts are synced before it, and a restart
// cuts off whatever they got after it. Files are published after it, and a restart finishes that.
import error
import file_changes
import file_details
import io
import ./checkpoint { Checkpoint, Fingerprint }
import ./job { Unwritten }
import ./output { OutputFile }

const read_bits = 0o444

pub type Store { top: Path, lock: io.Lock }

pub fn Store.open(top: Path) -> Store {
  io.make_folders(top)

  // The system releases the lock however this process ends, so it's never left stale.
  lock = io.lock("{top}/", 0s) catch io.Error { reason: :busy, .. } {
    fail error.other("another run is using {top.display()}")
  }

  io.make_folders("{top}/work")
  for folder in output.folders {
    io.make_folders("{top}/{folder}")
    io.make_folders("{top}/work/{folder}")
  }

  Store { top, lock }
}

// Returns none if no run has used this folder. It needs no lock, since a save is atomic.
pub fn load(top: Path) -> Checkpoint? {
  path = checkpoint_path(top)
  saved = io.read(path) catch io.Error { reason: :missing, .. } { return none }
  checkpoint.decode(saved) else fail error.other("{path.display()} is damaged")
}

// Starting over beside an earlier run's files could split its sessions or count them again. And
// `recover` would remove any drafts. They can't be a killed first run's, which saves a checkpoint
// before it writes one.
pub fn Store.check_unused(self) {
  for folder in output.folders {
    if not io.list_names("{@top}/{folder}").is_empty() {
      fail error.other("{@top.display()} has files in {folder}/, but no checkpoint")
    }

    if not io.list_names("{@top}/work/{folder}").is_empty() {
      fail error.other("{@top.display()} has files in work/{folder}/, but no checkpoint")
    }
  }
}

// Brings the folder back in line with its checkpoint, wherever the last run stopped.
pub fn Store.recover(self, edit state: Checkpoint) {
  for file, written in state.drafts {
    if not state.is_complete(file) { @append(file, written.size, []) }
  }

  // The last run may have been killed before its save was durable, so this saves it again.
  @commit(edit state, Map())

  for folder in output.folders {
    for name in io.list_names("{@top}/work/{folder}") {
      is_listed = state.drafts.any((file, _) => file.folder() == folder and file.name() == name)
      if not is_listed { io.remove("{@top}/work/{folder}/{name}") }
    }
  }
}

// Saves the state together with the lines that led to it, and publishes what's complete.
pub fn Store.commit(self, edit state: Checkpoint, unwritten: Unwritten) {
  // A file is published only when it's complete by a checkpoint that's safely on the disk.
  claim before Store.publish(_, file, _) {
    last Store.save(_, saved) returned _ and saved.is_complete(file)
  }

  // A checkpoint is saved only once all the lines that led to it are in their drafts, after what
  // the last checkpoint had there. Nothing else is added.
  claim before Store.save(_, saved) {
    identical(saved.job, (old state).job) and every file, lines in unwritten {
      any Store.append(_, to, size, added) returned _ {
        to == file and size == (old state).draft_size(file) and added == lines
      }
    }
  }

  claim before Store.append(_, file, size, lines) {
    unwritten.get(file) == lines and size == (old state).draft_size(file) and not Store.save called
  }

  // The checkpoint counts those lines, so a restart won't cut them off.
  claim before Store.save(_, saved) {
    every file: OutputFile {
      saved.draft_size(file) == (old state).draft_size(file) + (unwritten.get(file)?.size else 0)
        or Store.publish(file: file) returned _
    }
  }

  claim if succeeds { Store.save returned _ }

  for file, lines in unwritten {
    invariant every other: OutputFile {
      state.draft_size(other)
        == (old state).draft_size(other)
          + if _rest.has(other) { 0 } else { unwritten.get(other)?.size else 0 }
    }

    invariant every done, its_lines in unwritten {
      _rest.has(done)
        or any Store.append(_, to, size, added) returned _ {
          to == done and size == (old state).draft_size(done) and added == its_lines
        }
    }

    edit written = state.drafts.get_or_insert(file, Fingerprint {})
    @append(file, written.size, lines)
    written.add(lines)
  }

  @save(state)

  // In the order of their names, so that a reader sees each hour only after the earlier ones.
  complete = state.drafts.keys().filter(file => state.is_complete(file))
  for file in complete.sorted_by(file => file.name()) {
    invariant every other: OutputFile {
      state.draft_size(other) == (old state).draft_size(other) + (unwritten.get(other)?.size else 0)
        or Store.publish(file: other) returned _
    }

    @publish(file, state.drafts[file])
    _ = state.drafts.swap_remove(file)
  }

  // This tells `status` that those files will outlast a power cut, which their names alone don't.
  if not complete.is_empty() { @save(state) }
}

fn Store.save(self, state: Checkpoint) {
  claim if succeeds { io.save(durable: true) returned _ }

  io.save(checkpoint_path(@top), state.encode())
}

// Cuts a draft to `size`, adds the lines, and syncs it.
fn Store.append(self, file: OutputFile, size: Size, lines: [u8]) {
  claim before file_changes.write_from(_, at, _) { at == size }
  claim before file_changes.Writer.sync(_) { file_changes.Writer.add(_, lines) returned _ }
  claim if succeeds { file_changes.Writer.sync returned _ }

  draft = io.open_to_write(@draft_path(file), create: size == 0)
  if draft.size() < size { fail error.other("{draft.name} is damaged") }
  file_changes.write_from(draft, size, (edit writer) => {
    writer.add(lines)
    writer.sync()
  })
}

// This is safe to repeat, even if a reader has since taken the published file away.
fn Store.publish(self, file: OutputFile, written: Fingerprint) {
  draft = @draft_path(file)
  published: Path = "{@top}/{file.folder()}/{file.name()}"
  if not io.exists(draft) {
    // An earlier run renamed it, and may have been killed before it synced the two folders.
    io.sync_parent(published)
    return io.sync_parent(draft)
  }

  if not holds(draft, written) { fail error.other("{draft.display()} is damaged") }
  mode = file_details.metadata_of(file_details.open_regular_file(draft)).mode
  file_details.chmod(draft, mode & read_bits)
  io.rename_new(draft, published) catch io.Error { reason: :exists, .. } {
    // A power cut during the rename can leave the file with both names.
    if not holds(published, written) {
      fail error.other("{published.display()} is in the way, and won't be replaced")
    }

    io.sync(published)
    io.sync_parent(published)
    io.remove(draft)
  }
}

fn holds(path: Path, expected: Fingerprint) -> Bool {
  var found = Fingerprint {}
  file_details.open_regular_file(path).read_with(piece => found.add(piece))
  found == expected
}

fn checkpoint_path(top: Path) -> Path { "{top}/work/checkpoint" }
fn Store.draft_path(self, file: OutputFile) -> Path { "{@top}/work/{file.folder()}/{file.name()}" }
