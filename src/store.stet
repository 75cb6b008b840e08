// The output folder. Each output file grows as a draft under work/, beside the checkpoint, and is
// renamed into its place once it's complete.
//
// Saving the checkpoint is the one step that commits. Drafts are synced before it, and a restart
// cuts off whatever they got after it. Files are published after it, and a restart finishes that.
//
// So a restart takes a complete draft that's gone as published. But people remove files that are
// called damaged, so before a run says that, it lists its drafts in the checkpoint as held.
import error
import file_changes
import file_details
import io
import ./checkpoint { Checkpoint }
import ./fingerprint { Fingerprint }
import ./input_name
import ./job { Unwritten }
import ./message
import ./output { OutputFile }
import ./source { unnamed }
import ./store/hard_links
import ./store/layout { Layout, Stage }

const read_bits = 0o444
const owner_write_bit = 0o200

// The folder stays open, and every path is below it. So a run keeps to the folder that it locked,
// even if that's moved, or its name is given to another.
pub type Store { top: io.Folder, lock: io.Lock, layout: Layout }

// These drafts don't have what was written to them. Only `hold_drafts` gives out the message.
pub type Damaged { files: List<OutputFile>, problem: LogLine }

pub fn Store.open(path: Path) -> Store {
  top = io.Folder.open_or_create(path)

  // The system releases the lock however this process ends, so it's never left stale.
  lock = top.lock(0s) catch io.Error { reason: :busy, .. } {
    fail error.other("another run is using {path.display()}")
  }

  // An open folder follows no links, so they're followed here, while the path still names it.
  layout = Layout.find(path)
  named = file_details.metadata(path, true)
  if named?.is_same_file(file_details.metadata_of(top)) != true { fail io.error(path, :changed) }

  for folder in layout.folders() { top.make_folders(folder) }
  Store { top, lock, layout }
}

// Returns none if no run has used this folder. It needs no lock, since a save is atomic.
pub fn load(top: Path) -> Checkpoint? {
  path: Path = "{top}/work/checkpoint"
  saved = io.read(path) catch io.Error { reason: :missing, .. } { return none }
  checkpoint.decode(saved) else fail error.other("{path.display()} is damaged")
}

pub fn Store.last_saved(self) -> Checkpoint? {
  path = @layout.checkpoint()
  saved = @top.read(path) catch io.Error { reason: :missing, .. } { return none }
  checkpoint.decode(saved) else fail error.other("{@top.name_of(path)} is damaged")
}

// Starting over beside an earlier run's files could split its sessions or count them again. And
// `recover` would remove any drafts. They can't be a killed first run's, which saves a checkpoint
// before it writes one.
pub fn Store.check_unused(self) {
  if @top.exists(@layout.released()) {
    fail error.other("{@top.name} has work/released/, but no checkpoint")
  }

  for folder in output.folders {
    if not @top.list_names(@layout.folder(:published, folder)).is_empty() {
      fail error.other("{@top.name} has files in {folder}/, but no checkpoint")
    }

    if not @top.list_names(@layout.folder(:draft, folder)).is_empty() {
      fail error.other("{@top.name} has files in work/{folder}/, but no checkpoint")
    }
  }
}

// Returns the files of these names that haven't been given up yet. It fails unless each of those
// has been reported as damaged, and still is.
pub fn Store.find_lost(self, state: Checkpoint, names: [Text]) -> List<OutputFile> {
  claim if succeeds {
    every file in result {
      state.reported.has(file) and names.has(file.path()) and Store.check_draft(file: file) failed _
    }
  }

  given_up = Set.of(state.given_up.map(file => file.path()))
  reported = Map.of(state.reported.keys(), file => (file.path(), file))
  var lost = List<OutputFile>(), refusals = List<LogLine>()
  for name in names {
    if given_up.has(name) { continue }
    var reason: LogLine = "no run has reported it as damaged"
    if reported.get(name) is some(file) {
      if @find_damage(state, file) is not none {
        lost.push(file)
        continue
      }

      reason = "it has its right contents"
    }

    refusals.push("can't give up {name}: {reason}")
  }

  if not refusals.is_empty() { fail error.other(message.list(refusals, ";")) }
  lost
}

// Saves the last checkpoint again, with what this run's options have changed in it. This comes
// before `recover`, which may fail.
pub fn Store.keep_options(self, state: Checkpoint) { @save(state) }

// Brings the folder back in line with its checkpoint, wherever the last run stopped.
pub fn Store.recover(self, edit state: Checkpoint) {
  @forget_published(edit state)
  @check_held(state)
  state.reported.clear()
  for file, written in state.drafts {
    if not state.is_complete(file) { @append(file, written.size, []) }
  }

  // The last run may have been killed before its save was durable, so this saves it again.
  @commit(edit state, Map())

  for file in state.given_up {
    for path in [@layout.path(:draft, file), @layout.path(:released, file)] {
      if @top.exists(path) { @top.remove_tree(path) }
    }
  }

  for folder in output.folders {
    drafts = @layout.folder(:draft, folder)
    for name in @list_drafts(drafts, state) {
      is_listed = state.drafts.any((file, _) => file.folder() == folder and file.name() == name)
      if not is_listed { @top.remove("{drafts}/{name}") }
    }
  }
}

// A source's drafts are in a folder of their own.
fn Store.list_drafts(self, folder: Str, state: Checkpoint) -> List<Text> {
  @top.list_names(folder).flat_map(name => {
    if not state.job.tracker.has_source(name) { return [name] }
    @top.list_names("{folder}/{name}").map(file => input_name.of(name, file))
  })
}

// Drops the drafts that an earlier run renamed, even if a reader has since taken them away.
fn Store.forget_published(self, edit state: Checkpoint) {
  claim identical(state, Checkpoint { ..old state, drafts: state.drafts })
  claim every file in state.held { state.drafts.get(file) == (old state).drafts.get(file) }

  for file in state.drafts.keys() {
    if state.held.has(file) or not state.is_complete(file) or @top.exists(@find_draft(file)) {
      continue
    }

    // That run may have been killed before it synced the two folders.
    for stage in [Stage.published, :draft] {
      @make_source_folder(stage, file)
      @top.sync(@layout.parent(stage, file))
    }

    @top.sync(@layout.parent(:released, file))  // It left from there if it had been held.
    _ = state.drafts.swap_remove(file)
  }
}

// Fails with the names of all the held drafts that don't have their right contents.
fn Store.check_held(self, state: Checkpoint) {
  var files = List<OutputFile>(), problems = List<LogLine>()
  for file, _ in state.drafts {
    if state.held.has(file) and @find_damage(state, file) is some(problem) {
      files.push(file)
      problems.push(problem)
    }
  }

  if not files.is_empty() { fail Damaged { files, problem: message.list(problems, ";") } }
}

fn Store.find_damage(self, state: Checkpoint, file: OutputFile) -> LogLine? {
  draft = @find_draft(file)
  is_growing = not state.is_complete(file)
  @check_draft(file, draft, state.drafts[file], may_have_more: is_growing) catch e {
    return e.problem
  }

  none
}

// Holds the drafts that this run hasn't published, and then returns the damage to be reported.
// `state` may be ahead of the drafts, so it's the last checkpoint that's saved again.
pub fn Store.hold_drafts(self, state: Checkpoint, damage: Damaged) -> error.Error {
  claim if succeeds { Store.save returned _ }
  claim before Store.save(_, saved) {
    last Store.last_saved returned some(loaded)
      and identical(saved, Checkpoint {
        ..loaded,
        drafts: saved.drafts,
        held: saved.held,
        reported: saved.reported,
      })
      and every file, written in loaded.drafts {
        if state.drafts.has(file) { saved.held.has(file) and saved.drafts.get(file) == written }
      }
  }

  claim never uses files except [files.read, Store.save]

  var last_saved = @last_saved() else fail error.other("{@top.name} has no checkpoint")
  last_saved.drafts.retain((file, _) => state.drafts.has(file))
  last_saved.held = Set.of(last_saved.drafts.keys())
  last_saved.reported = Set.of(damage.files)
  @save(last_saved)

  advice: LogLine = "Runs will fail until the right contents are put back"
  last_resort: LogLine =
    "As a last resort, lose a file for good by --give-up {damage.files[0].path()}"
  error.other("{damage.problem}. {advice}. {last_resort}")
}

// Saves the state together with the lines that led to it, and publishes what's complete.
pub fn Store.commit(self, edit state: Checkpoint, unwritten: Unwritten) {
  // A file is published only when it's complete by a checkpoint that's safely on the disk, and
  // that lets a restart take it as published.
  claim before Store.publish(_, file, _) {
    last Store.save(_, saved) returned _ and saved.is_complete(file) and not saved.held.has(file)
  }

  // A checkpoint is saved only once all the lines that led to it are in their drafts, after what
  // the last checkpoint had there. Nothing else is added, and nothing to a file that's given up.
  claim before Store.save(_, saved) {
    identical(saved.job, (old state).job)
      and saved.given_up == (old state).given_up
      and every file, lines in unwritten {
        saved.given_up.has(file)
          or any Store.append(_, to, size, added) returned _ {
            to == file and size == (old state).draft_size(file) and added == lines
          }
      }
  }

  claim before Store.append(_, file, size, lines) {
    unwritten.get(file) == lines
      and size == (old state).draft_size(file)
      and not Store.save called
      and not (old state).given_up.has(file)
  }

  // The checkpoint counts those lines, so a restart won't cut them off.
  claim before Store.save(_, saved) {
    every file: OutputFile {
      saved.draft_size(file)
          == (old state).draft_size(file) + bytes_owed(old state, unwritten, file)
        or Store.publish(file: file) returned _
    }
  }

  claim if succeeds { Store.save returned _ }

  for file, lines in unwritten {
    invariant every other: OutputFile {
      state.draft_size(other)
        == (old state).draft_size(other)
          + if _rest.has(other) { 0 } else { bytes_owed(old state, unwritten, other) }
    }

    invariant every done, its_lines in unwritten {
      _rest.has(done)
        or state.given_up.has(done)
        or any Store.append(_, to, size, added) returned _ {
          to == done and size == (old state).draft_size(done) and added == its_lines
        }
    }

    if state.given_up.has(file) { continue }
    edit written = state.drafts.get_or_insert(file, Fingerprint {})
    @append(file, written.size, lines)
    written.add(lines)
  }

  @save(state)

  complete = state.drafts.keys().filter(file => state.is_complete(file))
  released = Set.of(complete).intersection(state.held)
  if not released.is_empty() {
    for file in released { @release(file, state.drafts[file]) }
    state.held = state.held.difference(released)
    @save(state)
  }

  // In the order of their names, so that a reader sees each hour only after the earlier ones.
  for file in complete.sorted_by(file => file.name()) {
    invariant every other: OutputFile {
      state.draft_size(other)
          == (old state).draft_size(other) + bytes_owed(old state, unwritten, other)
        or Store.publish(file: other) returned _
    }

    @publish(file, state.drafts[file])
    _ = state.drafts.swap_remove(file)
  }

  // This tells `status` that those files will outlast a power cut, which their names alone don't.
  if not complete.is_empty() { @save(state) }
}

spec fn bytes_owed(state: Checkpoint, unwritten: Unwritten, file: OutputFile) -> Int {
  if state.given_up.has(file) { 0 } else { unwritten.get(file)?.size else 0 }
}

fn Store.save(self, state: Checkpoint) {
  claim if succeeds { io.Folder.save(durable: true) returned _ }

  @top.save(@layout.checkpoint(), state.encode())
}

// Cuts a draft to `size`, adds the lines, and syncs it.
fn Store.append(self, file: OutputFile, size: Size, lines: [u8]) {
  claim before file_changes.write_from(_, at, _) { at == size }
  claim before file_changes.Writer.sync(_) { file_changes.Writer.add(_, lines) returned _ }
  claim if succeeds { file_changes.Writer.sync returned _ }

  if size == 0 { @make_source_folder(:draft, file) }
  path = @layout.path(:draft, file)

  // It's read-only if it was put back from a published file, or shared with one.
  if @unshare(file, path) is some(mode) and (mode & owner_write_bit) == 0 {
    file_details.set_metadata(@top, path, mode: mode | owner_write_bit)
  }

  draft = @top.open_to_write(path, create: size == 0) catch e {
    if e.reason is :missing and size > 0 { fail @gone(file, path) }
    fail e
  }

  if draft.size() < size { fail @damaged(file, path) }
  file_changes.write_from(draft, size, (edit writer) => {
    writer.add(lines)
    writer.sync()
  })
}

// Returns the draft's mode, or none if no file is there.
fn Store.unshare(self, file: OutputFile, draft: Str) -> Int? {
  hard_links.unshare(@top, draft, @layout.folder(:draft, file.folder()))
}

// Moves a held draft aside before it stops being held. If the run is then killed, removing the file
// that was called damaged still can't pass for publishing it.
fn Store.release(self, file: OutputFile, written: Fingerprint) {
  @top.make_folders(@layout.parent(:released, file))
  draft = @find_draft(file)
  @move_checked(file, draft, written, () => @top.rename(draft, @layout.path(:released, file)))
}

fn Store.publish(self, file: OutputFile, written: Fingerprint) {
  draft = @find_draft(file)
  published = @layout.path(:published, file)
  @make_source_folder(:published, file)
  @move_checked(file, draft, written, () => {
    // After a kill, a file that has been put at its usual name would be taken for the draft.
    if draft != @layout.path(:draft, file) { @top.remove(@layout.path(:draft, file)) }

    mode = @unshare(file, draft) else fail @top.error(draft, :missing)
    file_details.set_metadata(@top, draft, mode: mode & read_bits)
    @top.rename_new(draft, published)
  }) catch io.Error { reason: :exists, .. } {
    // A power cut during the rename can leave the file with both names.
    if not written.matches(@top.open(published)) {
      fail error.other("{@top.name_of(published)} is in the way, and won't be replaced")
    }

    @top.sync(published)
    @top.sync(@layout.parent(:published, file))
    @top.remove(draft)
  }
}

fn Store.move_checked(
  self,
  file: OutputFile,
  draft: Str,
  written: Fingerprint,
  move: fn() fails io.Error,
) {
  @check_draft(file, draft, written)
  move() catch e {
    // It may have been removed meanwhile.
    if e.reason is :missing { @check_draft(file, draft, written) }
    fail e
  }
}

fn Store.check_draft(
  self,
  file: OutputFile,
  path: Str,
  written: Fingerprint,
  may_have_more: Bool = false,
) {
  is_right = written.matches(@top.open(path), may_have_more) catch e {
    fail if e.reason is :missing {
      @gone(file, path)
    } else {
      Damaged { files: [file], problem: "{e}" }
    }
  }

  if not is_right { fail @damaged(file, path) }
}

fn Store.damaged(self, file: OutputFile, path: Str) -> Damaged {
  Damaged { files: [file], problem: "{@top.name_of(path)} is damaged" }
}

fn Store.gone(self, file: OutputFile, path: Str) -> Damaged {
  Damaged { files: [file], problem: "{@top.name_of(path)} is damaged: it's gone" }
}

fn Store.find_draft(self, file: OutputFile) -> Text {
  released = @layout.path(:released, file)
  if @top.exists(released) { released } else { @layout.path(:draft, file) }
}

// It's made when it's needed, since a reader may move the whole folder away.
fn Store.make_source_folder(self, stage: Stage, file: OutputFile) {
  if input_name.source_of(file.name()) != unnamed { @top.make_folders(@layout.parent(stage, file)) }
}
