// The output folder. Each output file grows as a draft under work/, beside the checkpoint, and is
// renamed into its place once it's complete.
//
// Saving the checkpoint is the one step that commits. Drafts are synced before it, and a restart
// cuts off whatever they got after it. Files are published after it, and a restart finishes that.
//
// So a restart takes a complete draft that's gone as published. But people remove files that are
// called damaged, so before a run says that, it lists its drafts in the checkpoint as held. A held
// draft is given up, or else goes out by way of work/released/. standing.stet has each of these
// moves.
import error
import file_changes
import file_details
import io
import ./checkpoint { Checkpoint }
import ./fingerprint { Fingerprint }
import ./input_name
import ./job { Unwritten }
import ./message
import ./output { OutputFile }
import ./source { unnamed }
import ./store/hard_links
import ./store/layout { Layout, Stage }

part store/commit, store/damage, store/publishing, store/recovery

// The folder stays open, and every path is below it. So a run keeps to the folder that it locked,
// even if that's moved, or its name is given to another.
pub type Store { top: io.Folder, lock: io.Lock, layout: Layout }

pub fn Store.open(path: Path) -> Store {
  top = io.Folder.open_or_create(path)

  // The system releases the lock however this process ends, so it's never left stale.
  lock = top.lock(0s) catch io.Error { reason: :busy, .. } {
    fail error.other("another run is using {path.display()}")
  }

  // An open folder follows no links, so they're followed here, while the path still names it.
  layout = Layout.find(path)
  named = file_details.metadata(path, true)
  if named?.is_same_file(file_details.metadata_of(top)) != true { fail io.error(path, :changed) }

  for folder in layout.folders() { top.make_folders(folder) }
  Store { top, lock, layout }
}

// Returns none if no run has used this folder. It changes nothing and needs no lock, since a save
// is atomic.
pub fn load(top: Path) -> Checkpoint? {
  path: Path = "{top}/work/checkpoint"
  read_checkpoint(path.display(), () => io.read(path))
}

// Like `load`, but from the folder that this run opened.
pub fn Store.last_saved(self) -> Checkpoint? {
  path = @layout.checkpoint()
  read_checkpoint(@top.name_of(path), () => @top.read(path))
}

fn read_checkpoint(name: Str, read_file: fn() -> List<u8> fails io.Error) -> Checkpoint? {
  saved = read_file() catch io.Error { reason: :missing, .. } { return none }
  checkpoint.decode(saved) else fail error.other("{name} is damaged")
}

// The drafts must already have every line that this checkpoint counts, so new ones go by `commit`.
pub fn Store.save(self, state: Checkpoint) {
  claim if succeeds { io.Folder.save(durable: true) returned _ }

  @top.save(@layout.checkpoint(), state.encode())
}

// Starting over beside an earlier run's files could split its sessions or count them again. And
// `recover` would remove any drafts. They can't be a killed first run's, which saves a checkpoint
// before it writes one.
pub fn Store.check_unused(self) {
  if @top.exists(@layout.released()) {
    fail error.other("{@top.name} has work/released/, but no checkpoint")
  }

  for folder in output.folders {
    if not @top.list_names(@layout.folder(:published, folder)).is_empty() {
      fail error.other("{@top.name} has files in {folder}/, but no checkpoint")
    }

    if not @top.list_names(@layout.folder(:draft, folder)).is_empty() {
      fail error.other("{@top.name} has files in work/{folder}/, but no checkpoint")
    }
  }
}

// Returns the draft's mode, or none if no file is there.
fn Store.unshare(self, file: OutputFile, draft: Str) -> Int? {
  hard_links.unshare(@top, draft, @layout.folder(:draft, file.folder()))
}

fn Store.find_draft(self, file: OutputFile) -> Text {
  released = @layout.path(:released, file)
  if @top.exists(released) { released } else { @layout.path(:draft, file) }
}

// It's made when it's needed, since a reader may move the whole folder away.
fn Store.make_source_folder(self, stage: Stage, file: OutputFile) {
  if input_name.source_of(file.name()) != unnamed { @top.make_folders(@layout.parent(stage, file)) }
}
