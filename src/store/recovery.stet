// Tidies up after a run that stopped.
part of store

// Brings the folder back in line with its checkpoint, wherever the last run stopped.
pub fn Store.recover(self, edit state: Checkpoint) {
  @forget_published(edit state)
  @check_held(state)
  state.clear_reports()
  @cut_back_growing(state)

  // The last run may have been killed before its save was durable, so this saves it again.
  @commit(edit state, Map())
  @remove_given_up(state)
  @remove_strays(state)
}

// Drops the drafts that an earlier run renamed, even if a reader has since taken them away.
fn Store.forget_published(self, edit state: Checkpoint) {
  claim state.differs_only_in_drafts(old state)
  claim every file in state.held { state.drafts.get(file) == (old state).drafts.get(file) }

  for file in state.drafts.keys() {
    if state.held.has(file) or not state.is_complete(file) or @top.exists(@find_draft(file)) {
      continue
    }

    @sync_rename(file)
    state.forget(file)
  }
}

// The run that published this file may have been killed before it synced the folders.
fn Store.sync_rename(self, file: OutputFile) {
  for stage in [Stage.published, :draft] {
    @make_source_folder(stage, file)
    @top.sync(@layout.parent(stage, file))
  }

  @top.sync(@layout.parent(:released, file))  // It left from there if it had been held.
}

// Drops whatever was added after the checkpoint.
fn Store.cut_back_growing(self, state: Checkpoint) {
  for file, written in state.drafts {
    if not state.is_complete(file) { @append(file, written.size, []) }
  }
}

fn Store.remove_given_up(self, state: Checkpoint) {
  for file in state.given_up {
    for path in [@layout.path(:draft, file), @layout.path(:released, file)] {
      if @top.exists(path) { @top.remove_tree(path) }
    }
  }
}

// Removes the drafts that the checkpoint doesn't list, such as those begun after it.
fn Store.remove_strays(self, state: Checkpoint) {
  for folder in output.folders {
    drafts = @layout.folder(:draft, folder)
    for name in @list_drafts(drafts, state) {
      is_listed = state.drafts.any((file, _) => file.folder() == folder and file.name() == name)
      if not is_listed { @top.remove("{drafts}/{name}") }
    }
  }
}

// A source's drafts are in a folder of their own.
fn Store.list_drafts(self, folder: Str, state: Checkpoint) -> List<Text> {
  @top.list_names(folder).flat_map(name => {
    if not state.job.tracker.has_source(name) { return [name] }
    @top.list_names("{folder}/{name}").map(file => input_name.of(name, file))
  })
}
