// Finds the drafts that don't have what was written to them, and reports them.
part of store

// These drafts don't have what was written to them. Only `hold_drafts` gives out the message.
pub type Damaged { files: List<OutputFile>, problem: LogLine }

// Holds the drafts that this run hasn't published, and then returns the damage to be reported.
// `state` may be ahead of the drafts, so it's the last checkpoint that's saved again.
pub fn Store.hold_drafts(self, state: Checkpoint, damage: Damaged) -> error.Error {
  claim if succeeds { Store.save returned _ }
  claim before Store.save(_, saved) {
    last Store.last_saved returned some(loaded)
      and saved.differs_only_in_standing(loaded)
      and every file, written in loaded.drafts {
        if state.drafts.has(file) { saved.held.has(file) and saved.drafts.get(file) == written }
      }
  }

  claim never uses files except [files.read, Store.save]

  var last_saved = @last_saved() else fail error.other("{@top.name} has no checkpoint")
  last_saved.hold(state, damage.files)
  @save(last_saved)

  advice: LogLine = "Runs will fail until the right contents are put back"
  last_resort: LogLine =
    "As a last resort, lose a file for good by --give-up {damage.files[0].path()}"
  error.other("{damage.problem}. {advice}. {last_resort}")
}

// Returns the files of these names that haven't been given up yet. It fails unless each of those
// has been reported as damaged, and still is.
pub fn Store.find_lost(self, state: Checkpoint, names: [Text]) -> List<OutputFile> {
  claim if succeeds {
    every file in result {
      state.reported.has(file) and names.has(file.path()) and Store.check_draft(file: file) failed _
    }
  }

  given_up = Set.of(state.given_up.map(file => file.path()))
  reported = Map.of(state.reported.keys(), file => (file.path(), file))
  var lost = List<OutputFile>(), refusals = List<LogLine>()
  for name in names {
    if given_up.has(name) { continue }
    var reason: LogLine = "no run has reported it as damaged"
    if reported.get(name) is some(file) {
      if @find_damage(state, file) is not none {
        lost.push(file)
        continue
      }

      reason = "it has its right contents"
    }

    refusals.push("can't give up {name}: {reason}")
  }

  if not refusals.is_empty() { fail error.other(message.list(refusals, ";")) }
  lost
}

// Fails with the names of all the held drafts that don't have their right contents.
fn Store.check_held(self, state: Checkpoint) {
  var files = List<OutputFile>(), problems = List<LogLine>()
  for file, _ in state.drafts {
    if state.held.has(file) and @find_damage(state, file) is some(problem) {
      files.push(file)
      problems.push(problem)
    }
  }

  if not files.is_empty() { fail Damaged { files, problem: message.list(problems, ";") } }
}

fn Store.find_damage(self, state: Checkpoint, file: OutputFile) -> LogLine? {
  draft = @find_draft(file)
  is_growing = not state.is_complete(file)
  @check_draft(file, draft, state.drafts[file], may_have_more: is_growing) catch e {
    return e.problem
  }

  none
}

fn Store.check_draft(
  self,
  file: OutputFile,
  path: Str,
  written: Fingerprint,
  may_have_more: Bool = false,
) {
  is_right = written.matches(@top.open(path), may_have_more) catch e {
    fail if e.reason is :missing {
      @gone(file, path)
    } else {
      Damaged { files: [file], problem: "{e}" }
    }
  }

  if not is_right { fail @damaged(file, path) }
}

fn Store.damaged(self, file: OutputFile, path: Str) -> Damaged {
  Damaged { files: [file], problem: "{@top.name_of(path)} is damaged" }
}

fn Store.gone(self, file: OutputFile, path: Str) -> Damaged {
  Damaged { files: [file], problem: "{@top.name_of(path)} is damaged: it's gone" }
}
