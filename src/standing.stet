// A draft's standing in the checkpoint, and each move from one standing to another.
//
// - Growing: `add_lines` lists it in `drafts`.
// - Complete: it's still in `drafts`, and `is_complete`. The store publishes it, and then calls
//   `forget`. A run may be killed between the two, so a restart also forgets one that's gone.
// - Held: it's in `held` too, growing or complete. If it's gone, it was removed and not published.
//   `hold` does that to every draft before a run says that any is damaged. Once it's complete and
//   right, the store moves it to work/released/ and calls `release`. It's then just complete.
// - Reported: it's held, and in `reported` too, since a run has named it as damaged. It's just held
//   again by `clear_reports`, once a run finds every held draft right.
// - Given up: `give_up` takes a reported draft out of those three, and into `given_up` for good.
//   The store removes what's left of it, and drops any more lines for it.
part of checkpoint

pub spec fn Checkpoint.draft_size(self, file: OutputFile) -> Int { @drafts.get(file)?.size else 0 }

pub spec fn Checkpoint.differs_only_in_drafts(self, was: Checkpoint) -> Bool {
  identical(self, Checkpoint { ..was, drafts: @drafts })
}

// Nothing has been given up, and nothing more has been read.
pub spec fn Checkpoint.differs_only_in_standing(self, was: Checkpoint) -> Bool {
  identical(self, Checkpoint { ..was, drafts: @drafts, held: @held, reported: @reported })
}

// Whether nothing more can be added to this file.
pub fn Checkpoint.is_complete(self, file: OutputFile) -> Bool {
  match file {
    :hour(start) => @job.is_hour_complete(start)
    :late(input) | :rejected(input) => @finished.has(input)
  }
}

// Counts lines that have been added to a draft, which may be new.
pub fn Checkpoint.add_lines(edit self, file: OutputFile, lines: [u8]) {
  @drafts.get_or_insert(file, Fingerprint {}).add(lines)
}

// This file has been published.
pub fn Checkpoint.forget(edit self, file: OutputFile) { _ = @drafts.swap_remove(file) }

// Holds the drafts that a later state still has, and forgets the rest, which have been published.
pub fn Checkpoint.hold(edit self, later: Checkpoint, damaged: [OutputFile]) {
  @drafts.retain((file, _) => later.drafts.has(file))
  @held = Set.of(@drafts.keys())
  @reported = Set.of(damaged)
}

pub fn Checkpoint.clear_reports(edit self) { @reported.clear() }

pub fn Checkpoint.release(edit self, files: Set<OutputFile>) { @held = @held.difference(files) }

pub fn Checkpoint.give_up(edit self, file: OutputFile) {
  claim @given_up.has(file) and not @drafts.has(file)

  // It changes no count, and nothing about any other file.
  claim identical(@job, old @job) and @finished == old @finished and @reading == old @reading
  claim every other: OutputFile {
    other == file
      or (@drafts.get(other) == (old @drafts).get(other)
        and @held.has(other) == (old @held).has(other)
        and @given_up.has(other) == (old @given_up).has(other))
  }

  _ = @drafts.swap_remove(file)
  @held.swap_remove(file)
  @reported.swap_remove(file)
  @given_up.add(file)
}
