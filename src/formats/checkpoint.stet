// How a Checkpoint is saved, and how to read the ones that older builds saved.
part of checkpoint

pub Checkpoint is Bytes {
  is_saved = true
  version = 3

  // An older build didn't record which of the held drafts it had named.
  fn upgrade(take old: CheckpointV2) -> Checkpoint {
    Checkpoint {
      job: old.job,
      finished: old.finished,
      reading: old.reading,
      drafts: old.drafts,
      reported: copy old.held,
      held: old.held,
    }
  }
}

// What was saved before files could be given up.
data CheckpointV2 {
  job: Job,
  finished: Map<Text, Input> = Map(),
  reading: Map<Text, Input> = Map(),
  drafts: Map<OutputFile, Fingerprint> = Map(),
  held: Set<OutputFile> = Set(),
}

pub CheckpointV2 is Bytes {
  version = 2

  fn upgrade(take old: CheckpointV1) -> CheckpointV2 {
    var reading = Map<Text, Input>()
    if old.reading is some(input) { reading[unnamed] = input }
    CheckpointV2 {
      job: old.job,
      finished: old.finished,
      reading,
      drafts: old.drafts,
      held: old.held,
    }
  }
}

// What was saved before there were sources.
data CheckpointV1 {
  job: Job,
  finished: Map<Text, Input> = Map(),
  reading: Input? = none,
  drafts: Map<OutputFile, Fingerprint> = Map(),
  held: Set<OutputFile> = Set(),
}

pub CheckpointV1 is Bytes
