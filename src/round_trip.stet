// Proves that a checkpoint, and the tracker in it, read back just as they were saved. The program
// never runs this.
import bytes
import ./checkpoint { Checkpoint, decode }
import ./heartbeat { Viewing }
import ./job { Job }
import ./session { Session }
import ./source { Source }
import ./tracker { Tracker }

// The order of the waiting heartbeats is kept too, since it settles their ties.
pub proof fn reads_back(checkpoint: Checkpoint) {
  claim decode(checkpoint.encode()) == checkpoint
  claim if decode(checkpoint.encode()) returns some(restored) { identical(restored, checkpoint) }

  if decode(checkpoint.encode()) returns some(restored) { copy_is_identical(restored, checkpoint) }
}

// The search is too long unless it's taken a part at a time.
proof fn copy_is_identical(a: Checkpoint, b: Checkpoint) {
  require bytes.is_copy(a, b)
  claim identical(a, b)

  maps_go_by_entries()
  job_is_identical(a.job, b.job)
}

proof fn job_is_identical(a: Job, b: Job) {
  require bytes.is_copy(a, b)
  claim identical(a, b)

  tracker_is_identical(a.tracker, b.tracker)
}

pub proof fn tracker_is_identical(a: Tracker, b: Tracker) {
  require bytes.is_copy(a, b)
  claim identical(a, b)

  prove every i in 0..a.sources.size { identical(a.sources[i], b.sources[i]) } by {
    source_is_identical(a.sources[i], b.sources[i])
  }

  sessions_are_identical(a.open, b.open)
}

proof fn sessions_are_identical(a: Map<Viewing, Session>, b: Map<Viewing, Session>) {
  require bytes.is_copy(a, b)
  claim identical(a, b)

  maps_go_by_entries()
}

proof fn source_is_identical(a: Source, b: Source) {
  require bytes.is_copy(a, b)
  claim identical(a, b)

  maps_go_by_entries()
}
