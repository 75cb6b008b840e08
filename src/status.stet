// Describes an output folder's checkpoint. It takes no lock, so it works during a run.
import error
import json { Json }
import time
import ./checkpoint { Checkpoint }
import ./heartbeat { Instant, format_instant }
import ./job { Totals }
import ./policy { Policy }
import ./source { unnamed }
import ./store

pub data Status {
  published_before: Text?,  // An earlier hour that has no file had no sessions, or was given up.
  late_before: Text?,
  open_sessions: Int,
  waiting_heartbeats: Int,
  finished_files: Int,
  reading: Text?,
  policy: Policy,
  totals: Totals,
  sources: List<SourceStatus> = [],  // It's left out for a folder that has none.
  given_up: List<Text> = [],         // So is this.
}

pub Status is Json {
  writes_null = true
  omits_defaults = true
}

pub data SourceStatus { name: Text, late_before: Text?, retired: Bool }
pub SourceStatus is Json { writes_null = true }

pub fn of(out: Path) -> Status {
  state = store.load(out) else fail error.other("{out.display()} has no checkpoint")
  tracker = state.job.tracker
  Status {
    published_before: published_before(state).map(format_instant),
    late_before: format_cutoff(tracker.cutoff()),
    open_sessions: tracker.open.size,
    waiting_heartbeats: tracker.count_waiting(),
    finished_files: state.finished.size,
    reading: tracker.sources.filter_map(source => state.reading.get(source.name)?.name).first(),
    policy: tracker.policy,
    totals: state.job.totals,
    sources: tracker.sources.filter(source => source.name != unnamed).map(source => SourceStatus {
      name: source.name,
      late_before: format_cutoff(source.cutoff.at),
      retired: source.is_retired,
    }),
    given_up: state.given_up.map(file => file.path()).sorted(),
  }
}

fn format_cutoff(at: Instant) -> Text? {
  if at > time.min_millis { format_instant(at) } else { none }
}

// An hour that's complete stays among the drafts until it has been published durably.
fn published_before(state: Checkpoint) -> Instant? {
  claim every file, _ in state.drafts {
    if file is :hour(start) and result is some(end) { end <= start }
  }

  var before = state.job.complete_before()
  for file, _ in state.drafts {
    if file is :hour(start) { before = before.map(end => min(end, start)) }
  }

  before
}
