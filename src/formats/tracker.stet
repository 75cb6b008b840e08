// How a Tracker is saved, and how to read the ones that older builds saved.
part of tracker

pub Tracker is Bytes {
  is_saved = true
  version = 2

  fn upgrade(take old: TrackerV1) -> Tracker {
    Tracker {
      policy: old.policy,
      sources: [Source.from_old(unnamed, old.watermark, old.waiting)],
      settled: old.settled,
      open: old.open,
    }
  }
}

// What was saved before there were sources.
type TrackerV1 {
  policy: Policy,
  watermark: Cutoff,
  settled: Instant = time.min_millis,
  waiting: Set<Heartbeat> = Set(),
  open: Map<Viewing, Session> = Map(),
}
  claim @settled <= @watermark.at
  claim @watermark.recent.size <= @policy.quorum
  claim every beat in @waiting { beat.sample.at >= @settled }
  claim every _, session in @open { 0 < @settled - session.last.at < @policy.silence_ms }

pub TrackerV1 is Bytes
