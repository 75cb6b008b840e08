// How a Source is saved, and how to read the ones that older builds saved.
part of source

pub Source is Bytes {
  is_saved = true
  version = 2
  cutoff as "watermark"  // its name in every saved checkpoint

  fn upgrade(take old: SourceV1) -> Source {
    Source { ..Source.from_old(old.name, old.watermark, old.waiting), is_retired: old.is_retired }
  }
}

// What was saved before there were speeds.
type SourceV1 { name: Text, watermark: Cutoff, waiting: Set<Heartbeat>, is_retired: Bool = false }

pub SourceV1 is Bytes

// Older builds kept each waiting heartbeat whole, in a set.
pub fn Source.from_old(name: Str, take cutoff: Cutoff, take beats: Set<Heartbeat>) -> Source {
  var waiting = Map<HeartbeatId, Speed>()
  for beat in take beats.into_list() {
    speed = beat.sample.speed
    waiting.put(beat.id(), speed)
  }

  Source { name, cutoff, waiting }
}
