// Defines, for claims, how several sources' heartbeats make one list. None of this is built.
import ./heartbeat { Heartbeat }
import ./source { Source }

// The waiting heartbeats by source, and then by arrival. Each is at its earliest such place.
pub spec fn merged(sources: [Source]) -> [Heartbeat] { first_places(all_sent(sources)) }

pub spec fn all_sent(sources: [Source]) -> [Heartbeat] {
  last = sources.last() else return []
  all_sent(sources[..sources.size - 1]) + last.waiting.keys()
}

pub spec fn first_places(beats: [Heartbeat]) -> [Heartbeat] {
  last = beats.last() else return []
  earlier = beats[..beats.size - 1]
  if earlier.has(last) { first_places(earlier) } else { first_places(earlier) + [last] }
}
