// Defines, for claims, how several sources' heartbeats make one list. None of this is built.
import ./heartbeat { Heartbeat }
import ./source { Source }
import ./time_order { before, in_time_order, since }

// The waiting heartbeats by source, and then by arrival. Each is at its earliest such place, with
// the speed that it has there.
pub spec fn merged(sources: [Source]) -> [Heartbeat] { first_places(all_sent(sources)) }

pub spec fn all_sent(sources: [Source]) -> [Heartbeat] {
  claim every beat in result {
    any source in sources { source.beats().has(beat) }
  }

  last = sources.last() else return []
  all_sent(sources[..sources.size - 1]) + last.beats()
}

// Whether one of these differs from `beat` only in speed, if at all.
pub spec fn has_copy(beats: [Heartbeat], beat: Heartbeat) -> Bool {
  any other in beats { other.id() == beat.id() }
}

pub spec fn first_places(beats: [Heartbeat]) -> [Heartbeat] {
  claim every beat in result { beats.has(beat) }
  claim every beat in beats { has_copy(result, beat) }
  claim result.all_distinct(beat => beat.id())

  last = beats.last() else return []
  earlier = beats[..beats.size - 1]
  if has_copy(earlier, last) { first_places(earlier) } else { first_places(earlier) + [last] }
}

// It makes no difference whether repeats are dropped before a filter or after it.
pub proof fn filter_keeps_places(beats: [Heartbeat], keep: fn(Heartbeat) -> Bool) {
  require every a in beats {
    every b in beats { a.id() != b.id() or keep(a) == keep(b) }
  }

  decreases beats.size
  claim first_places(beats.filter(keep)) == first_places(beats).filter(keep)

  if beats.last() is some(last) {
    spec earlier = beats[..beats.size - 1]
    filter_keeps_places(earlier, keep)
    prove beats == earlier + [last]
    filter_join(earlier, [last], keep)
    filter_join(first_places(earlier), [last], keep)
    one_more(earlier.filter(keep), last)
  }
}

pub proof fn one_more(beats: [Heartbeat], beat: Heartbeat) {
  claim first_places(beats + [beat])
    == if has_copy(beats, beat) { first_places(beats) } else { first_places(beats) + [beat] }
}

pub proof fn no_repeats(beats: [Heartbeat]) {
  require beats.all_distinct(beat => beat.id())
  decreases beats.size
  claim first_places(beats) == beats

  if beats.size > 0 { no_repeats(beats[..beats.size - 1]) }
}

// What's left in each source makes what's left of the whole list.
pub proof fn rests_merge(from: [Source], to: [Source], now: Int) {
  require to.size == from.size, every i, source in to { source.is_rest_of(from[i], now) }
  claim merged(to) == since(merged(from), now)

  rests_join(from, to, now)
  filter_keeps_places(all_sent(from), beat => beat.sample.at >= now)
}

proof fn rests_join(from: [Source], to: [Source], now: Int) {
  require to.size == from.size, every i, source in to { source.is_rest_of(from[i], now) }
  decreases from.size
  claim all_sent(to) == since(all_sent(from), now)

  if from.last() is some(last) { rests_join(from[..from.size - 1], to[..to.size - 1], now) }
}

pub proof fn one_more_source(sources: [Source], done: Int, now: Int) {
  require 0 <= done < sources.size
  claim before(all_sent(sources[..done + 1]), now)
    == before(all_sent(sources[..done]), now) + before(sources[done].beats(), now)
}

// Sources that have the same heartbeats from before `now` give them in the same order.
pub proof fn same_past(a: [Source], b: [Source], now: Int) {
  require a.size == b.size
  require every i in 0..a.size { before(a[i].beats(), now) == before(b[i].beats(), now) }

  claim in_time_order(merged(a), now) == in_time_order(merged(b), now)

  same_past_joined(a, b, now)

  // Each side's past is then what's left of the same list without its repeats.
  filter_keeps_places(all_sent(a), beat => beat.sample.at < now)
  filter_keeps_places(all_sent(b), beat => beat.sample.at < now)
  time_order.only_the_past_counts(merged(a), now, now)
  time_order.only_the_past_counts(merged(b), now, now)
}

proof fn same_past_joined(a: [Source], b: [Source], now: Int) {
  require a.size == b.size
  require every i in 0..a.size { before(a[i].beats(), now) == before(b[i].beats(), now) }

  decreases a.size
  claim before(all_sent(a), now) == before(all_sent(b), now)

  if a.size > 0 {
    spec last = a.size - 1
    same_past_joined(a[..last], b[..last], now)
  }
}

pub proof fn empty_source_adds_nothing(earlier: [Source], added: Source, later: [Source]) {
  require added.waiting.is_empty()
  decreases later.size
  claim all_sent(earlier + [added] + later) == all_sent(earlier + later)

  if later.size > 0 {
    spec rest = later[..later.size - 1]
    empty_source_adds_nothing(earlier, added, rest)
  }
}
