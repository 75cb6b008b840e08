// Defines, for claims, the order in which heartbeats are joined. None of this is built.
import time
import ./heartbeat { Heartbeat }

// The heartbeats from before `now`, a millisecond at a time. Ties keep their order.
pub spec fn in_time_order(beats: [Heartbeat], now: Int) -> [Heartbeat] {
  decreases max(now - time.min_millis, 0)
  claim every beat in result { beat.sample.at < now and beats.has(beat) }

  if now <= time.min_millis { return [] }
  in_time_order(beats, now - 1) + dated(beats, now - 1)
}

pub spec fn dated(beats: [Heartbeat], at: Int) -> [Heartbeat] {
  beats.filter(beat => beat.sample.at == at)
}

pub spec fn before(beats: [Heartbeat], now: Int) -> [Heartbeat] {
  beats.filter(beat => beat.sample.at < now)
}

pub spec fn since(beats: [Heartbeat], now: Int) -> [Heartbeat] {
  beats.filter(beat => beat.sample.at >= now)
}

pub spec fn is_earlier(a: Heartbeat, b: Heartbeat) -> Bool { a.sample.at < b.sample.at }

// A stable sort gives that order.
pub proof fn sorting_gives_it(sorted: [Heartbeat], beats: [Heartbeat], now: Int) {
  require beats.all_distinct(beat => beat)
  require sorted.sorted(is_earlier), keeps_ties(sorted, before(beats, now), is_earlier)
  claim sorted == in_time_order(beats, now)

  prove every at in time.min_millis..now { dated(sorted, at) == dated(beats, at) } by {
    ties_are_kept(sorted, before(beats, now), at)
    before_has_all_ties(beats, now, at)
  }

  same_ties_same_order(sorted, beats, now)
}

// Both sides have the same heartbeats, in the order of their places in `beats`.
proof fn ties_are_kept(sorted: [Heartbeat], beats: [Heartbeat], at: Int) {
  require beats.all_distinct(beat => beat), keeps_ties(sorted, beats, is_earlier)
  claim dated(sorted, at) == dated(beats, at)

  prove every j in 0..sorted.size {
    every i in 0..j {
      if sorted[i].sample.at == sorted[j].sample.at {
        place_in(beats, sorted[i]) < place_in(beats, sorted[j])
      }
    }
  }

  same_members_sorted(
    dated(sorted, at),
    dated(beats, at),
    (a, b) => place_in(beats, a) < place_in(beats, b),
  )
}

spec fn place_in(beats: [Heartbeat], beat: Heartbeat) -> Int { beats.find(beat) else -1 }

proof fn before_has_all_ties(beats: [Heartbeat], now: Int, at: Int) {
  require at < now
  claim dated(before(beats, now), at) == dated(beats, at)
}

proof fn same_ties_same_order(sorted: [Heartbeat], beats: [Heartbeat], now: Int) {
  require sorted.sorted(is_earlier)
  require every at in time.min_millis..now { dated(sorted, at) == dated(beats, at) }
  decreases max(now - time.min_millis, 0)
  claim before(sorted, now) == in_time_order(beats, now)

  if now > time.min_millis {
    same_ties_same_order(sorted, beats, now - 1)
    last_tie_is_last(sorted, now)
  }
}

proof fn last_tie_is_last(sorted: [Heartbeat], now: Int) {
  require sorted.sorted(is_earlier)
  claim before(sorted, now) == before(sorted, now - 1) + dated(sorted, now - 1)
}

// Later heartbeats have no part in the order.
pub proof fn only_the_past_counts(beats: [Heartbeat], upto: Int, now: Int) {
  require upto <= now
  decreases max(upto - time.min_millis, 0)
  claim in_time_order(before(beats, now), upto) == in_time_order(beats, upto)

  if upto > time.min_millis {
    only_the_past_counts(beats, upto - 1, now)
    before_has_all_ties(beats, now, upto - 1)
  }
}

pub proof fn sizes_add_up(beats: [Heartbeat], now: Int) {
  claim before(beats, now).size + since(beats, now).size == beats.size
}

pub proof fn since_twice(beats: [Heartbeat], middle: Int, now: Int) {
  require middle <= now
  claim since(since(beats, middle), now) == since(beats, now)
}

// Taking the heartbeats in two lots gives the same order as taking them at once.
pub proof fn order_splits(beats: [Heartbeat], middle: Int, now: Int) {
  require time.min_millis <= middle <= now
  decreases now - middle
  claim in_time_order(beats, now)
    == in_time_order(beats, middle) + in_time_order(since(beats, middle), now)

  if middle < now {
    order_splits(beats, middle, now - 1)
    since_has_all_ties(beats, middle, now - 1)
  } else {
    prove in_time_order(since(beats, middle), now).size == 0
  }
}

proof fn since_has_all_ties(beats: [Heartbeat], now: Int, at: Int) {
  require at >= now
  claim dated(since(beats, now), at) == dated(beats, at)
}
