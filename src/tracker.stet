// Joins heartbeats, which may arrive out of order, into sessions.
//
// A heartbeat waits until the watermark has passed it, since nothing earlier can be admitted after
// that. So sessions are built in time order, and don't depend on how often `settle` is called.
// any_schedule.stet proves that.
must only panic explicitly

import bytes { Bytes }
import time
import ./heartbeat { Heartbeat, Instant, Viewing }
import ./policy { Policy }
import ./session { Session }
import ./settling { after_beat, has_closed, is_listed_before, open_after }
import ./time_order { in_time_order, is_earlier }
import ./watermark { Watermark }

pub type Tracker {
  pub readonly policy: Policy,
  pub readonly watermark: Watermark,
  pub readonly settled: Instant = time.min_millis,  // where the watermark was at the last `settle`
  pub readonly waiting: Set<Heartbeat> = Set(),     // in the order of arrival
  pub readonly open: Map<Viewing, Session> = Map(),
}
  claim @settled <= @watermark.at
  claim @watermark.recent.size <= @policy.quorum
  claim every beat in @waiting { beat.sample.at >= @settled }
  // No session stays open after enough silence.
  claim every _, session in @open { 0 < @settled - session.last.at < @policy.silence_ms }

pub Tracker is Bytes

pub type Admission = accepted | duplicate | late
pub data Closed { viewing: Viewing, session: Session }

pub fn Tracker.new(policy: Policy) -> Tracker { Tracker { policy, watermark: Watermark.new() } }

pub fn Tracker.admit(edit self, take beat: Heartbeat) -> Admission {
  claim (result == :late) == ((old beat).sample.at < (old @watermark).at)
  claim if result != :late { @waiting.has(old beat) }
  claim if (old @waiting).has(old beat) { result != :accepted }
  claim if result != :accepted { identical(self, old self) }
  claim @waiting.size == (old @waiting).size + Int(result == :accepted)

  // The present moves only by the watermark's rules.
  claim if result == :accepted {
    @watermark
      == if (old @watermark).is_beyond_horizon((old beat).sample.at, @policy) {
        old @watermark
      } else {
        (old @watermark).observed((old beat).viewing.viewer, (old beat).sample.at, @policy)
      }
  }

  claim if result == :accepted { @waiting.keys() == (old @waiting).keys() + [old beat] }
  claim identical(self, Tracker { ..old self, watermark: @watermark, waiting: @waiting })

  if beat.sample.at < @watermark.at { return :late }
  if @waiting.has(beat) { return :duplicate }
  if not @watermark.is_beyond_horizon(beat.sample.at, @policy) {
    @watermark.observe(beat.viewing.viewer, beat.sample.at, @policy)
  }

  _ = @waiting.add(beat)
  :accepted
}

pub fn Tracker.expect_nothing_before(edit self, at: Instant) {
  claim @watermark.at == max((old @watermark).at, at)
  claim @watermark.recent == (old @watermark).recent
  claim identical(self, Tracker { ..old self, watermark: @watermark })

  @watermark.raise_to(at)
}

// Joins the heartbeats that the watermark has passed, and returns the sessions that are now over,
// in the order of their ends.
pub fn Tracker.settle(edit self) -> List<Closed> {
  claim @settled == (old @watermark).at and @policy == old @policy
  claim @watermark == old @watermark

  // A session is closed only after enough silence, and by the first call that could close it.
  claim every closed in result { @settled - closed.session.last.at >= @policy.silence_ms }
  claim every closed in result { old @settled - closed.session.last.at < @policy.silence_ms }

  // The sessions are just those that the heartbeats make, and each is returned once.
  claim settling.settles_to(old self, self, result)

  // No heartbeat is lost, or counted in two sessions.
  claim @waiting.size + heartbeats_in(@open, result)
    == (old @waiting).size + heartbeats_in(old @open, [])

  now = @watermark.at
  silence = @policy.silence_ms
  due = take_before(edit @waiting, now)
  var over = List<Closed>()
  for done, beat in due {
    invariant every _, session in @open { @settled - silence < session.last.at < now }
    invariant every closed in over { @settled - silence < closed.session.last.at <= now - silence }
    invariant every _, session in @open {
      every later in due[done..] { session.last.at <= later.sample.at }
    }

    invariant heartbeats_in(@open, over) == heartbeats_in(old @open, []) + done
    invariant every viewing: Viewing {
      open_after(@open.get(viewing), viewing, due[done..], now, silence)
        == open_after((old @open).get(viewing), viewing, due, now, silence)
    }

    invariant every closed: Closed {
      (over.has(closed) or has_closed(@open.get(closed.viewing), closed, due[done..], now, silence))
        == has_closed((old @open).get(closed.viewing), closed, due, now, silence)
    }

    invariant over.all_distinct(closed => (closed.viewing, closed.session.last.at))
    invariant every closed in over {
      @open.get(closed.viewing) is some(session) and closed.session.last.at < session.last.at
    }

    if join(edit @open, beat, silence) is some(session) {
      over.push(Closed { viewing: beat.viewing, session })
    }
  }

  over.append(take_silent(edit @open, now, silence))
  @settled = now
  prove over.all_distinct(closed => (closed.viewing, closed.session.last.at))
  prove every viewing: Viewing {
    @open.get(viewing) == open_after((old @open).get(viewing), viewing, due, now, silence)
  }

  prove every closed: Closed {
    over.has(closed) == has_closed((old @open).get(closed.viewing), closed, due, now, silence)
  }

  over.sort_by(closed => {
    (closed.session.last.at, closed.viewing.viewer[..], closed.viewing.title[..])
  })

  prove over.all_distinct(closed => (closed.viewing, closed.session.last.at))
  prove over.strictly_sorted(is_listed_before)
  prove every closed: Closed {
    over.has(closed) == has_closed((old @open).get(closed.viewing), closed, due, now, silence)
  }

  over
}

spec fn heartbeats_in(open: Map<Viewing, Session>, over: [Closed]) -> Int {
  open.values().sum(session => session.heartbeats) + over.sum(closed => closed.session.heartbeats)
}

// Removes the heartbeats from before `now`, and returns them in time order. Ties stay in the order
// of arrival.
fn take_before(edit waiting: Set<Heartbeat>, now: Instant) -> List<Heartbeat> {
  claim every beat in result { beat.sample.at < now and (old waiting).has(beat) }
  claim every beat in waiting { beat.sample.at >= now }
  claim result.sorted(is_earlier)
  claim result == in_time_order((old waiting).keys(), now)
  claim waiting.keys() == time_order.since((old waiting).keys(), now)
  claim result.size + waiting.size == (old waiting).size

  var due = List<Heartbeat>()
  arrived = replace(edit waiting, Set()).into_list()
  spec all = arrived
  for done, beat in take arrived {
    invariant due.size + waiting.size == done
    invariant due == time_order.before(all[..done], now)
    invariant waiting.keys() == time_order.since(all[..done], now)
    invariant every i in done..all.size { not waiting.has(all[i]) }

    if beat.sample.at < now { due.push(beat) } else { _ = waiting.add(beat) }
  }

  due.sort_by_int(beat => beat.sample.at)
  proof time_order.sorting_gives_it(due, all, now)
  due
}

fn take_silent(edit open: Map<Viewing, Session>, now: Instant, silence_ms: Int) -> List<Closed> {
  claim every viewing, session in open {
    now - session.last.at < silence_ms and (old open).get(viewing) == session
  }

  claim every closed in result {
    now - closed.session.last.at >= silence_ms and (old open).get(closed.viewing) == closed.session
  }

  claim every viewing, session in old open {
    if now - session.last.at >= silence_ms {
      result.has(Closed { viewing, session })
    } else {
      open.get(viewing) == session
    }
  }

  claim result.all_distinct(closed => closed.viewing)
  claim heartbeats_in(open, result) == heartbeats_in(old open, [])

  var silent = List<Closed>()
  for viewing, session in open {
    if now - session.last.at >= silence_ms { silent.push(Closed { viewing, session }) }
  }

  open.retain((_, session) => now - session.last.at < silence_ms)
  silent
}

// Adds a heartbeat to its session. If it starts a new one instead, returns the one before.
fn join(edit open: Map<Viewing, Session>, beat: Heartbeat, silence_ms: Int) -> Session? {
  // Heartbeats are joined in time order.
  proved require if open.get(beat.viewing) is some(session) { session.last.at <= beat.sample.at }

  spec before = (old open).get(beat.viewing)
  claim open.get(beat.viewing) is some(session) and session.last == beat.sample
  claim open.get(beat.viewing) == after_beat(before, beat.viewing, beat, silence_ms)

  // A session is never split without enough silence, and never bridges it.
  claim if before is some(earlier) and beat.sample.at - earlier.last.at < silence_ms {
    result is none and open[beat.viewing].start == earlier.start
  } else {
    result == before and open[beat.viewing].start == beat.sample.at
  }

  claim heartbeats_in(open, []) + (result?.heartbeats else 0) == heartbeats_in(old open, []) + 1
  claim every other: Viewing {
    other == beat.viewing or open.get(other) == (old open).get(other)
  }

  if edit open.get(beat.viewing) is some(session) {
    if beat.sample.at - session.last.at >= silence_ms {
      return replace(edit session, Session.new(beat.sample))
    }

    session.extend(beat.sample)
  } else {
    open[beat.viewing] = Session.new(beat.sample)
  }

  none
}
