// Defines, for claims, which sessions some heartbeats make.
import ./heartbeat { Heartbeat, Sample, Viewing }
import ./session { Session }
import ./source_order { merged }
import ./time_order { in_time_order }
import ./tracker { Closed, Tracker }

// Whether `to` and `closed` are what come of joining `from`'s heartbeats, as far as `to.settled`.
pub spec fn settles_to(from: Tracker, to: Tracker, closed: [Closed]) -> Bool {
  now = to.settled
  silence_ms = from.policy.silence_ms
  due = in_time_order(merged(from.sources), now)
  to.policy == from.policy
    and to.sources.size == from.sources.size
    and (every i, source in to.sources { source.is_rest_of(from.sources[i], now) })
    and (every viewing: Viewing {
      to.open.get(viewing) == open_after(from.open.get(viewing), viewing, due, now, silence_ms)
    })
    and (every one: Closed {
      closed.has(one) == has_closed(from.open.get(one.viewing), one, due, now, silence_ms)
    })
    and closed.strictly_sorted(is_listed_before)
}

pub spec fn is_over(session: Session, now: Int, silence_ms: Int) -> Bool {
  now - session.last.at >= silence_ms
}

// A viewing's latest session, after one more heartbeat from anyone.
pub spec fn after_beat(
  latest: Session?,
  viewing: Viewing,
  beat: Heartbeat,
  silence_ms: Int,
) -> Session? {
  claim if beat.viewing == viewing { result?.last == beat.sample }

  if beat.viewing != viewing { return latest }
  if latest is some(session)
      and not is_over(session, beat.sample.at, silence_ms)
      and session.extended(beat.sample) is some(longer) {
    return longer
  }

  Session.new(beat.sample)
}

// The session that a viewing has open at `now`, after these heartbeats.
pub spec fn open_after(
  latest: Session?,
  viewing: Viewing,
  beats: [Heartbeat],
  now: Int,
  silence_ms: Int,
) -> Session? {
  beat = beats.first() else {
    return if latest is some(session) and is_over(session, now, silence_ms) { none } else { latest }
  }

  open_after(after_beat(latest, viewing, beat, silence_ms), viewing, beats[1..], now, silence_ms)
}

// Whether `closed` is one of the sessions that its viewing has finished by then.
pub spec fn has_closed(
  latest: Session?,
  closed: Closed,
  beats: [Heartbeat],
  now: Int,
  silence_ms: Int,
) -> Bool {
  beat =
    beats.first() else return latest == closed.session and is_over(closed.session, now, silence_ms)
  (beat.viewing == closed.viewing
      and latest == closed.session
      and is_over(closed.session, beat.sample.at, silence_ms))
    or has_closed(
      after_beat(latest, closed.viewing, beat, silence_ms),
      closed,
      beats[1..],
      now,
      silence_ms,
    )
}

pub spec fn is_listed_before(a: Closed, b: Closed) -> Bool {
  (a.session.last.at, a.viewing.viewer, a.viewing.title)
    < (b.session.last.at, b.viewing.viewer, b.viewing.title)
}
