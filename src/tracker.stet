// Joins heartbeats, which may arrive out of order, into sessions.
//
// A heartbeat waits until every source but the retired ones has passed it, since nothing earlier
// can be admitted after that. So sessions are built in time order, and don't depend on how often
// `settle` is called. any_schedule.stet proves that.
must only panic explicitly

import bytes { Bytes }
import time
import ./cutoff { Cutoff }
import ./heartbeat { Heartbeat, HeartbeatId, Instant, Speed, Viewing }
import ./policy { Policy }
import ./session { Session }
import ./settling { after_beat, has_closed, is_listed_before, open_after }
import ./source { Admission, Source, unnamed }
import ./source_order { all_sent, first_places, merged }
import ./time_order { in_time_order, is_earlier }

part formats/tracker

pub type Tracker {
  pub readonly policy: Policy,
  pub readonly sources: List<Source>,
  pub readonly settled: Instant = time.min_millis,  // where the cutoff was at the last `settle`
  pub readonly open: Map<Viewing, Session> = Map(),
}
  claim any source in @sources { not source.is_retired }
  claim every i in 1..@sources.size { @sources[i - 1].name < @sources[i].name }
  claim every source in @sources { source.is_retired or @settled <= source.cutoff.at }
  claim every source in @sources { source.cutoff.recent.size <= @policy.quorum }
  claim every source in @sources {
    every id, _ in source.waiting { id.at >= @settled }
  }
  // No session stays open after enough silence.
  claim every _, session in @open { 0 < @settled - session.last.at < @policy.silence_ms }

pub data Closed { viewing: Viewing, session: Session }

pub fn Tracker.new(policy: Policy, first_source: Str = unnamed) -> Tracker {
  Tracker { policy, sources: [Source.new(first_source, Cutoff.new())] }
}

// The output folder's cutoff, which is that of the slowest source that isn't retired.
pub fn Tracker.cutoff(self) -> Instant {
  claim every source in @sources { source.is_retired or result <= source.cutoff.at }
  claim any source in @sources { not source.is_retired and result == source.cutoff.at }

  var earliest: Instant = time.max_millis
  for source in @sources {
    invariant earliest == time.max_millis
      or any other in @sources { not other.is_retired and earliest == other.cutoff.at }

    if not source.is_retired { earliest = min(earliest, source.cutoff.at) }
  }

  earliest
}

pub fn Tracker.has_source(self, name: Str) -> Bool { @sources.any(source => source.name == name) }

pub fn Tracker.has_named_sources(self) -> Bool { not @has_source(unnamed) }

// Does nothing if there's such a source already. Otherwise the later ones' indexes move up.
pub fn Tracker.add_source(edit self, name: Str) {
  claim identical(self, Tracker { ..old self, sources: @sources })
  claim if (old @sources).any(source => source.name == name) {
    identical(self, old self)
  } else {
    any at, added in @sources {
      added.name == name
        and added.cutoff.at == (old self).cutoff()
        and added.cutoff.recent.is_empty()
        and added.waiting.is_empty()
        and not added.is_retired
        and identical(@sources, (old @sources)[..at] + [added] + (old @sources)[at..])
    }
  }

  if @has_source(name) { return }
  var start = Cutoff.new()
  start.raise_to(@cutoff())
  at = @sources.find_where(source => name < source.name) else @sources.size
  @sources.insert(at, Source.new(name, start))
}

// Whether a source would be left that isn't retired.
pub fn Tracker.can_retire(self, names: [Text]) -> Bool {
  @sources.any(source => not source.is_retired and not names.has(source.name))
}

pub fn Tracker.retire(edit self, names: [Text]) {
  require @can_retire(names)
  claim identical(self, Tracker { ..old self, sources: @sources })
  claim @sources.size == (old @sources).size
  claim every i, was in old @sources {
    if names.has(was.name) { @sources[i].is_retired_from(was) } else { identical(@sources[i], was) }
  }

  for edit source in @sources {
    if names.has(source.name) { source.retire() }
  }
}

// Whether this is `was`, after the source at index `from` has sent a heartbeat. The others have no
// part in that, and it changes none of them.
pub spec fn Tracker.has_taken(self, was: Tracker, from: Int, beat: Heartbeat) -> Bool {
  identical(self, Tracker { ..was, sources: @sources })
    and @sources.size == was.sources.size
    and every i, source in @sources {
      if i == from {
        source.has_taken(was.sources[i], beat, @policy)
      } else {
        identical(source, was.sources[i])
      }
    }
}

pub spec fn Tracker.is_waiting(self, beat: Heartbeat) -> Bool {
  any source in @sources { source.waiting.has(beat.id()) }
}

pub fn Tracker.admit(edit self, from: Size, take beat: Heartbeat) -> Admission {
  require from < @sources.size
  claim (result == :late) == (old @sources)[from].is_late(old beat)
  claim (result == :duplicate) == (result != :late and (old self).is_waiting(old beat))
  claim @has_taken(old self, from, old beat)

  // A source keeps its own copy of what another has sent, so it doesn't matter which was first.
  speed = beat.sample.speed
  id = beat.id()
  is_mirrored = is_among(@sources[..from], id) or is_among(@sources[from + 1..], id)
  admission = @sources[from].admit(id, speed, @policy)
  if admission == :accepted and is_mirrored { :duplicate } else { admission }
}

fn is_among(sources: [Source], id: HeartbeatId) -> Bool {
  sources.any(source => source.waiting.has(id))
}

// A heartbeat that several sources have sent counts once.
pub fn Tracker.count_waiting(self) -> Int {
  var count = 0
  for index, source in @sources {
    more = source.waiting.count((id, _) => not is_among(@sources[..index], id))
    count = count.checked_add(more) else panic("they all fit in memory")
  }

  count
}

pub fn Tracker.expect_nothing_before(edit self, at: Instant) {
  claim identical(self, Tracker { ..old self, sources: @sources })
  claim @sources.size == (old @sources).size
  claim every i, source in @sources { source.is_raised((old @sources)[i], at) }

  for edit source in @sources { source.expect_nothing_before(at) }
}

// Joins the heartbeats that the cutoff has passed, and returns the sessions that are now over,
// in the order of their ends.
pub fn Tracker.settle(edit self) -> List<Closed> {
  claim @settled == (old self).cutoff() and @policy == old @policy

  // A session is closed only after enough silence, and by the first call that could close it.
  claim every closed in result { @settled - closed.session.last.at >= @policy.silence_ms }
  claim every closed in result { old @settled - closed.session.last.at < @policy.silence_ms }

  // The sessions are just those that the heartbeats make, and each is returned once.
  claim settling.settles_to(old self, self, result)

  // No heartbeat is lost, or counted in two sessions.
  claim merged(@sources).size + heartbeats_in(@open, result)
    == merged(old @sources).size + heartbeats_in(old @open, [])

  now = @cutoff()
  silence = @policy.silence_ms
  due = take_before(edit @sources, now)
  var over = List<Closed>()
  for done, beat in due {
    invariant every _, session in @open { @settled - silence < session.last.at < now }
    invariant every closed in over { @settled - silence < closed.session.last.at <= now - silence }
    invariant every _, session in @open {
      every later in due[done..] { session.last.at <= later.sample.at }
    }

    invariant heartbeats_in(@open, over) == heartbeats_in(old @open, []) + done
    invariant every viewing: Viewing {
      open_after(@open.get(viewing), viewing, due[done..], now, silence)
        == open_after((old @open).get(viewing), viewing, due, now, silence)
    }

    invariant every closed: Closed {
      (over.has(closed) or has_closed(@open.get(closed.viewing), closed, due[done..], now, silence))
        == has_closed((old @open).get(closed.viewing), closed, due, now, silence)
    }

    invariant over.all_distinct(closed => (closed.viewing, closed.session.last.at))
    invariant every closed in over {
      @open.get(closed.viewing) is some(session) and closed.session.last.at < session.last.at
    }

    if join(edit @open, beat, silence) is some(session) {
      over.push(Closed { viewing: beat.viewing, session })
    }
  }

  over.append(take_silent(edit @open, now, silence))
  @settled = now
  prove over.all_distinct(closed => (closed.viewing, closed.session.last.at))
  prove every viewing: Viewing {
    @open.get(viewing) == open_after((old @open).get(viewing), viewing, due, now, silence)
  }

  prove every closed: Closed {
    over.has(closed) == has_closed((old @open).get(closed.viewing), closed, due, now, silence)
  }

  over.sort_by(closed => {
    (closed.session.last.at, closed.viewing.viewer[..], closed.viewing.title[..])
  })

  prove over.all_distinct(closed => (closed.viewing, closed.session.last.at))
  prove over.strictly_sorted(is_listed_before)
  prove every closed: Closed {
    over.has(closed) == has_closed((old @open).get(closed.viewing), closed, due, now, silence)
  }

  over
}

spec fn heartbeats_in(open: Map<Viewing, Session>, over: [Closed]) -> Int {
  open.values().sum(session => session.heartbeats) + over.sum(closed => closed.session.heartbeats)
}

// Removes the heartbeats from before `now`, and returns each once, in time order. Ties are in the
// order of their sources, and then of arrival, and the first copy in that order gives the speed.
fn take_before(edit sources: List<Source>, now: Instant) -> List<Heartbeat> {
  claim every beat in result {
    beat.sample.at < now and any source in old sources { source.beats().has(beat) }
  }

  claim every source in sources {
    every id, _ in source.waiting { id.at >= now }
  }

  claim result.sorted(is_earlier)
  claim result == in_time_order(merged(old sources), now)
  claim sources.size == (old sources).size
  claim every i, source in sources { source.is_rest_of((old sources)[i], now) }
  claim result.size + merged(sources).size == merged(old sources).size

  var due = List<Heartbeat>()
  spec was = sources
  for done in 0..sources.size {
    invariant sources.size == was.size
    invariant due == time_order.before(all_sent(was[..done]), now)
    invariant every i in 0..done { sources[i].is_rest_of(was[i], now) }
    invariant every i in done..was.size { identical(sources[i], was[i]) }

    proof source_order.one_more_source(was, done, now)
    sources[done].move_before(now, edit due)
  }

  prove was[..was.size] == was
  proof source_order.filter_keeps_places(all_sent(was), beat => beat.sample.at < now)
  proof if was.size == 1 { source_order.no_repeats(was[0].beats()) }
  if sources.size > 1 { due = without_repeats(due) }
  prove due == time_order.before(merged(was), now)
  due.sort_by_int(beat => beat.sample.at)
  proof time_order.sorting_gives_it(due, merged(was), now)
  proof source_order.rests_merge(was, sources, now)
  proof time_order.sizes_add_up(merged(was), now)
  due
}

fn without_repeats(take beats: List<Heartbeat>) -> List<Heartbeat> {
  claim result == first_places(old beats)

  var speeds = Map<HeartbeatId, Speed>()
  for done, beat in take beats {
    invariant source.beats_in(speeds) == first_places((old beats)[..done])

    proof source_order.one_more((old beats)[..done], beat)
    speed = beat.sample.speed
    id = beat.id()
    if not speeds.has(id) { speeds.put(id, speed) }
  }

  var firsts = List<Heartbeat>()
  for (id, speed) in take speeds.into_list() { firsts.push(id.with_speed(speed)) }
  firsts
}

fn take_silent(edit open: Map<Viewing, Session>, now: Instant, silence_ms: Int) -> List<Closed> {
  claim every viewing, session in open {
    now - session.last.at < silence_ms and (old open).get(viewing) == session
  }

  claim every closed in result {
    now - closed.session.last.at >= silence_ms and (old open).get(closed.viewing) == closed.session
  }

  claim every viewing, session in old open {
    if now - session.last.at >= silence_ms {
      result.has(Closed { viewing, session })
    } else {
      open.get(viewing) == session
    }
  }

  claim result.all_distinct(closed => closed.viewing)
  claim heartbeats_in(open, result) == heartbeats_in(old open, [])

  var silent = List<Closed>()
  for viewing, session in open {
    if now - session.last.at >= silence_ms { silent.push(Closed { viewing, session }) }
  }

  open.retain((_, session) => now - session.last.at < silence_ms)
  silent
}

// Adds a heartbeat to its session. If it starts a new one instead, returns the one before.
fn join(edit open: Map<Viewing, Session>, beat: Heartbeat, silence_ms: Int) -> Session? {
  // Heartbeats are joined in time order.
  proved require if open.get(beat.viewing) is some(session) { session.last.at <= beat.sample.at }

  spec before = (old open).get(beat.viewing)
  claim open.get(beat.viewing) is some(session) and session.last == beat.sample
  claim open.get(beat.viewing) == after_beat(before, beat.viewing, beat, silence_ms)

  // A session is never split without enough silence, and never bridges it.
  claim if before is some(earlier) and beat.sample.at - earlier.last.at < silence_ms {
    result is none and open[beat.viewing].start == earlier.start
  } else {
    result == before and open[beat.viewing].start == beat.sample.at
  }

  claim heartbeats_in(open, []) + (result?.heartbeats else 0) == heartbeats_in(old open, []) + 1
  claim every other: Viewing {
    other == beat.viewing or open.get(other) == (old open).get(other)
  }

  if edit open.get(beat.viewing) is some(session) {
    if beat.sample.at - session.last.at >= silence_ms {
      return replace(edit session, Session.new(beat.sample))
    }

    session.extend(beat.sample)
  } else {
    open[beat.viewing] = Session.new(beat.sample)
  }

  none
}
