// Proves that the sessions don't depend on when checkpoints fall, which rule 1 in NOTES.md rests
// on. The program never runs this.
import bytes
import ./heartbeat { Heartbeat, Instant, Viewing }
import ./policy { Policy }
import ./round_trip
import ./session { Session }
import ./settling { after_beat, has_closed, is_listed_before, open_after, settles_to }
import ./source { Source }
import ./source_order { merged }
import ./time_order { in_time_order }
import ./tracker { Closed, Tracker }

pub type Event =
  | beat(from: Size, Heartbeat)
  | until(Instant)
  | add_source(Text)
  | retire(List<Text>)
  | checkpoint

// Gives the same events to two trackers. At each checkpoint one is settled, saved and read back,
// while the other is settled only at the end. They admit the same heartbeats, close the same
// sessions in the same order, and are left the same.
pub fn makes_no_difference(start: Tracker, events: [Event]) -> Bool {
  claim result

  var often = copy start, once = copy start, closed = List<Closed>()
  proof nothing_is_due(start)
  for event in events {
    invariant settles_to(once, often, closed)

    match event {
      :beat(from, beat) => if not admit_to_both(edit once, edit often, closed, from, beat) {
        return false
      }
      :add_source(name) => add_to_both(edit once, edit often, closed, name)
      :retire(names) => retire_in_both(edit once, edit often, closed, names)
      :until(at) => raise_both(edit once, edit often, closed, at)
      :checkpoint => {
        settle_again(once, edit often, edit closed)
        often = read_back(often) else return false
      }
    }
  }

  spec was_once = once
  settle_again(once, edit often, edit closed)
  all = once.settle()
  proof same_members_sorted(closed, all, is_listed_before)
  proof only_one_outcome(was_once, often, closed, once, all)
  closed == all
    and often == once
    and often.sources.map(source => source.waiting.entry_list())
      == once.sources.map(source => source.waiting.entry_list())
}

fn settle_again(once: Tracker, edit often: Tracker, edit closed: List<Closed>) {
  claim if settles_to(once, old often, old closed) {
    settles_to(once, often, closed) and often.settled == once.cutoff()
  }

  spec was = often
  more = often.settle()
  proof if settles_to(once, was, closed) { twice_is_once(once, was, often, closed, more) }
  closed.append(more)
}

fn read_back(tracker: Tracker) -> Tracker? {
  claim result is some(restored) and identical(restored, tracker)

  restored = try bytes.try_decode<Tracker>(bytes.encode(tracker))
  proof round_trip.tracker_is_identical(restored, tracker)
  restored
}

proof fn only_one_outcome(
  start: Tracker,
  a: Tracker,
  from_a: [Closed],
  b: Tracker,
  from_b: [Closed],
) {
  require settles_to(start, a, from_a), settles_to(start, b, from_b), a.settled == b.settled
  claim a == b and identical(a.sources, b.sources)

  prove every i in 0..a.sources.size { identical(a.sources[i], b.sources[i]) } by {
    only_one_rest(start.sources[i], a.sources[i], b.sources[i], a.settled)
  }

  prove every viewing: Viewing { a.open.get(viewing) == b.open.get(viewing) }
}

proof fn only_one_rest(whole: Source, a: Source, b: Source, now: Int) {
  require a.is_rest_of(whole, now), b.is_rest_of(whole, now)
  claim identical(a, b)

  maps_go_by_entries()
}

// Returns whether they made the same of it.
fn admit_to_both(
  edit once: Tracker,
  edit often: Tracker,
  closed: [Closed],
  from: Size,
  beat: Heartbeat,
) -> Bool {
  claim if settles_to(old once, old often, closed) { result and settles_to(once, often, closed) }

  spec was_once = once
  spec was_often = often
  is_same = often.admit(from, beat) == once.admit(from, beat)
  proof if settles_to(was_once, was_often, closed) {
    both_take(
      was_once.sources[from],
      once.sources[from],
      was_often.sources[from],
      often.sources[from],
      beat,
      once.policy,
      often.settled,
    )
    prove every i in 0..once.sources.size {
      beat.sample.at < often.settled
        or was_often.sources[i].waiting.has(beat.id()) == was_once.sources[i].waiting.has(beat.id())
    } by {
      rest_has_it(was_once.sources[i], was_often.sources[i], beat, often.settled)
    }

    source_order.same_past(was_once.sources, once.sources, often.settled)
  }

  is_same
}

proof fn both_take(
  whole: Source,
  next_whole: Source,
  rest: Source,
  next_rest: Source,
  beat: Heartbeat,
  policy: Policy,
  now: Int,
) {
  require rest.is_rest_of(whole, now), rest.is_retired or now <= rest.cutoff.at
  require next_whole.has_taken(whole, beat, policy), next_rest.has_taken(rest, beat, policy)
  claim next_rest.is_rest_of(next_whole, now)
  claim time_order.before(next_whole.beats(), now) == time_order.before(whole.beats(), now)
}

proof fn rest_has_it(whole: Source, rest: Source, beat: Heartbeat, now: Int) {
  require rest.is_rest_of(whole, now)
  claim beat.sample.at < now or rest.waiting.has(beat.id()) == whole.waiting.has(beat.id())
}

fn retire_in_both(edit once: Tracker, edit often: Tracker, closed: [Closed], names: [Text]) {
  claim if settles_to(old once, old often, closed) { settles_to(once, often, closed) }

  spec agreed = settles_to(once, often, closed)
  spec was = once.sources
  often.retire(names)
  once.retire(names)
  proof if agreed { source_order.same_past(was, once.sources, often.settled) }
}

fn raise_both(edit once: Tracker, edit often: Tracker, closed: [Closed], at: Instant) {
  claim if settles_to(old once, old often, closed) { settles_to(once, often, closed) }

  spec agreed = settles_to(once, often, closed)
  spec was = once.sources
  often.expect_nothing_before(at)
  once.expect_nothing_before(at)
  proof if agreed { source_order.same_past(was, once.sources, often.settled) }
}

fn add_to_both(edit once: Tracker, edit often: Tracker, closed: [Closed], name: Str) {
  claim if settles_to(old once, old often, closed) { settles_to(once, often, closed) }

  spec agreed = settles_to(once, often, closed)
  spec was = once.sources
  prove if agreed { often.cutoff() == once.cutoff() }
  often.add_source(name)
  once.add_source(name)
  spec at = was.find_where(source => name < source.name) else was.size
  proof if once.sources.size > was.size {
    source_order.empty_source_adds_nothing(was[..at], once.sources[at], was[at..])
    prove was[..at] + was[at..] == was
  }

  prove merged(once.sources) == merged(was)
}

proof fn nothing_is_due(tracker: Tracker) { claim settles_to(tracker, tracker, []) }

// Settling in two steps does what one step would.
proof fn twice_is_once(a: Tracker, b: Tracker, c: Tracker, first: [Closed], second: [Closed]) {
  require settles_to(a, b, first), settles_to(b, c, second), b.settled <= c.settled
  claim settles_to(a, c, first + second)

  spec silence_ms = a.policy.silence_ms
  spec early = in_time_order(merged(a.sources), b.settled)
  spec late = in_time_order(merged(b.sources), c.settled)
  source_order.rests_merge(a.sources, b.sources, b.settled)
  time_order.order_splits(merged(a.sources), b.settled, c.settled)
  prove every i in 0..a.sources.size { c.sources[i].is_rest_of(a.sources[i], c.settled) } by {
    time_order.since_twice(a.sources[i].beats(), b.settled, c.settled)
  }

  prove every viewing: Viewing {
    c.open.get(viewing)
      == open_after(a.open.get(viewing), viewing, early + late, c.settled, silence_ms)
  } by {
    open_splits(a.open.get(viewing), viewing, early, b.settled, late, c.settled, silence_ms)
  }

  prove every one: Closed {
    (first + second).has(one)
      == has_closed(a.open.get(one.viewing), one, early + late, c.settled, silence_ms)
  } by {
    closed_splits(a.open.get(one.viewing), one, early, b.settled, late, c.settled, silence_ms)
  }

  prove every one in first { b.settled - one.session.last.at >= silence_ms } by {
    closed_is_over(a.open.get(one.viewing), one, early, b.settled, silence_ms)
  }

  prove every one in second { b.settled - one.session.last.at < silence_ms } by {
    closed_was_open(b.open.get(one.viewing), one, late, b.settled, c.settled, silence_ms)
  }
}

// A session that's over at `middle` may as well be closed then, as no later heartbeat can join it.
proof fn open_splits(
  latest: Session?,
  viewing: Viewing,
  early: [Heartbeat],
  middle: Int,
  late: [Heartbeat],
  now: Int,
  silence_ms: Int,
) {
  require middle <= now, every beat in late { beat.sample.at >= middle }
  decreases early.size + late.size
  claim open_after(latest, viewing, early + late, now, silence_ms) == open_after(
    open_after(latest, viewing, early, middle, silence_ms),
    viewing,
    late,
    now,
    silence_ms,
  )

  if early.first() is some(beat) {
    open_splits(
      after_beat(latest, viewing, beat, silence_ms),
      viewing,
      early[1..],
      middle,
      late,
      now,
      silence_ms,
    )
  } else if late.size > 0 {
    open_splits(latest, viewing, [], middle, late[1..], now, silence_ms)
  }
}

proof fn closed_splits(
  latest: Session?,
  one: Closed,
  early: [Heartbeat],
  middle: Int,
  late: [Heartbeat],
  now: Int,
  silence_ms: Int,
) {
  require middle <= now, every beat in late { beat.sample.at >= middle }
  decreases early.size + late.size
  claim has_closed(latest, one, early + late, now, silence_ms)
    == (has_closed(latest, one, early, middle, silence_ms)
      or has_closed(
        open_after(latest, one.viewing, early, middle, silence_ms),
        one,
        late,
        now,
        silence_ms,
      ))

  if early.first() is some(beat) {
    closed_splits(
      after_beat(latest, one.viewing, beat, silence_ms),
      one,
      early[1..],
      middle,
      late,
      now,
      silence_ms,
    )
  } else if late.size > 0 {
    closed_splits(latest, one, [], middle, late[1..], now, silence_ms)
  }
}

proof fn closed_is_over(
  latest: Session?,
  one: Closed,
  beats: [Heartbeat],
  now: Int,
  silence_ms: Int,
) {
  require has_closed(latest, one, beats, now, silence_ms),
    every beat in beats { beat.sample.at < now }
  claim now - one.session.last.at >= silence_ms
}

proof fn closed_was_open(
  latest: Session?,
  one: Closed,
  beats: [Heartbeat],
  from: Int,
  now: Int,
  silence_ms: Int,
) {
  require has_closed(latest, one, beats, now, silence_ms),
    every beat in beats { beat.sample.at >= from }
  require silence_ms > 0, if latest is some(session) { from - session.last.at < silence_ms }
  claim from - one.session.last.at < silence_ms
}
