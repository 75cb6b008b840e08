// Proves that the sessions don't depend on when checkpoints fall, which rule 1 in NOTES.md rests
// on. The program never runs this.
import bytes
import ./heartbeat { Heartbeat, Instant, Viewing }
import ./session { Session }
import ./settling { after_beat, has_closed, is_listed_before, open_after, settles_to }
import ./source_order { merged }
import ./time_order { in_time_order }
import ./tracker { Closed, Tracker }

pub type Event =
  | beat(from: Size, Heartbeat)
  | until(Instant)
  | add_source(Text)
  | retire(List<Text>)
  | checkpoint

// Gives the same events to two trackers. At each checkpoint one is settled, saved and read back,
// while the other is settled only at the end. They admit the same heartbeats, close the same
// sessions in the same order, and are left the same.
pub fn makes_no_difference(start: Tracker, events: [Event]) -> Bool {
  claim result

  proof maps_go_by_entries()
  var often = copy start, once = copy start, closed = List<Closed>()
  proof nothing_is_due(start)
  for event in events {
    invariant settles_to(once, often, closed)

    spec was_once = once
    spec was_often = often
    match event {
      :beat(from, beat) => if often.admit(from, beat) != once.admit(from, beat) { return false }
      :add_source(name) => {
        often.add_source(name)
        once.add_source(name)
      }
      :retire(names) => {
        often.retire(names)
        once.retire(names)
      }
      :until(at) => {
        often.expect_nothing_before(at)
        once.expect_nothing_before(at)
      }
      :checkpoint => {
        more = often.settle()
        proof twice_is_once(once, was_often, often, closed, more)
        closed.append(more)
        often = bytes.try_decode<Tracker>(bytes.encode(often)) else return false
      }
    }
  }

  spec was_once = once
  spec was_often = often
  more = often.settle()
  proof twice_is_once(once, was_often, often, closed, more)
  closed.append(more)
  all = once.settle()
  proof same_members_sorted(closed, all, is_listed_before)
  closed == all
    and often == once
    and often.sources.map(source => source.waiting.keys())
      == once.sources.map(source => source.waiting.keys())
}

proof fn nothing_is_due(tracker: Tracker) { claim settles_to(tracker, tracker, []) }

// Settling in two steps does what one step would.
proof fn twice_is_once(a: Tracker, b: Tracker, c: Tracker, first: [Closed], second: [Closed]) {
  require settles_to(a, b, first), settles_to(b, c, second), b.settled <= c.settled
  claim settles_to(a, c, first + second)

  spec silence_ms = a.policy.silence_ms
  spec early = in_time_order(merged(a.sources), b.settled)
  spec late = in_time_order(merged(b.sources), c.settled)
  time_order.order_splits(merged(a.sources), b.settled, c.settled)
  time_order.since_twice(merged(a.sources), b.settled, c.settled)
  prove every viewing: Viewing {
    c.open.get(viewing)
      == open_after(a.open.get(viewing), viewing, early + late, c.settled, silence_ms)
  } by {
    open_splits(a.open.get(viewing), viewing, early, b.settled, late, c.settled, silence_ms)
  }

  prove every one: Closed {
    (first + second).has(one)
      == has_closed(a.open.get(one.viewing), one, early + late, c.settled, silence_ms)
  } by {
    closed_splits(a.open.get(one.viewing), one, early, b.settled, late, c.settled, silence_ms)
  }

  prove every one in first { b.settled - one.session.last.at >= silence_ms } by {
    closed_is_over(a.open.get(one.viewing), one, early, b.settled, silence_ms)
  }

  prove every one in second { b.settled - one.session.last.at < silence_ms } by {
    closed_was_open(b.open.get(one.viewing), one, late, b.settled, c.settled, silence_ms)
  }
}

// A session that's over at `middle` may as well be closed then, as no later heartbeat can join it.
proof fn open_splits(
  latest: Session?,
  viewing: Viewing,
  early: [Heartbeat],
  middle: Int,
  late: [Heartbeat],
  now: Int,
  silence_ms: Int,
) {
  require middle <= now, every beat in late { beat.sample.at >= middle }
  decreases early.size + late.size
  claim open_after(latest, viewing, early + late, now, silence_ms) == open_after(
    open_after(latest, viewing, early, middle, silence_ms),
    viewing,
    late,
    now,
    silence_ms,
  )

  if early.first() is some(beat) {
    open_splits(
      after_beat(latest, viewing, beat, silence_ms),
      viewing,
      early[1..],
      middle,
      late,
      now,
      silence_ms,
    )
  } else if late.size > 0 {
    open_splits(latest, viewing, [], middle, late[1..], now, silence_ms)
  }
}

proof fn closed_splits(
  latest: Session?,
  one: Closed,
  early: [Heartbeat],
  middle: Int,
  late: [Heartbeat],
  now: Int,
  silence_ms: Int,
) {
  require middle <= now, every beat in late { beat.sample.at >= middle }
  decreases early.size + late.size
  claim has_closed(latest, one, early + late, now, silence_ms)
    == (has_closed(latest, one, early, middle, silence_ms)
      or has_closed(
        open_after(latest, one.viewing, early, middle, silence_ms),
        one,
        late,
        now,
        silence_ms,
      ))

  if early.first() is some(beat) {
    closed_splits(
      after_beat(latest, one.viewing, beat, silence_ms),
      one,
      early[1..],
      middle,
      late,
      now,
      silence_ms,
    )
  } else if late.size > 0 {
    closed_splits(latest, one, [], middle, late[1..], now, silence_ms)
  }
}

proof fn closed_is_over(
  latest: Session?,
  one: Closed,
  beats: [Heartbeat],
  now: Int,
  silence_ms: Int,
) {
  require has_closed(latest, one, beats, now, silence_ms),
    every beat in beats { beat.sample.at < now }
  claim now - one.session.last.at >= silence_ms
}

proof fn closed_was_open(
  latest: Session?,
  one: Closed,
  beats: [Heartbeat],
  from: Int,
  now: Int,
  silence_ms: Int,
) {
  require has_closed(latest, one, beats, now, silence_ms),
    every beat in beats { beat.sample.at >= from }
  require silence_ms > 0, if latest is some(session) { from - session.last.at < silence_ms }
  claim from - one.session.last.at < silence_ms
}
