// One viewer's unbroken time with one title.
must only panic explicitly

import bytes { Bytes }
import ./heartbeat { Instant, Sample }
import ./step
import ./stretches { Stretch }

pub type Session {
  pub readonly start: Instant,
  pub readonly last: Sample,
  pub readonly heartbeats: Int = 1,
  pub readonly watched_ms: Size = 0,
  pub readonly paused_ms: Size = 0,
  pub readonly seeking_ms: Size = 0,  // the time between the heartbeats on each side of a seek
  pub readonly seeks: Int = 0,
  pub readonly seen: List<Stretch> = [],  // in the order of viewing, so they may overlap
}
  // Each millisecond of a session is counted exactly once.
  claim @watched_ms + @paused_ms + @seeking_ms == @last.at - @start

pub Session is Bytes

pub fn Session.new(first: Sample) -> Session {
  claim result.start == first.at and result.last == first and result.seen.is_empty()
  claim result.heartbeats == 1 and result.seeks == 0

  Session { start: first.at, last: first }
}

pub fn Session.extend(edit self, next: Sample) {
  require @last.at <= next.at

  spec happened = step.between(old @last, next)
  claim @start == old @start and @last == next and @heartbeats == old @heartbeats + 1

  // Only playback adds to what was watched, and it adds just what lies between the two positions.
  claim @watched_ms == old @watched_ms + if happened is :played(watched) { watched } else { 0 }
  claim every position: Int {
    stretches.covers(@seen, position)
      == (stretches.covers(old @seen, position)
        or (happened is :played(_) and (old @last).position <= position < next.position))
  }

  // Only a seek adds to the time spent seeking, so what's left is paused.
  claim @seeks == old @seeks + Int(happened == :sought)
  claim @seeking_ms
    == old @seeking_ms + if happened == :sought { next.at - (old @last).at } else { 0 }

  elapsed = next.at - @last.at
  match step.between(@last, next) {
    :played(watched) => {
      @watched_ms += watched
      @paused_ms += elapsed - watched
      stretches.add(edit @seen, Stretch { from: @last.position, to: next.position })
    }
    :paused => @paused_ms += elapsed
    :sought => {
      @seeking_ms += elapsed
      @seeks += 1
    }
  }

  @last = next
  @heartbeats += 1
}

// What `extend` would leave. It's for claims, which can't call a function that edits.
pub fn Session.extended(self, next: Sample) -> Session? {
  claim if result is some(longer) { longer.last == next }

  if next.at < @last.at { return none }
  var longer = copy self
  longer.extend(next)
  longer
}
