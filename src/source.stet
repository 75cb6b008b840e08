// One collector's heartbeats. Nothing here knows of any other source, so each has the present that
// it would have if it were the whole inbox.
must only panic explicitly

import bytes { Bytes }
import ./heartbeat { Heartbeat, Instant }
import ./policy { Policy }
import ./time_order
import ./watermark { Watermark }

// An inbox that's read without `--sources` is one source, which has this for a name.
pub const unnamed = ""

pub fn is_name(text: Str) -> Bool {
  1 <= text.size <= 64 and text.bytes.all(byte => byte is 'a'..='z' | '0'..='9' | '-' | '_')
}

pub type Source {
  pub readonly name: Text,
  pub readonly watermark: Watermark,
  pub readonly waiting: Set<Heartbeat>,  // in the order of arrival
  pub readonly is_retired: Bool = false,
}

pub Source is Bytes

pub type Admission = accepted | duplicate | late

pub fn Source.new(name: Str, take watermark: Watermark, take waiting: Set<Heartbeat>) -> Source {
  Source { name, watermark, waiting }
}

pub spec fn Source.is_late(self, beat: Heartbeat) -> Bool {
  @is_retired or beat.sample.at < @watermark.at
}

// Whether this is `was`, after it has sent one more heartbeat.
pub spec fn Source.has_taken(self, was: Source, beat: Heartbeat, policy: Policy) -> Bool {
  if was.is_late(beat) or was.waiting.has(beat) { return identical(self, was) }
  identical(self, Source { ..was, watermark: @watermark, waiting: @waiting })
    and @waiting.keys() == was.waiting.keys() + [beat]
    and if was.watermark.is_beyond_horizon(beat.sample.at, policy) {
      @watermark == was.watermark
    } else {
      was.watermark.recent.size <= policy.quorum
        and @watermark == was.watermark.observed(beat.viewing.viewer, beat.sample.at, policy)
    }
}

pub fn Source.admit(edit self, take beat: Heartbeat, policy: Policy) -> Admission {
  proved require @watermark.recent.size <= policy.quorum
  claim (result == :late) == (old self).is_late(old beat)
  claim (result == :duplicate) == (result != :late and (old @waiting).has(old beat))
  claim @has_taken(old self, old beat, policy)

  if @is_retired or beat.sample.at < @watermark.at { return :late }
  if @waiting.has(beat) { return :duplicate }
  if not @watermark.is_beyond_horizon(beat.sample.at, policy) {
    @watermark.observe(beat.viewing.viewer, beat.sample.at, policy)
  }

  _ = @waiting.add(beat)
  :accepted
}

// Whether this is `was`, with its cutoff raised to `at` unless it's retired.
pub spec fn Source.is_raised(self, was: Source, at: Int) -> Bool {
  if was.is_retired { return identical(self, was) }
  identical(self, Source { ..was, watermark: @watermark })
    and @watermark.at == max(was.watermark.at, at)
    and @watermark.recent == was.watermark.recent
}

pub fn Source.expect_nothing_before(edit self, at: Instant) {
  claim @is_raised(old self, at)

  if not @is_retired { @watermark.raise_to(at) }
}

pub spec fn Source.is_retired_from(self, was: Source) -> Bool {
  identical(self, Source { ..was, is_retired: true })
}

pub fn Source.retire(edit self) {
  claim @is_retired_from(old self)

  @is_retired = true
}

// Whether this is `was` without its heartbeats from before `now`.
pub spec fn Source.is_rest_of(self, was: Source, now: Int) -> Bool {
  identical(self, Source { ..was, waiting: @waiting })
    and @waiting.keys() == time_order.since(was.waiting.keys(), now)
}

// Moves the heartbeats from before `now` to the end of `due`, in the order of arrival.
pub fn Source.move_before(edit self, now: Instant, edit due: List<Heartbeat>) {
  claim due == old due + time_order.before((old @waiting).keys(), now)
  claim @is_rest_of(old self, now)

  arrived = replace(edit @waiting, Set()).into_list()
  spec all = arrived
  for done, beat in take arrived {
    invariant due == old due + time_order.before(all[..done], now)
    invariant @waiting.keys() == time_order.since(all[..done], now)

    if beat.sample.at < now { due.push(beat) } else { _ = @waiting.add(beat) }
  }
}
