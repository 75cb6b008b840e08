// One collector's heartbeats. Nothing here knows of any other source, so each has the present that
// it would have if it were the whole inbox.
must only panic explicitly

import bytes { Bytes }
import ./cutoff { Cutoff }
import ./heartbeat { Heartbeat, HeartbeatId, Instant, Speed }
import ./policy { Policy }
import ./time_order

part formats/source

// An inbox that's read without `--sources` is one source, which has this for a name.
pub const unnamed = ""

pub fn is_name(text: Str) -> Bool {
  1 <= text.size <= 64 and text.bytes.all(byte => byte is 'a'..='z' | '0'..='9' | '-' | '_')
}

pub type Source {
  pub readonly name: Text,
  pub readonly cutoff: Cutoff,
  pub readonly waiting: Map<HeartbeatId, Speed>,  // in the order of arrival
  pub readonly is_retired: Bool = false,
}

pub type Admission = accepted | duplicate | late

pub fn Source.new(name: Str, take cutoff: Cutoff) -> Source {
  Source { name, cutoff, waiting: Map() }
}

// The waiting heartbeats, in the order of arrival.
pub spec fn Source.beats(self) -> [Heartbeat] { beats_in(@waiting) }

pub spec fn beats_in(speeds: Map<HeartbeatId, Speed>) -> [Heartbeat] {
  speeds.entry_list().map(entry => entry.key.with_speed(entry.value))
}

pub spec fn Source.is_late(self, beat: Heartbeat) -> Bool {
  @is_retired or beat.sample.at < @cutoff.at
}

// Whether this is `was`, after it has sent one more heartbeat.
pub spec fn Source.has_taken(self, was: Source, beat: Heartbeat, policy: Policy) -> Bool {
  if was.is_late(beat) or was.waiting.has(beat.id()) { return identical(self, was) }
  identical(self, Source { ..was, cutoff: @cutoff, waiting: @waiting })
    and @beats() == was.beats() + [beat]
    and if was.cutoff.is_beyond_horizon(beat.sample.at, policy) {
      @cutoff == was.cutoff
    } else {
      was.cutoff.recent.size <= policy.quorum
        and @cutoff == was.cutoff.observed(beat.viewing.viewer, beat.sample.at, policy)
    }
}

pub fn Source.admit(edit self, take id: HeartbeatId, speed: Speed, policy: Policy) -> Admission {
  proved require @cutoff.recent.size <= policy.quorum
  spec beat = (old id).with_speed(speed)
  claim (result == :late) == (old self).is_late(beat)
  claim (result == :duplicate) == (result != :late and (old @waiting).has(old id))
  claim @has_taken(old self, beat, policy)

  if @is_retired or id.at < @cutoff.at { return :late }
  if @waiting.has(id) { return :duplicate }
  if not @cutoff.is_beyond_horizon(id.at, policy) {
    @cutoff.observe(id.viewing.viewer, id.at, policy)
  }

  @waiting.put(id, speed)
  :accepted
}

// Whether this is `was`, with its cutoff raised to `at` unless it's retired.
pub spec fn Source.is_raised(self, was: Source, at: Int) -> Bool {
  if was.is_retired { return identical(self, was) }
  identical(self, Source { ..was, cutoff: @cutoff })
    and @cutoff.at == max(was.cutoff.at, at)
    and @cutoff.recent == was.cutoff.recent
}

pub fn Source.expect_nothing_before(edit self, at: Instant) {
  claim @is_raised(old self, at)

  if not @is_retired { @cutoff.raise_to(at) }
}

pub spec fn Source.is_retired_from(self, was: Source) -> Bool {
  identical(self, Source { ..was, is_retired: true })
}

pub fn Source.retire(edit self) {
  claim @is_retired_from(old self)

  @is_retired = true
}

// Whether this is `was` without its heartbeats from before `now`.
pub spec fn Source.is_rest_of(self, was: Source, now: Int) -> Bool {
  identical(self, Source { ..was, waiting: @waiting })
    and @beats() == time_order.since(was.beats(), now)
}

// Moves the heartbeats from before `now` to the end of `due`, in the order of arrival.
pub fn Source.move_before(edit self, now: Instant, edit due: List<Heartbeat>) {
  claim due == old due + time_order.before((old self).beats(), now)
  claim @is_rest_of(old self, now)

  spec all = @beats()
  arrived = replace(edit @waiting, Map()).into_list()
  for done, (id, speed) in take arrived {
    invariant due == old due + time_order.before(all[..done], now)
    invariant @beats() == time_order.since(all[..done], now)

    prove all[done] == id.with_speed(speed)
    prove all[..done + 1] == all[..done] + [all[done]]
    proof filter_join(all[..done], [all[done]], beat => beat.sample.at >= now)
    prove every beat in all[..done] { beat.id() != id }
    prove not @waiting.has(id)
    if id.at < now { due.push(id.with_speed(speed)) } else { @waiting.put(id, speed) }
  }
}
