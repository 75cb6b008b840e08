// A source's cutoff is the time before which its heartbeats are late. It comes from the heartbeats'
// own times, and never from this machine's clock.
must only panic explicitly

import bytes { Bytes }
import time
import ./heartbeat { Instant }
import ./policy { Policy }

pub data Report { viewer: Text, at: Instant }

pub type Cutoff {
  pub readonly at: Instant = time.min_millis,
  pub readonly recent: List<Report> = [],  // from the last few different viewers, oldest first
}
  // However much a viewer sends, it counts as one.
  // allow(slow-guard): there are only `quorum` of them, and each heartbeat already visits them all.
  claim every i in 0..@recent.size {
    every j in 0..i { @recent[i].viewer != @recent[j].viewer }
  }

pub Cutoff is Bytes

pub fn Cutoff.new() -> Cutoff { Cutoff {} }

// Whether a heartbeat is dated too far ahead to be observed. None is, until there's a cutoff.
pub fn Cutoff.is_beyond_horizon(self, at: Instant, policy: Policy) -> Bool {
  claim result == (@at > time.min_millis and at > @at + policy.lateness_ms + policy.horizon_ms)

  lead = at - @at
  @at > time.min_millis and lead > 0 and lead - policy.lateness_ms > policy.horizon_ms
}

pub fn Cutoff.observe(edit self, viewer: Str, at: Instant, policy: Policy) {
  proved require @recent.size <= policy.quorum
  claim @at >= old @at

  // It keeps the latest report of each of the last `quorum` different viewers.
  spec others = (old @recent).filter(report => report.viewer != viewer)
  claim @recent == others.last_items(policy.quorum - 1) + [Report { viewer, at }]

  // It moves only as far as that many different viewers have all got.
  claim if @at > old @at {
    @recent.size == policy.quorum
      and every report in @recent { report.at - policy.lateness_ms >= @at }
  }

  // And it does move that far.
  claim if @recent.size == policy.quorum {
    any report in @recent { report.at - policy.lateness_ms <= @at }
  }

  // Whatever the rule above, it never moves on one viewer's word (rule 7 in NOTES.md).
  claim if policy.quorum > 1 and @at > old @at {
    any other in old @recent {
      other.viewer != viewer and other.at - policy.lateness_ms >= @at
    }
  }

  @recent.retain(report => report.viewer != viewer)
  var reached = at
  if @recent.size >= policy.quorum { _ = @recent.remove(0) }
  for report in @recent { reached = min(reached, report.at) }
  @recent.push(Report { viewer, at })

  if @recent.size >= policy.quorum and reached - @at > policy.lateness_ms {
    @at = reached - policy.lateness_ms
  }
}

// What `observe` would leave. It's for claims, which can't call a function that edits.
pub fn Cutoff.observed(self, viewer: Str, at: Instant, policy: Policy) -> Cutoff {
  proved require @recent.size <= policy.quorum

  var next = copy self
  next.observe(viewer, at, policy)
  next
}

// Proves that whatever came before, the cutoff catches up with any `quorum` different viewers that
// it observes in a row, less the lateness. The program never runs this.
pub fn catches_up(start: Cutoff, reports: [Report], policy: Policy) -> Instant {
  proved require start.recent.size <= policy.quorum
  proved require reports.size == policy.quorum and reports.all_distinct(report => report.viewer)
  claim any report in reports { report.at - policy.lateness_ms <= result }

  var cutoff = copy start
  for done, report in reports {
    invariant cutoff.recent[cutoff.recent.size - done..] == reports[..done]
    invariant if done == policy.quorum {
      any slowest in reports { slowest.at - policy.lateness_ms <= cutoff.at }
    }

    spec earlier = cutoff.recent[..cutoff.recent.size - done]
    prove cutoff.recent == earlier + reports[..done]
    proof filter_join(earlier, reports[..done], other => other.viewer != report.viewer)
    cutoff.observe(report.viewer, report.at, policy)
  }

  cutoff.at
}

// Takes the operator's word that everything before `at` has arrived.
pub fn Cutoff.raise_to(edit self, at: Instant) {
  claim @at == max(old @at, at) and @recent == old @recent

  @at = max(@at, at)
}
