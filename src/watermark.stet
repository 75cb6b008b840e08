// The time before which no more heartbeats are expected. It comes from the heartbeats' own times,
// and never from this machine's clock.
import bytes { Bytes }
import time
import ./heartbeat { Instant }
import ./policy { Policy }

pub data Report { viewer: Text, at: Instant }

pub type Watermark {
  pub readonly at: Instant = time.min_millis,
  pub readonly recent: List<Report> = [],  // from the last few different viewers, oldest first
}

pub Watermark is Bytes

pub fn Watermark.new() -> Watermark { Watermark {} }

pub fn Watermark.observe(edit self, viewer: Str, at: Instant, policy: Policy) {
  claim @at >= old @at

  // It never moves on one viewer's word: another has to have got that far too.
  claim if policy.quorum > 1 and @at > old @at {
    any other in old @recent {
      other.viewer != viewer and other.at - policy.lateness_ms >= @at
    }
  }

  claim if @at > old @at { at - policy.lateness_ms >= @at }

  // It remembers only what viewers really reported.
  claim every report in @recent {
    (old @recent).has(report) or (report.viewer == viewer and report.at == at)
  }

  @recent.retain(report => report.viewer != viewer)
  var reached = at
  if @recent.size >= policy.quorum { _ = @recent.remove(0) }
  for report in @recent { reached = min(reached, report.at) }
  @recent.push(Report { viewer, at })

  if @recent.size >= policy.quorum and reached - @at > policy.lateness_ms {
    @at = reached - policy.lateness_ms
  }
}

// Takes the operator's word that everything before `at` has arrived.
pub fn Watermark.raise_to(edit self, at: Instant) {
  claim @at == max(old @at, at)

  @at = max(@at, at)
}
