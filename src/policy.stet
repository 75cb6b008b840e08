// The settings that decide which sessions there are. They never change for one output folder.
import bytes { Bytes }
import json { Json }

pub type Positive = Int where it >= 1
pub type NotNegative = Int where it >= 0

pub data Policy {
  silence_ms: Positive,      // A session ends after this long without a heartbeat.
  lateness_ms: NotNegative,  // how far behind the others a heartbeat may arrive
  quorum: Positive,          // how many viewers have to reach a time before it's believed
  // How far one heartbeat may move the cutoff. A checkpoint that has none gets the default.
  horizon_ms: Positive = 24 * 3_600_000,
}

pub Policy is Bytes, Json

// The settings that a command line gave.
pub data Wanted {
  silence_ms: Positive? = none,
  lateness_ms: NotNegative? = none,
  quorum: Positive? = none,
  horizon_ms: Positive? = none,
}

pub const defaults = Policy { silence_ms: 30 * 60_000, lateness_ms: 5 * 60_000, quorum: 3 }

pub fn Wanted.over(self, base: Policy) -> Policy {
  Policy {
    silence_ms: @silence_ms else base.silence_ms,
    lateness_ms: @lateness_ms else base.lateness_ms,
    quorum: @quorum else base.quorum,
    horizon_ms: @horizon_ms else base.horizon_ms,
  }
}

pub fn Policy.as_options(self) -> Text {
  silence = Duration.from_ms(@silence_ms)
  lateness = Duration.from_ms(@lateness_ms)
  horizon = Duration.from_ms(@horizon_ms)
  "--silence {silence} --lateness {lateness} --quorum {@quorum} --horizon {horizon}"
}
