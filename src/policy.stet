// The settings that decide which sessions there are. They never change for one output folder.
import bytes { Bytes }

pub type Positive = Int where it >= 1
pub type NotNegative = Int where it >= 0

pub data Policy {
  silence_ms: Positive,      // A session ends after this long without a heartbeat.
  lateness_ms: NotNegative,  // how far behind the others a heartbeat may arrive
  quorum: Positive,          // how many viewers have to reach a time before it's believed
}

pub Policy is Bytes
