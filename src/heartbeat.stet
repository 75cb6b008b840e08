// A heartbeat says where a viewer was in a title at one moment. This module reads one from a line.
import bytes { Bytes }
import json { Json }
import time

// Milliseconds since 1970, in the years that RFC 3339 can write.
pub type Instant = Int where time.min_millis <= it <= time.max_millis

// Milliseconds from the start of a title.
pub type Position = Int where it >= 0

// How fast a title is being played, as a percentage.
pub type Speed = Int where 25 <= it <= 400
pub const normal_speed = 100

pub type Name = Text where not it.is_empty(), "can't be empty"

pub type State = playing | paused
pub State is Json

// What a player reported, apart from whose it is.
pub data Sample { at: Instant, position: Position, state: State, speed: Speed = normal_speed }
pub Sample is Bytes

// Heartbeats can only be in the same session if they have the same Viewing.
pub data Viewing { viewer: Text, title: Text }
pub Viewing is Bytes

pub data Heartbeat { viewing: Viewing, sample: Sample }
pub Heartbeat is Bytes

// All that a heartbeat shares with its duplicates. A player that resends one stamps it with the
// speed that it has by then, so the speed is no part of this.
pub data HeartbeatId { viewing: Viewing, at: Instant, position: Position, state: State }
pub HeartbeatId is Bytes

pub fn Heartbeat.id(take self) -> HeartbeatId {
  Sample { at, position, state, .. } = @sample
  HeartbeatId { viewing: take @viewing, at, position, state }
}

pub fn HeartbeatId.with_speed(take self, speed: Speed) -> Heartbeat {
  sample = Sample { at: @at, position: @position, state: @state, speed }
  Heartbeat { viewing: take @viewing, sample }
}

// Heartbeats have the same id just when they differ in nothing but speed, and splitting one into
// its id and its speed loses nothing.
pub proof fn only_speed_is_left_out(a: Heartbeat, b: Heartbeat) {
  claim (a.id() == b.id())
    == (a.viewing == b.viewing and a.sample == Sample { ..b.sample, speed: a.sample.speed })
  claim a.id().with_speed(a.sample.speed) == a
}

pub data Invalid { reason: Text }

// A heartbeat as it's written in an input file.
data Line {
  viewer: Name,
  title: Name,
  at: Text,
  position_ms: Position,
  state: State,
  speed_percent: Speed?,
}

Line is Json

// This doesn't count the line feed.
pub const max_line_bytes = 16_384

pub fn is_too_long(line: [u8]) -> Bool { line.size > max_line_bytes }

pub fn parse(line: [u8]) -> Heartbeat {
  claim if line.size > 16_384 { fails }

  if is_too_long(line) {
    fail Invalid { reason: "longer than {max_line_bytes} bytes" }
  }

  fields = json.decode_strict<Line>(line, ignores_unknown_names: true) catch e {
    fail Invalid { reason: "{e}" }
  }

  moment = time.parse(fields.at) else fail Invalid { reason: `"at": must be an RFC 3339 time` }
  speed = fields.speed_percent else normal_speed
  Heartbeat {
    viewing: Viewing { viewer: fields.viewer, title: fields.title },
    sample: Sample { at: moment.ms(), position: fields.position_ms, state: fields.state, speed },
  }
}

pub fn format_instant(at: Instant) -> Text { time.format_ms(Moment.from_ms(at)) }
