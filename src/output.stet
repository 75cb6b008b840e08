// The files that the program publishes, and the lines that go in them.
import bytes { Bytes }
import json { Json }
import ./heartbeat { Instant, Position, format_instant }
import ./stretches
import ./tracker { Closed }

pub const hour_ms = 3_600_000

// An hour is known by its start. Lines that are set aside are filed under their input's name.
pub type OutputFile = hour(Instant) | late(Text) | rejected(Text)
pub OutputFile is Bytes

pub const folders: [Str; 3] = ["hours", "late", "rejected"]

pub fn OutputFile.folder(self) -> Str {
  match self {
    :hour(_) => "hours"
    :late(_) => "late"
    :rejected(_) => "rejected"
  }
}

pub fn OutputFile.name(self) -> Text {
  match self {
    :hour(start) => "{format_instant(start).first_bytes("YYYY-MM-DDTHH".size)}.jsonl"
    :late(input) | :rejected(input) => input
  }
}

pub fn start_of_hour(at: Instant) -> Instant {
  claim result <= at < result + hour_ms and result % hour_ms == 0

  at - at.floor_mod(hour_ms)
}

data SessionLine {
  viewer: Text,
  title: Text,
  start: Text,
  end: Text,
  heartbeats: Int,
  watched_ms: Int,
  paused_ms: Int,
  seeking_ms: Int,
  seeks: Int,
  seen_ms: Int,
  seen: List<(Position, Position)>,
}

SessionLine is Json

pub fn session_line(closed: Closed) -> Text {
  session = closed.session
  seen = stretches.merged(session.seen)
  json.encode(SessionLine {
    viewer: closed.viewing.viewer,
    title: closed.viewing.title,
    start: format_instant(session.start),
    end: format_instant(session.last.at),
    heartbeats: session.heartbeats,
    watched_ms: session.watched_ms,
    paused_ms: session.paused_ms,
    seeking_ms: session.seeking_ms,
    seeks: session.seeks,
    seen_ms: seen.sum(stretch => stretch.to - stretch.from),
    seen: seen.map(stretch => (stretch.from, stretch.to)),
  })
}

data RejectedLine { line: Int, reason: Text, text: Text }
RejectedLine is Json

pub fn rejected_line(number: Int, reason: Str, line: [u8]) -> Text {
  json.encode(RejectedLine { line: number, reason, text: line.utf8_lossy() })
}
