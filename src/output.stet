// The files that the program publishes, and the lines that go in them.
import bytes { Bytes }
import json { Json }
import ./heartbeat { Instant, Position, format_instant }
import ./stretches
import ./tracker { Closed }

pub const hour_ms = 3_600_000

// An hour is known by its start. Lines that are set aside are filed under their input's name.
pub type OutputFile = hour(Instant) | late(Text) | rejected(Text)
pub OutputFile is Bytes

pub const folders: [Str; 3] = ["hours", "late", "rejected"]

pub fn OutputFile.folder(self) -> Str {
  match self {
    :hour(_) => "hours"
    :late(_) => "late"
    :rejected(_) => "rejected"
  }
}

pub fn OutputFile.name(self) -> Text {
  match self {
    :hour(start) => "{format_instant(start).first_bytes("YYYY-MM-DDTHH".size)}.jsonl"
    :late(input) | :rejected(input) => input
  }
}

// Where it's published, which is how `--give-up` and `status` name it.
pub fn OutputFile.path(self) -> Text { "{@folder()}/{@name()}" }

pub fn start_of_hour(at: Instant) -> Instant {
  claim result <= at < result + hour_ms and result % hour_ms == 0

  at - at.floor_mod(hour_ms)
}

data SessionLine {
  viewer: Text,
  title: Text,
  start: Text,
  end: Text,
  heartbeats: Int,
  watched_ms: Int,
  paused_ms: Int,
  seeking_ms: Int,
  seeks: Int,
  seen_ms: Int,
  seen: List<(Position, Position)>,
}

SessionLine is Json

// What a reader of the line is told of the session.
spec fn SessionLine.describes(self, closed: Closed) -> Bool {
  session = closed.session
  @viewer == closed.viewing.viewer
    and @title == closed.viewing.title
    and @start == format_instant(session.start)
    and @end == format_instant(session.last.at)
    and @heartbeats == session.heartbeats
    and @seeks == session.seeks
    and @watched_ms == session.watched_ms
    and @paused_ms == session.paused_ms
    and @seeking_ms == session.seeking_ms
}

pub fn session_line(closed: Closed) -> Text {
  claim json.try_decode<SessionLine>(result) == SessionLine.of(closed)
  claim not result.has('\n')

  json.encode(SessionLine.of(closed))
}

fn SessionLine.of(closed: Closed) -> SessionLine {
  claim result.describes(closed)

  // `seen` has just the milliseconds of the title that were played, in order, and none of them
  // twice.
  claim every position: Int {
    (any (from, to) in result.seen { from <= position < to })
      == stretches.covers(closed.session.seen, position)
  }

  claim every (from, to) in result.seen { from < to }
  claim every i in 1..result.seen.size { result.seen[i - 1].1 < result.seen[i].0 }

  // `seen_ms` is how many of those there are.
  claim result.seen_ms == stretches.covered_ms(closed.session.seen, Int.max_value())

  session = closed.session
  seen = stretches.merged(session.seen)
  proof stretches.lengths_add_up(seen, session.seen, Int.max_value())
  SessionLine {
    viewer: closed.viewing.viewer,
    title: closed.viewing.title,
    start: format_instant(session.start),
    end: format_instant(session.last.at),
    heartbeats: session.heartbeats,
    watched_ms: session.watched_ms,
    paused_ms: session.paused_ms,
    seeking_ms: session.seeking_ms,
    seeks: session.seeks,
    seen_ms: seen.sum(stretch => stretch.to - stretch.from),
    seen: seen.map(stretch => (stretch.from, stretch.to)),
  }
}

const excerpt_bytes = 1024  // how much is kept of a line that's too long

data RejectedLine { line: Int, reason: Text, text: Text }
RejectedLine is Json

pub fn rejected_line(number: Int, reason: Str, line: [u8]) -> Text {
  claim json.try_decode<RejectedLine>(result) is some(written)
    and written.line == number
    and written.reason == reason
    and written.text == (if line.size > 16_384 { line[..1024] } else { line }).utf8_lossy()

  claim not result.has('\n')

  shown = if heartbeat.is_too_long(line) { line[..excerpt_bytes] } else { line }
  json.encode(RejectedLine { line: number, reason, text: shown.utf8_lossy() })
}
