import ./heartbeat { Sample }

const trusting = Policy { silence_ms: 100, lateness_ms: 20, quorum: 1 }

fn beat(viewer: Str, at: Instant, position: Int, title: Str = "dune") -> Heartbeat {
  Heartbeat { viewing: Viewing { viewer, title }, sample: Sample { at, position, state: :playing } }
}

fn summaries(sessions: [Closed]) -> List<Text> {
  sessions.map(Closed { viewing, session } => {
    "{viewing.viewer} {session.start}-{session.last.at} watched {session.watched_ms}"
  })
}

fn sessions_of(beats: [Heartbeat]) -> List<Text> {
  var tracker = Tracker.new(trusting)
  for each_beat in beats { _ = tracker.admit(0, each_beat) }
  tracker.expect_nothing_before(10_000)
  summaries(tracker.settle())
}

test "silence splits a session exactly at the limit" {
  expect sessions_of([beat("a", 0, 0), beat("a", 99, 99)]) == ["a 0-99 watched 99"]
  expect sessions_of([beat("a", 0, 0), beat("a", 100, 100)])
    == ["a 0-0 watched 0", "a 100-100 watched 0"]
}

test "each viewer and title has its own session, and they're listed by their ends" {
  expect sessions_of([beat("b", 0, 0), beat("a", 5, 0), beat("b", 7, 0, "up"), beat("b", 9, 9)])
    == ["a 5-5 watched 0", "b 7-7 watched 0", "b 0-9 watched 9"]
}

test "a heartbeat that's a little behind takes its place in time" {
  expect sessions_of([beat("a", 0, 0), beat("a", 110, 110), beat("a", 90, 90)])
    == ["a 0-110 watched 110"]
}

test "the two sides of a seek keep their order when they have the same time" {
  expect sessions_of([beat("a", 0, 50), beat("a", 10, 60), beat("a", 10, 0), beat("a", 20, 10)])
    == ["a 0-20 watched 20"]
}

test "a heartbeat that's sent again is a duplicate, and later on it's late" {
  var tracker = Tracker.new(trusting)
  expect tracker.admit(0, beat("a", 50, 0)) == :accepted
  expect tracker.admit(0, beat("b", 70, 0)) == :accepted
  _ = tracker.settle()
  expect tracker.admit(0, beat("a", 50, 0)) == :duplicate
  expect tracker.admit(0, beat("b", 71, 0)) == :accepted
  expect tracker.admit(0, beat("a", 50, 0)) == :late
}

test "a session stays open while a heartbeat that would continue it could still arrive" {
  var tracker = Tracker.new(trusting)
  _ = tracker.admit(0, beat("a", 0, 0))
  _ = tracker.admit(0, beat("b", 119, 0))
  expect tracker.settle().is_empty() and tracker.open.size == 1
  _ = tracker.admit(0, beat("b", 120, 1))
  expect summaries(tracker.settle()) == ["a 0-0 watched 0"]
}

fn Heartbeat.at_speed(self, speed: Speed) -> Heartbeat { @id().with_speed(speed) }

test "a copy with another speed is a duplicate, which changes neither the speed nor the quorum" {
  var tracker = Tracker.new(Policy { ..trusting, quorum: 2 })
  expect tracker.admit(0, beat("a", 0, 0).at_speed(200)) == :accepted
  expect tracker.admit(0, beat("a", 10, 20)) == :accepted
  before = copy tracker
  expect tracker.admit(0, beat("a", 0, 0).at_speed(each(25, 100, 400))) == :duplicate
  expect tracker == before
  tracker.expect_nothing_before(10_000)
  expect summaries(tracker.settle()) == ["a 0-10 watched 10"]
}

const east = 0
const west = 1

fn with_two_sources(policy: Policy = trusting) -> Tracker {
  var tracker = Tracker.new(policy, "west")
  tracker.add_source("east")
  tracker
}

test "the slowest source sets the cutoff, and each judges its own heartbeats" {
  var tracker = with_two_sources()
  expect tracker.admit(west, beat("a", 500, 0)) == :accepted
  expect tracker.cutoff() == time.min_millis
  expect tracker.admit(east, beat("b", 100, 0)) == :accepted
  expect tracker.admit(west, beat("b", 100, 0)) == :late
  expect tracker.cutoff() == 80 and tracker.settle().is_empty()
}

test "a mirror's heartbeat is a duplicate, and takes part in its quorum once" {
  var tracker = with_two_sources(Policy { ..trusting, quorum: 2 })
  for viewer in ["a", "b"] {
    expect tracker.admit(west, beat(viewer, 100, 0)) == :accepted
    expect tracker.admit(east, beat(viewer, 100, 0)) == :duplicate
  }

  expect tracker.cutoff() == 80 and tracker.count_waiting() == 2
  _ = tracker.admit(east, beat("c", 200, 0))
  expect tracker.admit(east, beat("a", 100, 0)) == :duplicate
  expect tracker.sources[east].cutoff.recent.map(report => report.viewer) == ["b", "c"]
}

test "a tie goes by source and then by arrival, and a mirrored heartbeat by its earliest place" {
  var tracker = with_two_sources()
  (first, second) = each((east, west), (west, east))
  sent: [List<Heartbeat>; 2] = [
    [beat("a", 0, 50), beat("a", 10, 60), beat("a", 10, 900)],
    [beat("a", 10, 0), beat("a", 10, 900), beat("a", 10, 60), beat("a", 20, 10)],
  ]
  for from in [first, second] {
    for one in sent[from] { _ = tracker.admit(from, one) }
  }

  tracker.expect_nothing_before(10_000)
  closed = tracker.settle()
  expect summaries(closed) == ["a 0-20 watched 20"] and closed[0].session.heartbeats == 5
}

test "between sources, the first by name decides the speed, whichever is read first" {
  var tracker = with_two_sources()
  (first, second) = each((east, west), (west, east))
  speeds: [Speed; 2] = [200, each(50, 400)]
  expect tracker.admit(first, beat("a", 0, 0).at_speed(speeds[first])) == :accepted
  expect tracker.admit(second, beat("a", 0, 0).at_speed(speeds[second])) == :duplicate
  expect tracker.count_waiting() == 1
  _ = tracker.admit(west, beat("a", 10, 20))
  tracker.expect_nothing_before(10_000)
  closed = tracker.settle()
  expect summaries(closed) == ["a 0-10 watched 10"] and closed[0].session.heartbeats == 2
}

test "a copy that's late in its own source has no say in the speed" {
  var tracker = with_two_sources()
  _ = tracker.admit(east, beat("b", 100, 0))
  expect tracker.admit(east, beat("a", 0, 0).at_speed(50)) == :late
  expect tracker.admit(west, beat("a", 0, 0).at_speed(200)) == :accepted
  _ = tracker.admit(west, beat("a", 10, 20))
  tracker.expect_nothing_before(10_000)
  expect summaries(tracker.settle()) == ["a 0-10 watched 10", "b 100-100 watched 0"]
}

test "a source that's added starts at the cutoff, and adding it again changes nothing" {
  var tracker = with_two_sources()
  _ = tracker.admit(east, beat("a", 100, 0))
  _ = tracker.admit(west, beat("a", 500, 0))
  for name in ["north", "west", "north"] { tracker.add_source(name) }
  expect tracker.sources.map(source => "{source.name} {source.cutoff.at}")
    == ["east 80", "north 80", "west 480"]
}
