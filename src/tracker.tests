import ./heartbeat { Sample }

const trusting = Policy { silence_ms: 100, lateness_ms: 20, quorum: 1 }

fn beat(viewer: Str, at: Instant, position: Int, title: Str = "dune") -> Heartbeat {
  Heartbeat { viewing: Viewing { viewer, title }, sample: Sample { at, position, state: :playing } }
}

fn summaries(sessions: [Closed]) -> List<Text> {
  sessions.map(Closed { viewing, session } => {
    "{viewing.viewer} {session.start}-{session.last.at} watched {session.watched_ms}"
  })
}

fn sessions_of(beats: [Heartbeat]) -> List<Text> {
  var tracker = Tracker.new(trusting)
  for each_beat in beats { _ = tracker.admit(each_beat) }
  tracker.expect_nothing_before(10_000)
  summaries(tracker.settle())
}

test "silence splits a session exactly at the limit" {
  expect sessions_of([beat("a", 0, 0), beat("a", 99, 99)]) == ["a 0-99 watched 99"]
  expect sessions_of([beat("a", 0, 0), beat("a", 100, 100)])
    == ["a 0-0 watched 0", "a 100-100 watched 0"]
}

test "each viewer and title has its own session, and they're listed by their ends" {
  expect sessions_of([beat("b", 0, 0), beat("a", 5, 0), beat("b", 7, 0, "up"), beat("b", 9, 9)])
    == ["a 5-5 watched 0", "b 7-7 watched 0", "b 0-9 watched 9"]
}

test "a heartbeat that's a little behind takes its place in time" {
  expect sessions_of([beat("a", 0, 0), beat("a", 110, 110), beat("a", 90, 90)])
    == ["a 0-110 watched 110"]
}

test "the two sides of a seek keep their order when they have the same time" {
  expect sessions_of([beat("a", 0, 50), beat("a", 10, 60), beat("a", 10, 0), beat("a", 20, 10)])
    == ["a 0-20 watched 20"]
}

test "a heartbeat that's sent again is a duplicate, and later on it's late" {
  var tracker = Tracker.new(trusting)
  expect tracker.admit(beat("a", 50, 0)) == :accepted
  expect tracker.admit(beat("b", 70, 0)) == :accepted
  _ = tracker.settle()
  expect tracker.admit(beat("a", 50, 0)) == :duplicate
  expect tracker.admit(beat("b", 71, 0)) == :accepted
  expect tracker.admit(beat("a", 50, 0)) == :late
}

test "a session stays open while a heartbeat that would continue it could still arrive" {
  var tracker = Tracker.new(trusting)
  _ = tracker.admit(beat("a", 0, 0))
  _ = tracker.admit(beat("b", 119, 0))
  expect tracker.settle().is_empty() and tracker.open.size == 1
  _ = tracker.admit(beat("b", 120, 1))
  expect summaries(tracker.settle()) == ["a 0-0 watched 0"]
}
