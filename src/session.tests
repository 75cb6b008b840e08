import ./heartbeat { State }

// Each sample is a time and a position, in seconds, and a state.
fn session_of(samples: [(Int, Int, State)]) -> Session {
  all = samples.map(((at, position, state)) => {
    Sample { at: at * 1000, position: position * 1000, state }
  })

  var session = Session.new(all[0])
  for sample in all[1..] { session.extend(sample) }
  session
}

test "watching, a pause, a stall and a skip are each counted as what they are" {
  session = session_of([
    (0, 0, :playing),
    (10, 10, :paused),
    (40, 10, :playing),
    (50, 14, :playing),
    (52, 600, :playing),
    (62, 610, :playing),
  ])
  expect (session.watched_ms, session.paused_ms, session.seeking_ms) == (24_000, 36_000, 2000)
  expect session.seeks == 1 and session.heartbeats == 6
  expect session.seen == [Stretch { from: 0, to: 14_000 }, Stretch { from: 600_000, to: 610_000 }]
}

test "a scene that's replayed takes time to watch, but is seen only once" {
  session = session_of([(0, 0, :playing), (10, 10, :playing), (10, 0, :playing), (20, 10, :paused)])
  expect session.watched_ms == 20_000
  expect session.seen == [Stretch { from: 0, to: 10_000 }]
}

test "a speed holds until the next heartbeat, and what's seen stays positions in the title" {
  var session = Session.new(Sample { at: 0, position: 0, state: :playing, speed: 200 })
  session.extend(Sample { at: 10_000, position: 20_000, state: :playing, speed: 50 })
  session.extend(Sample { at: 20_000, position: 22_000, state: :playing, speed: 400 })
  expect (session.watched_ms, session.paused_ms, session.seeking_ms) == (14_000, 6000, 0)
  expect session.seen == [Stretch { from: 0, to: 22_000 }]
}
