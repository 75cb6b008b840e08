import ./heartbeat { State }

fn step(state: State, elapsed: Int, advance: Int) -> Step {
  between(
    Sample { at: 0, position: 500_000, state },
    Sample { at: elapsed, position: 500_000 + advance, state: :playing },
  )
}

test "playback that keeps up with the clock is watched for the whole time" {
  expect step(:playing, 10_000, each(9000, 10_000, 11_000)) == :played(10_000)
  expect step(:playing, 60_000, each(59_000, 61_000)) == :played(60_000)
}

test "under ten seconds, the drift is a tenth of the time" {
  expect step(:playing, 3009, each(2709, 3309)) == :played(3009)
  expect step(:playing, 3009, 2708) == :played(2708)
  expect step(:playing, 3009, 3310) == :sought
  expect step(:paused, 3009, each(300, -300)) == :paused
  expect step(:paused, 3009, each(301, -301)) == :sought
}

test "playback that falls behind is watched only as far as it got" {
  expect step(:playing, 10_000, 8999) == :played(8999)
  expect step(:playing, 10_000, 0) == :paused
}

test "a jump forward or any move back is a seek" {
  expect step(:playing, 10_000, each(11_001, 300_000, -1)) == :sought
  expect step(:playing, 60_000, 61_001) == :sought
  expect step(:playing, each(0, 100), 500) == :sought
}

test "a viewer who comes back later and further on hasn't watched what lies between" {
  expect step(:playing, 1_200_000, each(600_000, 1_139_999)) == :sought
  expect step(:playing, 1_200_000, 1_140_000) == :played(1_140_000)
  expect step(:playing, 1_200_000, 0) == :paused
}

test "a move during a pause is a seek, even if there was time to play that far" {
  expect step(:paused, 10_000, each(10_000, 1001, -1001)) == :sought
  expect step(:paused, 10_000, each(0, 1000, -1000)) == :paused
}

test "the longest jumps don't overflow" {
  start = Sample { at: 0, position: 0, state: each(State.all) }
  end = Sample { ..start, position: Int.max_value() }
  expect between(start, end) == :sought and between(end, start) == :sought
}
