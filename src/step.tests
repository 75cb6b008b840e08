import ./heartbeat { State }

fn step(state: State, elapsed: Int, advance: Int, speed: Speed = 100) -> Step {
  between(
    Sample { at: 0, position: 500_000, state, speed },
    Sample { at: elapsed, position: 500_000 + advance, state: :playing },
  )
}

test "playback that keeps up with the clock is watched for the whole time" {
  expect step(:playing, 10_000, each(9000, 10_000, 11_000)) == :played(10_000)
  expect step(:playing, 60_000, each(59_000, 61_000)) == :played(60_000)
}

test "under ten seconds, the drift is a tenth of the time" {
  expect step(:playing, 3009, each(2709, 3309)) == :played(3009)
  expect step(:playing, 3009, 2708) == :played(2708)
  expect step(:playing, 3009, 3310) == :sought
  expect step(:paused, 3009, each(300, -300)) == :paused
  expect step(:paused, 3009, each(301, -301)) == :sought
}

test "playback that falls behind is watched only as far as it got" {
  expect step(:playing, 10_000, 8999) == :played(8999)
  expect step(:playing, 10_000, 0) == :paused
}

test "a jump forward or any move back is a seek" {
  expect step(:playing, 10_000, each(11_001, 300_000, -1)) == :sought
  expect step(:playing, 60_000, 61_001) == :sought
  expect step(:playing, each(0, 100), 500) == :sought
}

test "a viewer who comes back later and further on hasn't watched what lies between" {
  expect step(:playing, 1_200_000, each(600_000, 1_139_999)) == :sought
  expect step(:playing, 1_200_000, 1_140_000) == :played(1_140_000)
  expect step(:playing, 1_200_000, 0) == :paused
}

test "a move during a pause is a seek, even if there was time to play that far" {
  expect step(:paused, 10_000, each(10_000, 1001, -1001)) == :sought
  expect step(:paused, 10_000, each(0, 1000, -1000)) == :paused
}

test "at another speed, the drift is in time on the clock, after rounding down" {
  expect step(:playing, 10_000, each(18_000, 20_000, 22_001), speed: 200) == :played(10_000)
  expect step(:playing, 10_000, 22_002, speed: 200) == :sought
  expect step(:playing, 10_000, 17_999, speed: 200) == :played(8999)
  expect step(:playing, 10_000, each(2250, 2750), speed: 25) == :played(10_000)
  expect step(:playing, 10_000, each(2751, 10_000), speed: 25) == :sought
  expect step(:playing, 10_000, 2249, speed: 25) == :played(8996)
}

test "at another speed, the longest stall is still a minute on the clock" {
  expect step(:playing, 100_000, 160_000, speed: 400) == :played(40_000)
  expect step(:playing, 100_000, 159_999, speed: 400) == :sought
}

test "a move that takes less than a millisecond to play is no move" {
  expect step(:playing, each(0, 10_000, 1_200_000), 3, speed: 400) == :paused
  expect step(:playing, 10_000, 4, speed: 400) == :played(1)
}

test "speed has no part in a move back, or after a pause" (speed: Speed) {
  expect step(:playing, 10_000, -1, speed) == :sought
  expect step(:paused, 10_000, each(1000, -1000), speed) == :paused
  expect step(:paused, 10_000, each(1001, -1001), speed) == :sought
}

test "the longest jumps don't overflow" {
  start = Sample { at: 0, position: 0, state: each(State.all), speed: each(25, 100, 400) }
  end = Sample { ..start, position: Int.max_value() }
  expect between(start, end) == :sought and between(end, start) == :sought
}
