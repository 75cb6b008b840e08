// Decides what a viewer did between one heartbeat and the next.
must only panic explicitly

import ./heartbeat { Sample, Speed, normal_speed }

pub type Step =
  // If this is less than the time that passed, the player stood still too.
  | played(watched_ms: Int)
  | paused
  | sought

// How far a player's position may drift from its clock. It shrinks with the time between
// heartbeats, or dragging through a title in quick, small moves would pass for playback.
fn allowed_drift(elapsed: Int) -> Int { min(elapsed / 10, 1000) }

// The same rule for claims, so that a slip in one of them shows.
spec fn is_drift(gap: Int, passed: Int) -> Bool { gap.abs() * 10 <= passed and gap.abs() <= 1000 }

// A player that has stood still for longer than this would have said so. If it hasn't, the viewer
// was away, and may have come back at any place.
const longest_stall_ms = 60_000

// How long it takes to play this much of a title, or none if that's more than an Int holds.
fn time_to_play(distance: Int, speed: Speed) -> Int? {
  distance.mul_div(normal_speed, speed, :floor)
}

pub fn between(earlier: Sample, later: Sample) -> Step {
  require earlier.at <= later.at

  spec passed = later.at - earlier.at
  spec distance = later.position - earlier.position

  // Speed has a part only in a move forward while playing.
  spec moved = if earlier.state == :playing and distance > 0 {
    distance * 100 / earlier.speed
  } else {
    distance
  }

  // Nobody watches for longer than the time that passed, or while paused, or backward.
  claim if result is :played(watched) { 0 < watched <= passed }
  claim if result is :played(_) { earlier.state == :playing and moved > 0 }

  // A jump that playback can't explain is a seek.
  claim if moved > passed + 1000 or moved * 10 > passed * 11 { result == :sought }

  // Put another way, what counts as watched could have been played in the time, with a second for
  // drift and a millisecond for rounding.
  claim if result is :played(watched) { distance * 100 < (watched + 1001) * earlier.speed }

  // Coming back further on after being away is a seek too.
  claim if earlier.state == :playing and 0 < moved < passed - 60_000 { result == :sought }

  // Real watching isn't lost, and a real pause isn't a seek.
  claim if earlier.state == :playing and 0 < moved <= passed <= moved + 60_000 {
    result is :played(watched) and moved <= watched <= moved + 1000
  }

  claim if moved == 0 { result == :paused }

  // The rest of the table in README.md, to the millisecond.
  claim if earlier.state == :playing and moved < 0 { result == :sought }
  claim if earlier.state == :playing and moved > 0 and is_drift(moved - passed, passed) {
    result is :played(watched) and watched == passed
  }

  claim if result is :played(watched) and not is_drift(moved - passed, passed) { watched == moved }
  claim if earlier.state == :paused { (result == :paused) == is_drift(moved, passed) }

  elapsed = later.at - earlier.at
  advance = later.position - earlier.position
  drift = allowed_drift(elapsed)
  if earlier.state == :paused {
    return if advance.abs() <= drift { :paused } else { :sought }
  }

  if advance < 0 { return :sought }
  needed = time_to_play(advance, earlier.speed) else return :sought
  if needed > elapsed + drift { return :sought }
  if needed == 0 { return :paused }
  if elapsed - needed > longest_stall_ms { return :sought }
  :played(if needed >= elapsed - drift { elapsed } else { needed })
}
