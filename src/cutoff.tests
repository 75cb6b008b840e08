const usual = Policy { silence_ms: 100, lateness_ms: 10, quorum: 3 }

fn after(reports: [(Str, Instant)], policy: Policy = usual) -> Instant {
  var cutoff = Cutoff.new()
  for (viewer, at) in reports { cutoff.observe(viewer, at, policy) }
  cutoff.at
}

test "it trails the earliest of the last three viewers" {
  expect after([("a", 100), ("b", 300), ("c", 200)]) == 90
  expect after([("a", 100), ("b", 300), ("c", 200), ("d", 400)]) == 190
  expect after([("a", 100), ("b", 300), ("c", 200), ("a", 400)]) == 190
}

test "it doesn't move until enough viewers have been heard from" {
  expect after([("a", 100), ("b", 200), ("a", 300), ("b", 400)]) == time.min_millis
  expect after([("a", 100)], Policy { ..usual, quorum: 1 }) == 90
}

test "clocks that are far ahead don't move it, however much they send" {
  far = time.max_millis
  expect after([("a", 100), ("x", far), ("y", far), ("x", far), ("b", 200), ("z", far)]) == 190
}

test "it never goes back" {
  expect after([("a", 100), ("b", 100), ("c", 100), ("d", 95)]) == 90
}

test "the longest lateness doesn't overflow" {
  patient = Policy { ..usual, lateness_ms: Int.max_value(), quorum: 1 }
  expect after([("a", each(time.min_millis, time.max_millis))], patient) == time.min_millis
}

test "the longest lateness and horizon don't overflow together" {
  patient = Policy { ..usual, lateness_ms: Int.max_value(), horizon_ms: each(1, Int.max_value()) }
  var cutoff = Cutoff.new()
  cutoff.raise_to(0)
  expect not cutoff.is_beyond_horizon(each(time.min_millis, time.max_millis), patient)
}

test "there's a horizon only once there's a cutoff" {
  var cutoff = Cutoff.new()
  expect not cutoff.is_beyond_horizon(time.max_millis, usual)
  cutoff.raise_to(0)
  expect not cutoff.is_beyond_horizon(86_400_010, usual)
  expect cutoff.is_beyond_horizon(86_400_011, usual)
}
