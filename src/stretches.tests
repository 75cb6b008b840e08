fn of(pairs: [(Position, Position)]) -> List<Stretch> {
  pairs.map(((from, to)) => Stretch { from, to })
}

test "stretches that touch or overlap are joined, in whatever order they were seen" {
  expect merged([]).is_empty()
  expect merged(of([(50, 60), (0, 10), (10, 20), (5, 8), (21, 55)])) == of([(0, 20), (21, 60)])
}

test "steady playback stays one stretch" {
  var seen = List<Stretch>()
  for from in 0..100 { add(edit seen, Stretch { from, to: from + 1 }) }
  expect seen == of([(0, 100)])
}
