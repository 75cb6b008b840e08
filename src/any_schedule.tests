import ./heartbeat { Sample }
import ./policy { Policy }

fn beat(viewer: Str, at: Instant, position: Int, from: Size = 0) -> Event {
  :beat(from, Heartbeat {
    viewing: Viewing { viewer, title: "dune" },
    sample: Sample { at, position, state: :playing },
  })
}

// The claim is about the calls that return, so this shows that a realistic one does.
test "a checkpoint may fall between a tie, a silence, a duplicate or a late heartbeat" {
  var events = List<Event>()
  for event in [
    beat("a", 0, 50),
    beat("a", 10, 60),
    beat("b", 15, 0),
    beat("a", 10, 0),
    beat("a", 10, 60),
    beat("b", 114, 99),
    beat("a", 110, 100),
    beat("c", 5, 0),
    :until(300),
  ] {
    events.extend([event, :checkpoint])
  }

  start = Tracker.new(Policy { silence_ms: 100, lateness_ms: 20, quorum: each(1, 2) })
  expect makes_no_difference(start, events)
}

test "a checkpoint may fall between what several sources send" {
  var events = List<Event>()
  for event in [
    beat("a", 0, 50),
    beat("a", 30, 60),
    :add_source("east"),
    beat("a", 30, 0),
    beat("a", 30, 60),
    beat("a", 5, 0),
    beat("b", 200, 0, from: 1),
    beat("a", 140, 0),
    :retire(["east"]),
    beat("a", 300, 0),
    :until(400),
  ] {
    events.extend([event, :checkpoint])
  }

  start = Tracker.new(Policy { silence_ms: 100, lateness_ms: 20, quorum: each(1, 2) }, "west")
  expect makes_no_difference(start, events)
}
