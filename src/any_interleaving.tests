import ./heartbeat { Sample, Viewing }
import ./policy { Policy }

fn sent(from: Size, at: Int) -> Sent {
  viewing = Viewing { viewer: "a", title: "dune" }
  Sent { from, beat: Heartbeat { viewing, sample: Sample { at, position: 0, state: :playing } } }
}

// The claim is about the calls that return, so this shows that realistic ones do.
test "two sources' heartbeats may be swapped, though they're the same, late or far apart" {
  var start = Tracker.new(Policy { silence_ms: 100, lateness_ms: 20, quorum: 1 }, "east")
  start.add_source("west")
  _ = start.admit(0, sent(0, 100).beat)
  expect can_be_swapped(start, sent(0, each(0, 100, 500)), sent(1, each(0, 100, 500)))
}
