import ./job { Unwritten }

// It has an open session, and two waiting heartbeats whose order matters.
fn mid_session() -> Checkpoint {
  var checkpoint = Checkpoint.new(Policy { silence_ms: 60_000, lateness_ms: 0, quorum: 1 })
  var unwritten: Unwritten = Map()
  for (second, position) in [(0, 0), (1, 1000), (2, 2000), (2, 500)] {
    line =
      `{"viewer":"a","title":"t","state":"playing","at":"2027-01-06T10:00:0SZ","position_ms":P}`
        .replace("S", "{second}")
        .replace("P", "{position}")
    checkpoint.job.take_line("in", 1, line, edit unwritten)
  }

  checkpoint.job.close_sessions(edit unwritten)
  checkpoint.reading = Input { name: "in", lines: 4 }
  checkpoint.drafts[:late("in")] = Fingerprint { size: 3, checksum: 9 }
  checkpoint
}

test "a checkpoint reads back, with its waiting heartbeats in their order" {
  restored = decode(mid_session().encode()) else panic("it can't be read")
  expect restored == mid_session() and restored.job.tracker.open.size == 1
  expect restored.job.tracker.waiting.map(beat => beat.sample.position) == [2000, 500]
}

test "a checkpoint that's cut short or has a bit flipped is refused" {
  saved = mid_session().encode()
  for index in 0..saved.size {
    var damaged = copy saved
    damaged[index] ^= 1
    expect decode(damaged) is none and decode(saved[..index]) is none
  }
}
