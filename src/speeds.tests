// Runs the real main on heartbeats that give their playback speeds.
import server/scenarios { write_file }
import ./scene { beat, counts, deliver, published, succeed, ten, with_machine }

// The position is in milliseconds, and the speed is JSON.
fn beat_at(speed: Str?, viewer: Str, clock: Str, position: Int, state: Str = "playing") -> Text {
  line = beat(viewer, clock, 0, state).replace(`"position_ms":0`, "\"position_ms\":{position}")
  line.replace("}", ",\"speed_percent\":{speed else return line}}")
}

const until_noon = "--until 2027-01-06T12:00:00Z"

test "a speed may be null, missing, or from 25 to 400" with scenarios {
  with_machine(() => {
    deliver("1.jsonl", [
      beat_at("25", "ann", "10:00:00", 0),
      beat_at("400", "ann", "10:00:10", 2500),
      beat_at("null", "ann", "10:00:20", 42_500),
      beat_at(none, "ann", "10:00:30", 52_500),
      beat_at("24", "ann", "10:00:40", 62_500),
      beat_at("401", "ann", "10:00:50", 72_500),
    ])
    expect succeed("run in out") == counts(accepted: 4, rejected: 2)

    _ = succeed("run in out {until_noon}")
    expect published()[ten].contains(`"watched_ms":30000,"paused_ms":0,"seeking_ms":0,`)
  })
}

test "any other speed is rejected, even while paused, and the reason names it" with scenarios {
  with_machine(() => {
    speeds = ["0", "-100", "150.5", "1.5", `"150"`, "true", "150"]
    deliver("1.jsonl", List.filled_by(7, i => beat_at(speeds[i], "ann", "10:00:0{i}", 0, "paused")))
    expect succeed("run in out") == counts(accepted: 1, rejected: 6)
    expect published()["rejected/1.jsonl"].count(`"reason":"\"speed_percent\": `) == 6
  })
}

test "watching is time on the clock, and what's seen is positions in the title" with scenarios {
  with_machine(() => {
    deliver("1.jsonl", [
      beat_at("200", "ann", "10:00:00", 0),
      beat_at("200", "ann", "10:00:10", 20_000),
      beat_at("50", "ann", "10:00:20", 30_001),
      beat_at("50", "ann", "10:00:30", 35_001),
      beat_at(none, "ann", "10:00:40", 45_001),
      beat_at("200", "ann", "10:00:50", 55_001, "paused"),
      beat_at("200", "ann", "10:01:00", 56_501, "paused"),
    ])
    expect succeed("run in out {until_noon}") == counts(accepted: 7, closed: 1)
    expect published()[ten]
      == `{"viewer":"ann","title":"dune","start":"2027-01-06T10:00:00.000Z",`
        + `"end":"2027-01-06T10:01:00.000Z","heartbeats":7,"watched_ms":35000,"paused_ms":5000,`
        + `"seeking_ms":20000,"seeks":2,"seen_ms":45001,"seen":[[0,35001],[45001,55001]]}`
        + "\n"
  })
}

test "a heartbeat that's resent at another speed keeps its first, across runs too" with scenarios {
  with_machine(() => {
    deliver("1.jsonl", [beat_at("150", "bob", "10:00:00", 0), beat_at("75", "bob", "10:00:00", 0)])
    expect succeed("run in out") == counts(accepted: 1, duplicates: 1)

    deliver("2.jsonl", [
      beat_at(none, "bob", "10:00:00", 0),
      beat_at("150", "bob", "10:00:10", 15_000, "paused"),
    ])
    expect succeed("run in out {until_noon}") == counts(accepted: 1, duplicates: 1, closed: 1)
    expect published()[ten].contains(`"heartbeats":2,"watched_ms":10000,`)
  })
}

test "an open session keeps its speed from one run to the next" with scenarios {
  with_machine(() => {
    deliver("1.jsonl", [beat_at("125", "ann", "10:00:00", 0)])
    _ = succeed("run in out --until 2027-01-06T10:05:00Z")
    expect succeed("status out").contains(`"open_sessions":1,"waiting_heartbeats":0,`)

    deliver("2.jsonl", [beat_at(none, "ann", "10:10:00", 750_000)])
    _ = succeed("run in out {until_noon}")
    expect published()[ten].contains(`"watched_ms":600000,`)
  })
}

test "a speed holds across sources, and a late copy is late at any speed" with scenarios {
  with_machine(() => {
    deliver("east/1.jsonl", [beat_at("50", "cy", "10:00:10", 20_000)])
    deliver("west/1.jsonl", [
      beat_at("200", "cy", "10:00:00", 0),
      beat_at("50", "cy", "10:00:20", 25_000, "paused"),
    ])
    expect succeed("run in out --sources east,west {until_noon}") == counts(accepted: 3, closed: 1)
    expect published()[ten].contains(`"watched_ms":20000,`)
    expect published()[ten].contains(`"seen_ms":25000,`)

    resent = beat_at("100", "cy", "10:00:00", 0)
    deliver("west/2.jsonl", [resent, beat_at("500", "cy", "10:00:30", 25_000, "paused")])
    expect succeed("run in out") == counts(late: 1, rejected: 1)
    expect published()["late/west/2.jsonl"] == resent
  })
}

test "if sources disagree on a speed, the hour is the same whichever is read first" with scenarios {
  east = beat_at("200", "cy", "10:00:00", 0)
  west = beat_at("50", "cy", "10:00:00", 0) + beat_at(none, "cy", "10:00:10", 20_000)
  with_machine(() => {
    for (name, lines) in each([("east", east), ("west", west)], [("west", west), ("east", east)]) {
      deliver("{name}/1.jsonl", [lines])
      _ = succeed("run in out --sources east,west")
    }

    _ = succeed("run in out {until_noon}")
    expect published()[ten].contains(`"heartbeats":2,"watched_ms":10000,`)
  })
}
