// Runs the real main on heartbeats that give their playback speeds.
import server/scenarios
import ./scene { beat, counts, deliver, published, succeed, ten, with_machine }

const until_noon = "--until 2027-01-06T12:00:00Z"

test "a speed may be null, missing, or from 25 to 400" with scenarios {
  with_machine(() => {
    deliver("1.jsonl", [
      beat("ann", "10:00:00", speed: "25"),
      beat("ann", "10:00:10", 2500ms, speed: "400"),
      beat("ann", "10:00:20", 42_500ms, speed: "null"),
      beat("ann", "10:00:30", 52_500ms),
      beat("ann", "10:00:40", 62_500ms, speed: "24"),
      beat("ann", "10:00:50", 72_500ms, speed: "401"),
    ])
    expect succeed("run in out") == counts(accepted: 4, rejected: 2)

    _ = succeed("run in out {until_noon}")
    expect published()[ten].contains(`"watched_ms":30000,"paused_ms":0,"seeking_ms":0,`)
  })
}

test "any other speed is rejected, even while paused, and the reason names it" with scenarios {
  with_machine(() => {
    speeds = ["0", "-100", "150.5", "1.5", `"150"`, "true", "150"]
    lines = List.filled_by(7, i => beat("ann", "10:00:0{i}", state: "paused", speed: speeds[i]))
    deliver("1.jsonl", lines)
    expect succeed("run in out") == counts(accepted: 1, rejected: 6)
    expect published()["rejected/1.jsonl"].count(`"reason":"\"speed_percent\": `) == 6
  })
}

test "watching is time on the clock, and what's seen is positions in the title" with scenarios {
  with_machine(() => {
    deliver("1.jsonl", [
      beat("ann", "10:00:00", speed: "200"),
      beat("ann", "10:00:10", 20s, speed: "200"),
      beat("ann", "10:00:20", 30_001ms, speed: "50"),
      beat("ann", "10:00:30", 35_001ms, speed: "50"),
      beat("ann", "10:00:40", 45_001ms),
      beat("ann", "10:00:50", 55_001ms, "paused", speed: "200"),
      beat("ann", "10:01:00", 56_501ms, "paused", speed: "200"),
    ])
    expect succeed("run in out {until_noon}") == counts(accepted: 7, closed: 1)
    expect published()[ten]
      == `{"viewer":"ann","title":"dune","start":"2027-01-06T10:00:00.000Z",`
        + `"end":"2027-01-06T10:01:00.000Z","heartbeats":7,"watched_ms":35000,"paused_ms":5000,`
        + `"seeking_ms":20000,"seeks":2,"seen_ms":45001,"seen":[[0,35001],[45001,55001]]}`
        + "\n"
  })
}

test "a heartbeat that's resent at another speed keeps its first, across runs too" with scenarios {
  with_machine(() => {
    deliver("1.jsonl", [
      beat("bob", "10:00:00", speed: "150"),
      beat("bob", "10:00:00", speed: "75"),
    ])
    expect succeed("run in out") == counts(accepted: 1, duplicates: 1)

    deliver("2.jsonl", [
      beat("bob", "10:00:00"),
      beat("bob", "10:00:10", 15s, "paused", speed: "150"),
    ])
    expect succeed("run in out {until_noon}") == counts(accepted: 1, duplicates: 1, closed: 1)
    expect published()[ten].contains(`"heartbeats":2,"watched_ms":10000,`)
  })
}

test "an open session keeps its speed from one run to the next" with scenarios {
  with_machine(() => {
    deliver("1.jsonl", [beat("ann", "10:00:00", speed: "125")])
    _ = succeed("run in out --until 2027-01-06T10:05:00Z")
    expect succeed("status out").contains(`"open_sessions":1,"waiting_heartbeats":0,`)

    deliver("2.jsonl", [beat("ann", "10:10:00", 750s)])
    _ = succeed("run in out {until_noon}")
    expect published()[ten].contains(`"watched_ms":600000,`)
  })
}

test "a speed holds across sources, and a late copy is late at any speed" with scenarios {
  with_machine(() => {
    deliver("east/1.jsonl", [beat("cy", "10:00:10", 20s, speed: "50")])
    deliver("west/1.jsonl", [
      beat("cy", "10:00:00", speed: "200"),
      beat("cy", "10:00:20", 25s, "paused", speed: "50"),
    ])
    expect succeed("run in out --sources east,west {until_noon}") == counts(accepted: 3, closed: 1)
    expect published()[ten].contains(`"watched_ms":20000,`)
    expect published()[ten].contains(`"seen_ms":25000,`)

    resent = beat("cy", "10:00:00", speed: "100")
    deliver("west/2.jsonl", [resent, beat("cy", "10:00:30", 25s, "paused", speed: "500")])
    expect succeed("run in out") == counts(late: 1, rejected: 1)
    expect published()["late/west/2.jsonl"] == resent
  })
}

test "if sources disagree on a speed, the hour is the same whichever is read first" with scenarios {
  east = beat("cy", "10:00:00", speed: "200")
  west = beat("cy", "10:00:00", speed: "50") + beat("cy", "10:00:10", 20s)
  with_machine(() => {
    for (name, lines) in each([("east", east), ("west", west)], [("west", west), ("east", east)]) {
      deliver("{name}/1.jsonl", [lines])
      _ = succeed("run in out --sources east,west")
    }

    _ = succeed("run in out {until_noon}")
    expect published()[ten].contains(`"heartbeats":2,"watched_ms":10000,`)
  })
}
