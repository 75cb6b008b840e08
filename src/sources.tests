// Runs the real main on inboxes that have sources.
import server/scenarios { run_command }
import ./scene {
  beat, complaint, counts, crowd, deliver, files_under, policy_and_totals, published, succeed, ten,
  with_machine,
}

test "no source makes another's heartbeats late, and the slowest holds the hours" with scenarios {
  with_machine(() => {
    deliver("east/1.jsonl", [beat("ann", "10:00:00"), crowd("12:00:00")])
    expect succeed("run in out --sources west,east").contains(`"accepted":4,`)
    expect succeed("status out").starts_with(`{"published_before":null,"late_before":null,`)

    deliver("west/1.jsonl", [beat("ann", "10:00:10", 10s), crowd("11:34:59")])
    expect succeed("run in out").contains(`"late":0,`) and published().is_empty()

    deliver("west/2.jsonl", [crowd("11:35:00"), beat("ann", "10:00:20", 20s), "oops\n"])
    _ = succeed("run in out")
    expect published().keys().sorted() == [ten, "late/west/2.jsonl", "rejected/west/2.jsonl"]
    expect published()[ten].contains(`"heartbeats":2,"watched_ms":10000,`)
  })
}

test "sources mirror each other, and one is added and then retired" with scenarios {
  with_machine(() => {
    deliver("west/1.jsonl", [
      crowd("10:00:00", ["ann", "bob", "cy"]),
      beat("ann", "10:00:10", 10s),
      beat("ann", "10:00:40", 40s),
      crowd("10:20:00", ["bob", "cy", "dee"], 1200s),
      beat("eve", "10:14:59.999"),
    ])
    deliver("east/1.jsonl", [
      crowd("10:00:10", ["fay", "gus", "hal"]),
      beat("ivy", "09:55:09.999"),
      "oops\n",
    ])
    expect succeed("run in out --sources west,east") == counts(accepted: 11, late: 2, rejected: 1)
    expect succeed("status out")
      == `{"published_before":"2027-01-06T09:00:00.000Z","late_before":"2027-01-06T09:55:10.000Z",`
        + `"open_sessions":0,"waiting_heartbeats":11,"finished_files":2,"reading":null,`
        + policy_and_totals(counts(accepted: 11, late: 2, rejected: 1))
        + `,"sources":[{"name":"east","late_before":"2027-01-06T09:55:10.000Z","retired":false},`
        + `{"name":"west","late_before":"2027-01-06T10:15:00.000Z","retired":false}]}`
        + "\n"

    deliver("east/2.jsonl", [
      beat("ann", "10:00:10", 10s, "paused"),
      crowd("10:20:00", ["bob", "cy", "dee"], 1200s),
    ])
    deliver("north/1.jsonl", [beat("joe", "09:55:09.999"), beat("kim", "09:55:10")])
    expect succeed("run in out --sources north") == counts(accepted: 2, duplicates: 3, late: 1)

    deliver("north/2.jsonl", [beat("kim", "09:55:20", 10s)])
    expect succeed("run in out --retire north") == counts(accepted: 1)
    retired = `{"name":"north","late_before":"2027-01-06T09:55:10.000Z","retired":true}`
    expect succeed("status out")
      == `{"published_before":"2027-01-06T09:00:00.000Z","late_before":"2027-01-06T10:15:00.000Z",`
        + `"open_sessions":7,"waiting_heartbeats":3,"finished_files":5,"reading":null,`
        + policy_and_totals(counts(accepted: 14, duplicates: 3, late: 3, rejected: 1))
        + `,"sources":[{"name":"east","late_before":"2027-01-06T10:15:00.000Z","retired":false},`
        + "{retired},"
        + `{"name":"west","late_before":"2027-01-06T10:15:00.000Z","retired":false}]}`
        + "\n"

    deliver("north/3.jsonl", [beat("kim", "12:30:00")])
    expect succeed("run in out --sources east,north,west --until 2027-01-06T12:00:00Z")
      == counts(late: 1, closed: 8)
    expect succeed("status out").contains(retired)
    expect published()[ten].contains(`"heartbeats":4,"watched_ms":40000,`)
    expect published()["late/east/1.jsonl"] == beat("ivy", "09:55:09.999")
    expect published()["late/west/1.jsonl"] == beat("eve", "10:14:59.999")

    deliver("south/1.jsonl", [beat("lee", "12:30:00")])
    expect complaint("run in out").contains("south")
  })
}

test "an unknown source can't be retired, nor the last, and the run keeps nothing" with scenarios {
  with_machine(() => {
    expect complaint("run in out --retire east").contains("has no sources")
    expect complaint("run in out --sources east --retire east").contains("no other source")
    expect files_under("out").is_empty()

    _ = succeed("run in out --sources east,west --retire west")
    before = files_under("out")
    deliver("east/1.jsonl", [crowd("10:00:00")])
    for (options, reason) in [
      ("--sources north --retire south", "south: no such source"),
      ("--sources west --retire east", "east: no other source"),
      ("--sources north --retire north --retire east", "no other source"),
    ] {
      expect complaint("run in out {options} --until 2027-01-07T00:00:00Z").contains(reason)
      expect files_under("out") == before
    }

    expect succeed("run in out --sources north --retire east --retire west").contains(`"late":0`)
    expect succeed("status out").count(`"retired":true`) == 2
  })
}

test "a source is retired before --until, which then leaves its cutoff alone" with scenarios {
  with_machine(() => {
    _ = succeed("run in out --sources east,west --retire east --until 2027-01-06T12:00:00Z")
    expect succeed("status out").ends_with(
      `"sources":[{"name":"east","late_before":null,"retired":true},`
        + `{"name":"west","late_before":"2027-01-06T12:00:00.000Z","retired":false}]}`
        + "\n"
    )
  })
}

test "each source has its own horizon" with scenarios {
  with_machine(() => {
    deliver("east/1.jsonl", [
      beat("ann", "10:00:00"),
      beat("ann", "11:00:00"),
      beat("ann", "12:00:00"),
      beat("bob", "11:54:59.999"),
    ])
    deliver("west/1.jsonl", [
      beat("cy", "10:00:00"),
      beat("dee", "11:00:00.001"),
      beat("cy", "10:00:10", 10s),
    ])
    result = run_command("run in out --sources east,west --quorum 1 --horizon 1h")
    expect result.exit_code == 0 and result.stderr.contains("1 heartbeat beyond the horizon")
    expect result.stdout == counts(accepted: 6, late: 1)
  })
}

test "a name is 1 to 64 lowercase letters, digits, hyphens or underscores" with scenarios {
  with_machine(() => {
    for names in ["", "East", "a,", ",a", "a,,b", "a/b", ".a", "é", "a".repeat(65)] {
      expect complaint("run in out --sources={names}", 2).contains("--sources")
      expect complaint("run in out --sources a,b --retire={names}", 2).contains("--retire")
    }

    expect files_under("out").is_empty()
    _ = succeed("run in out --sources=-,z_9,- --sources {"a".repeat(64)}")
    expect succeed("status out").count(`"name"`) == 3
  })
}

test "a folder that was begun without sources refuses them" with scenarios {
  with_machine(() => {
    deliver("east/1.jsonl", [crowd("10:00:00")])
    expect succeed("run in out").contains(`"lines":0,`)
    before = files_under("out")
    deliver("1.jsonl", [crowd("10:00:00")])
    expect complaint("run in out {each("--sources", "--retire")} east").contains("has no sources")
    expect files_under("out") == before
  })
}

test "a stray file or folder is named, and its run keeps nothing" with scenarios {
  with_machine(() => {
    if each(false, true) { _ = succeed("run in out --sources east") }
    before = files_under("out")
    for name in ["east/1.jsonl", "1.jsonl", "south/notes.txt"] {
      deliver(name, [crowd("10:00:00")])
    }

    expect complaint("run in out --sources east,west --until 2027-01-07T00:00:00Z")
      .contains(`no source has "in/1.jsonl", in/south.`)
    expect files_under("out") == before
  })
}

test "what's hidden or isn't a heartbeat file is ignored, at the top or in a source"
    with scenarios {
  with_machine(() => {
    for name in [".1.jsonl", "1.part", ".old/1.jsonl", "east/.1.jsonl", "east/old/1.jsonl"] {
      deliver(name, [crowd("10:00:00")])
    }

    expect succeed("run in out --sources east").contains(`"lines":0,`)
  })
}

test "a source's files are read in byte order, and a folder among them is ignored" with scenarios {
  with_machine(() => {
    deliver("east/2.jsonl", [crowd("10:00:00")])
    deliver("east/10.jsonl", [crowd("10:20:00")])
    deliver("east/old/1.jsonl", [crowd("10:30:00")])
    expect succeed("run in out --sources east") == counts(accepted: 3, late: 3)
    expect published().keys() == ["late/east/2.jsonl"]
  })
}

test "a file that changed is known by its source too" with scenarios {
  with_machine(() => {
    for name in ["east/1.jsonl", "west/1.jsonl"] { deliver(name, [crowd("10:00:00")]) }
    expect succeed("run in out --sources east,west") == counts(accepted: 3, duplicates: 3)
    deliver("west/1.jsonl", [crowd("10:00:10")])
    expect complaint("run in out").contains(`west/1.jsonl" has changed`)
  })
}
