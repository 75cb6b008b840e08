// Runs the real main on inboxes that have sources.
import server/scenarios { run_command, write_file }
import ./main
import ./scene { beat, complaint, crowd, files_under, published, succeed }

fn with_machine(scene: fn()) {
  scenarios.run(main.main, autostart: false, files: [("in/.keep", "".bytes)], scene)
}

fn deliver(name: Str, lines: [Text]) { write_file("in/{name}", lines.join("")) }

const ten = "hours/2027-01-06T10.jsonl"

test "no source makes another's heartbeats late, and the slowest holds the hours" with scenarios {
  with_machine(() => {
    deliver("east/1.jsonl", [beat("ann", "10:00:00", 0), crowd("12:00:00")])
    expect succeed("run in out --sources west,east").contains(`"accepted":4,`)
    expect succeed("status out").starts_with(`{"published_before":null,"late_before":null,`)

    deliver("west/1.jsonl", [beat("ann", "10:00:10", 10), crowd("11:34:59")])
    expect succeed("run in out").contains(`"late":0,`) and published().is_empty()

    deliver("west/2.jsonl", [crowd("11:35:00"), beat("ann", "10:00:20", 20), "oops\n"])
    _ = succeed("run in out")
    expect published().keys().sorted() == [ten, "late/west/2.jsonl", "rejected/west/2.jsonl"]
    expect published()[ten].contains(`"heartbeats":2,"watched_ms":10000,`)
  })
}

test "each source has its own horizon" with scenarios {
  with_machine(() => {
    deliver("east/1.jsonl", [
      beat("ann", "10:00:00", 0),
      beat("ann", "11:00:00", 0),
      beat("ann", "12:00:00", 0),
      beat("bob", "11:54:59.999", 0),
    ])
    deliver("west/1.jsonl", [
      beat("cy", "10:00:00", 0),
      beat("dee", "11:00:00.001", 0),
      beat("cy", "10:00:10", 10),
    ])
    result = run_command("run in out --sources east,west --quorum 1 --horizon 1h")
    expect result.exit_code == 0 and result.stderr.contains("1 heartbeat beyond the horizon")
    expect result.stdout
      == `{"lines":7,"accepted":6,"duplicates":0,"late":1,"rejected":0,"closed_sessions":0}` + "\n"
  })
}

test "a name is 1 to 64 lowercase letters, digits, hyphens or underscores" with scenarios {
  with_machine(() => {
    for names in ["", "East", "a,", ",a", "a,,b", "a/b", ".a", "é", "a".repeat(65)] {
      expect complaint("run in out --sources={names}", 2).contains("--sources")
    }

    expect files_under("out").is_empty()
    _ = succeed("run in out --sources=-,z_9,- --sources {"a".repeat(64)}")
    expect succeed("status out").count(`"name"`) == 3
  })
}

test "a folder that was begun without sources refuses them" with scenarios {
  with_machine(() => {
    deliver("east/1.jsonl", [crowd("10:00:00")])
    expect succeed("run in out").contains(`"lines":0,`)
    before = files_under("out")
    deliver("1.jsonl", [crowd("10:00:00")])
    expect complaint("run in out --sources east").contains("begun without --sources")
    expect files_under("out") == before
  })
}

test "a stray file or folder is named, and its run keeps nothing" with scenarios {
  with_machine(() => {
    if each(false, true) { _ = succeed("run in out --sources east") }
    before = files_under("out")
    for name in ["east/1.jsonl", "1.jsonl", "south/notes.txt"] {
      deliver(name, [crowd("10:00:00")])
    }

    expect complaint("run in out --sources east,west --until 2027-01-07T00:00:00Z")
      .contains(`no source has "in/1.jsonl", in/south.`)
    expect files_under("out") == before
  })
}

test "what's hidden or isn't a heartbeat file is ignored, at the top or in a source"
    with scenarios {
  with_machine(() => {
    for name in [".1.jsonl", "1.part", ".old/1.jsonl", "east/.1.jsonl", "east/old/1.jsonl"] {
      deliver(name, [crowd("10:00:00")])
    }

    expect succeed("run in out --sources east").contains(`"lines":0,`)
  })
}

test "a file that changed is known by its source too" with scenarios {
  with_machine(() => {
    for name in ["east/1.jsonl", "west/1.jsonl"] { deliver(name, [crowd("10:00:00")]) }
    expect succeed("run in out --sources east,west").contains(`"accepted":3,"duplicates":3,`)
    deliver("west/1.jsonl", [crowd("10:00:10")])
    expect complaint("run in out").contains(`west/1.jsonl" has changed`)
  })
}
