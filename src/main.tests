// These tests run the real main on a simulated machine.
import file_details
import system
import server/scenarios {
  CommandResult, main_host, read_file, remove_file, run_command, write_file,
}
import ./output
import ./scene {
  beat, complaint, counts, crowd, deliver, files_under, policy_and_totals, published, succeed, ten,
  with_inbox,
}

const others: [Str; 3] = ["xia", "yan", "zed"]
const next_year = "2028-01-06"

fn mode_of(path: Str) -> Int? {
  main_host().edit_disk((edit disk) => {
    with Fs, Disk, FileInfo, FileControl = edit disk {
      file_details.metadata(system.any_path(path), true)?.mode
    }
  })
}

test "a session goes on across files and runs, and is published with its hour" with scenarios {
  with_inbox([beat("ann", "10:00:00"), beat("ann", "10:00:10", 10s), crowd("10:06:00")], () => {
    expect succeed("run in out") == counts(accepted: 5)

    write_file("in/2.jsonl", beat("ann", "10:05:10", 310s) + crowd("11:34:59"))
    expect succeed("run in out").contains(`"closed_sessions":4`) and published().is_empty()

    write_file("in/3.jsonl", crowd("11:35:00"))
    _ = succeed("run in out")
    expect published().keys() == [ten]
    expect published()[ten].lines()[0]
      == `{"viewer":"ann","title":"dune","start":"2027-01-06T10:00:00.000Z",`
        + `"end":"2027-01-06T10:05:10.000Z","heartbeats":3,"watched_ms":310000,"paused_ms":0,`
        + `"seeking_ms":0,"seeks":0,"seen_ms":310000,"seen":[[0,310000]]}`
  })
}

test "a session ends at exactly the silence, and status gives the settings" with scenarios {
  lines = [
    beat("ann", "10:00:00"),
    beat("ann", "10:09:59.999", 599_999ms),
    beat("ann", "10:19:59.999", 1_199_999ms),
  ]
  with_inbox(lines, () => {
    totals = counts(accepted: 3, closed: 2)
    expect succeed("run in out --silence 10m --lateness 0s --until 2027-01-06T12:00:00Z") == totals
    expect succeed("status out")
      == `{"published_before":"2027-01-06T11:00:00.000Z","late_before":"2027-01-06T12:00:00.000Z",`
        + `"open_sessions":0,"waiting_heartbeats":0,"finished_files":1,"reading":null,`
        + `"policy":{"silence_ms":600000,"lateness_ms":0,"quorum":3,"horizon_ms":86400000},`
        + "\"totals\":{totals.trim()}}\n"
  })
}

test "a heartbeat is a duplicate however it's spelled, but not with a capital in its viewer"
    with scenarios {
  lines = [
    beat("ann", "10:00:00"),
    " \n",
    `{"viewer":"ann","title":"dune","at":"2027-01-06T12:00:00+02:00",`,
    `"position_ms":0,"state":"playing"}` + "\r\n",
    beat("ann", "10:00:00.000999", padding: 2),
    beat("Ann", "10:00:00").trim(),
  ]
  with_inbox(lines, () => {
    for ignored in [".2.jsonl", "3.jsonl.part"] { deliver(ignored, [crowd("10:00:00")]) }
    expect succeed("run in out") == counts(accepted: 2, duplicates: 2)
  })
}

test "a heartbeat for a published hour goes to the late file" with scenarios {
  with_inbox([beat("ann", "10:00:00")], () => {
    _ = succeed("run in out --until 2027-01-06T11:30:00Z")
    before = published()[ten]

    write_file("in/2.jsonl", beat("ann", "10:00:10", 10s) + "oops\n")
    expect succeed("run in out") == counts(late: 1, rejected: 1)
    expect published().size == 3 and published()[ten] == before
    expect published()["late/2.jsonl"] == beat("ann", "10:00:10", 10s)
    expect published()["rejected/2.jsonl"].starts_with(`{"line":2,`)
  })
}

// A heartbeat of this many bytes, not counting its line feed.
fn beat_of_size(size: Int, clock: Str, position: Duration) -> Text {
  shortest = beat("ann", clock, position, padding: 0).trim()
  beat("ann", clock, position, padding: size - shortest.size)
}

test "a heartbeat of 16,384 bytes is accepted, and a longer one is rejected" with scenarios {
  too_long = beat_of_size(16_385, "10:00:10", 10s)
  lines = [beat_of_size(16_384, "10:00:00", 0s), too_long, beat("ann", "10:00:20", 20s)]
  with_inbox(lines, () => {
    expect succeed("run in out --until 2027-01-06T12:00:00Z")
      == counts(accepted: 2, rejected: 1, closed: 1)
    text = too_long[..1024].replace(`"`, `\"`)
    expect published()["rejected/1.jsonl"]
      == `{"line":2,"reason":"longer than 16384 bytes","text":"` + text + `"}` + "\n"
  })
}

test "a file that's sent again under another name adds nothing" with scenarios {
  lines = [beat("ann", "10:00:00"), beat("ann", "10:00:10", 10s)]
  with_inbox(lines, () => {
    _ = succeed("run in once --until 2027-01-07T00:00:00Z")
    write_file("in/2.jsonl", lines.join(""))
    expect succeed("run in out --until 2027-01-07T00:00:00Z").contains(`"duplicates":2`)
    expect succeed("run in out").contains(`"lines":0`)
    expect published() == published("once")
  })
}

test "neither a viewer's wrong clock nor this machine's closes anything" with scenarios {
  wrong = beat("eve", "10:00:00", day: "2099-01-06")
  with_inbox([crowd("10:00:00"), wrong, crowd("10:00:10")], () => {
    first = run_command("run in out")
    expect first.exit_code == 0 and first.stderr == horizon_warning("1 heartbeat")
    expect first.stdout == counts(accepted: 7)
    scenarios.move_clock(24h * 365)
    write_file("in/2.jsonl", crowd("10:00:20"))
    expect succeed("run in out") == counts(accepted: 3)
  })
}

test "three clocks in a row that are a year ahead make nobody late" with scenarios {
  with_inbox([crowd("10:00:00"), crowd("10:00:00", others, day: next_year)], () => {
    write_file("in/2.jsonl", crowd("10:00:10"))
    expect run_command("run in out").stdout == counts(accepted: 9)
    expect published().is_empty()
  })
}

fn horizon_warning(count: Str) -> Text {
  "sessions: accepted {count} beyond the horizon. "
    + "If there's a real gap in the data, --until gets past it\n"
}

test "a heartbeat beyond the horizon is reported once, and doesn't break a row" with scenarios {
  with_inbox([crowd("10:00:00"), crowd("10:00:00", others, day: next_year)], () => {
    second = [
      beat("x", "10:00:10", 10s),
      beat("xia", "10:00:00", day: next_year),
      beat("y", "10:00:10", 10s),
      beat("yan", "10:00:10", 10s, day: next_year),
      beat("z", "10:00:10", 10s),
    ]
    write_file("in/2.jsonl", second.join(""))
    expect run_command("run in out") == CommandResult {
      stdout: counts(accepted: 10, duplicates: 1),
      stderr: horizon_warning("4 heartbeats"),
    }

    expect succeed("status out").contains(
      `"late_before":"2027-01-06T09:55:10.000Z","open_sessions":0,"waiting_heartbeats":10,`
    )
    expect complaint("run in out --horizon 1h").contains("--horizon")
    _ = succeed("run in out")
  })
}

test "a quorum counts at the horizon, and not a millisecond past it" with scenarios {
  (at, stdout, stderr) = each(
    ("11:00:00.000", counts(accepted: 6, late: 1, closed: 3), ""),
    ("11:00:00.001", counts(accepted: 7), horizon_warning("3 heartbeats")),
  )
  with_inbox([crowd("10:00:00"), crowd(at, others), beat("x", "10:00:10", 10s)], () => {
    expect run_command("run in out --horizon 1h") == CommandResult { stdout, stderr }
  })
}

test "--until gets past a gap that's longer than the horizon" with scenarios {
  with_inbox([crowd("10:00:00"), crowd("10:00:00", day: "2027-01-09")], () => {
    result = run_command("run in out --until 2027-01-09T10:00:00Z")
    expect result.exit_code == 0 and result.stderr == horizon_warning("3 heartbeats")
    expect result.stdout == counts(accepted: 6, closed: 3)
    write_file("in/2.jsonl", crowd("12:00:00", others, day: "2027-01-09"))
    expect succeed("run in out") == counts(accepted: 3, closed: 3)
  })
}

test "after a gap, --until has to be near the end of the data that's waiting" with scenarios {
  lines = [
    crowd("10:00:00"),
    crowd("10:00:00", day: "2027-01-08"),
    crowd("22:00:00", day: "2027-01-08"),
    crowd("10:00:00", day: "2027-01-09"),
    crowd("11:00:00", day: "2027-01-09"),
  ]
  with_inbox(lines, () => {
    expect run_command("run in out --until 2027-01-09T10:55:00Z") == CommandResult {
      stdout: counts(accepted: 15, closed: 12),
      stderr: horizon_warning("12 heartbeats"),
    }

    expect run_command("run in stuck --until 2027-01-08T10:00:00Z").exit_code == 0
    deliver("2.jsonl", [crowd("12:00:00", day: "2027-01-09")])
    expect succeed("run in out") == counts(accepted: 3, closed: 3)
    expect run_command("run in stuck")
      == CommandResult { stdout: counts(accepted: 3), stderr: horizon_warning("3 heartbeats") }
  })
}

test "three clocks nine hours ahead make others late, unless the horizon is shorter"
    with scenarios {
  with_inbox([crowd("10:00:00"), crowd("19:00:00", others), crowd("10:00:10")], () => {
    expect succeed("run in out") == counts(accepted: 6, late: 3, closed: 3)
    expect run_command("run in wary --horizon 1h")
      == CommandResult { stdout: counts(accepted: 9), stderr: horizon_warning("3 heartbeats") }
  })
}

test "a run that fails still says how many it accepted beyond the horizon" with scenarios {
  run_as_written()
  wrong = List.filled_by(1000, i => beat("eve", "10:00:00", 1s * i, day: next_year))
  with_inbox([crowd("10:00:00"), wrong.join("")], () => {
    write_file("in/2.jsonl/it's a folder", "")
    expect complaint("run in out --checkpoint-every 500")
      .starts_with(horizon_warning("1000 heartbeats"))
  })
}

test "an output folder keeps the settings that it was begun with" with scenarios {
  with_inbox([], () => {
    _ = succeed("run in out --silence 90s --quorum 1 --horizon 2h")
    _ = succeed("run in out")
    _ = succeed("run in out --silence 1m30s --lateness 5m --horizon 120m")
    changed = each("--silence 30m", "--lateness 0s", "--quorum 3", "--horizon 24h")
    expect complaint("run in out {changed}")
      == `sessions: "out" was begun with --silence 90s --lateness 300s --quorum 1 --horizon 7200s, `
        + "which can't be changed\n"
  })
}

test "a file that changed after it was read stops the run until it's renamed" with scenarios {
  with_inbox([beat("ann", "10:00:00")], () => {
    _ = succeed("run in out")
    longer = beat("ann", "10:00:00") + beat("ann", "10:00:10", 10s)
    write_file("in/1.jsonl", longer)
    expect complaint("run in out").contains("has changed since it was read")

    remove_file("in/1.jsonl")
    write_file("in/1b.jsonl", longer)
    expect succeed("run in out") == counts(accepted: 1, duplicates: 1)
  })
}

test "a file that was rewritten at the same size stops the run too" with scenarios {
  with_inbox([beat("ann", "10:00:00")], () => {
    _ = succeed("run in out --until 2027-01-06T12:00:00Z")
    deliver("1.jsonl", [beat("bob", "10:00:00")])
    result = run_command("run in out")
    expect result.exit_code == 1 and result.stdout == "" and result.stderr.contains("has changed")
  })
}

test "renaming a file that has grown can make heartbeats late that were counted" with scenarios {
  with_inbox([crowd("10:00:00"), crowd("10:10:00")], () => {
    expect succeed("run in out") == counts(accepted: 6)
    remove_file("in/1.jsonl")
    deliver("1b.jsonl", [crowd("10:00:00"), crowd("10:10:00"), crowd("10:10:10")])
    expect succeed("run in out") == counts(accepted: 3, duplicates: 3, late: 3)
    expect published()["late/1b.jsonl"] == crowd("10:00:00")
  })
}

test "a run doesn't start beside an hour that has no checkpoint" with scenarios {
  with_inbox([crowd("10:00:00")], () => {
    write_file("out/hours/2027-01-06T09.jsonl", "theirs\n")
    result = run_command("run in out")
    expect result.exit_code == 1 and result.stdout == "" and result.stderr.contains("no checkpoint")
  })
}

test "a run doesn't start over on the drafts of a checkpoint that's lost" with scenarios {
  with_inbox([beat("ann", "10:00:00")], () => {
    expect succeed("run in out --until 2027-01-06T10:50:00Z").contains(`"closed_sessions":1`)
    remove_file("in/1.jsonl")
    remove_file("out/work/checkpoint")
    expect complaint("run in out").contains("no checkpoint")
    expect files_under("out")["work/{ten}"].contains(`"viewer":"ann"`)
  })
}

test "a first run never removes or changes a file that it finds" with scenarios {
  lines = [beat("ann", "10:00:00"), crowd("10:10:00"), beat("bob", "10:00:00"), "oops\n"]
  with_inbox(lines, () => {
    path = each("", "work/", "work/released/")
      + each(output.folders.map(folder => "{folder}/") + [""])
      + each("notes.txt", ".hidden", "checkpoint", "1.jsonl", "2027-01-06T10.jsonl")
    write_file("out/{path}", "theirs")
    _ = run_command("run in out --until 2027-01-07T00:00:00Z")
    expect read_file("out/{path}") == "theirs"
  })
}

test "each file is as readable as the umask says, and a published one is read-only" with scenarios {
  lines = [beat("ann", "10:00:00"), crowd("11:10:00"), beat("bob", "10:00:00"), "oops\n"]
  with_inbox(lines, () => {
    umask = each(0..=0o077)
    main_host().edit_disk((edit disk) => { disk.default_umask = umask })
    _ = succeed("run in out --until 2027-01-06T11:50:00Z")
    expect published().size == 3 and files_under("out/work").size == 2
    for path, _ in files_under("out") {
      allowed = if path.starts_with("work/") { 0o666 } else { 0o444 }
      expect mode_of("out/{path}") == allowed & ~umask
    }
  })
}

test "a wrong command line changes nothing" with scenarios {
  with_inbox([], () => {
    expect complaint("run nowhere out").contains("no such file or folder")
    expect complaint("run in in").contains("inside the output folder")
    for option in [
      "--silence 0s", "--lateness -1s", "--quorum 0", "--horizon 999us", "--until 11:00",
    ] {
      expect complaint("run in out {option}", 2).contains(option.cut(' ').0)
    }

    expect files_under("out").is_empty() and files_under("in").size == 1
  })
}

test "status shows what the checkpoint holds" with scenarios {
  with_inbox([beat("ann", "10:00:00"), beat("bob", "11:20:00"), crowd("11:40:00")], () => {
    expect complaint("status out").contains("has no checkpoint")
    _ = succeed("run in out")
    expect succeed("status out")
      == `{"published_before":"2027-01-06T11:00:00.000Z","late_before":"2027-01-06T11:35:00.000Z",`
        + `"open_sessions":1,"waiting_heartbeats":3,"finished_files":1,"reading":null,`
        + policy_and_totals(counts(accepted: 5, closed: 1))
        + "}\n"
  })
}
