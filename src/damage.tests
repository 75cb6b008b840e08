// Has the real main report damaged files, which are then mended, given up or remade.
// damage_restart.tests does that while runs are killed.
import server/scenarios { remove_file, run_command, write_file }
import ./interrupt { kill_until }
import ./scene {
  beat, complaint, counts, crowd, deliver, files_under, policy_and_totals, published, succeed, ten,
  with_inbox, with_machine,
}

test "an hour that was reported as damaged isn't out because it's removed" with scenarios {
  with_inbox([beat("ann", "10:00:00")], () => {
    _ = succeed("run in out --until 2027-01-06T10:50:00Z")
    right = files_under("out/work")[ten]
    write_file("out/work/{ten}", right.replace("ann", "bob"))
    expect complaint("run in out --until 2027-01-06T12:00:00Z").contains("work/{ten}\" is damaged")

    remove_file("out/work/{ten}")
    expect complaint("run in out").contains("work/{ten}")
    expect succeed("status out").contains(`"published_before":"2027-01-06T10:00:00.000Z"`)

    write_file("out/work/{ten}", right)
    _ = succeed("run in out")
    expect published()[ten] == right
    expect succeed("status out").contains(`"published_before":"2027-01-06T11:00:00.000Z"`)
  })
}

test "a run that reports damage keeps the source that it added" with scenarios {
  with_machine(() => {
    deliver("east/1.jsonl", ["10:00:00", "10:40:00"].map(at => crowd(at, ["a", "b", "c"])))
    expect succeed("run in out --sources east") == counts(accepted: 6, closed: 3)
    right = files_under("out/work")[ten]
    write_file("out/work/{ten}", "x")
    expect complaint("run in out --sources west").contains("damaged")

    write_file("out/work/{ten}", right)
    deliver("east/2.jsonl", [crowd("12:30:00", ["a", "b", "c"])])
    expect succeed("run in out") == counts(accepted: 3) and published().is_empty()

    deliver("west/1.jsonl", [beat("w", "10:41:00"), beat("w", "10:41:10", 10s)])
    expect succeed("run in out") == counts(accepted: 2)
  })
}

type Mishap =
  | draft_garbled
  | draft_emptied
  | draft_removed
  | draft_is_folder
  | hour_in_the_way
  | input_changed
  | input_is_folder

fn suffer(mishap: Mishap) {
  draft = "out/work/{ten}"
  if mishap is :draft_removed | :draft_is_folder { remove_file(draft) }
  match mishap {
    :draft_garbled => write_file(draft, files_under("out/work")[ten].replace("dune", "jaws"))
    :draft_emptied => write_file(draft, "")
    :draft_removed => {}
    :draft_is_folder => write_file("{draft}/x", "")
    :hour_in_the_way => write_file("out/{ten}", "theirs")
    :input_changed => deliver("east/1.jsonl", [])
    :input_is_folder => deliver("east/2.jsonl/x", [])
  }
}

test "whatever makes a run fail, it keeps the sources that it added" with scenarios {
  run_as_written()
  with_machine(() => {
    deliver("east/1.jsonl", [crowd("10:00:00"), crowd("10:40:00")])
    _ = succeed("run in out --sources east")
    suffer(each(Mishap.all))

    // The second run meets what the first left behind.
    for name in ["west", "north"] {
      _ = complaint("run in out --sources {name} --until 2027-01-06T15:00:00Z")
      expect succeed("status out").contains("\"name\":\"{name}\"")
    }
  })
}

test "the later hours come out once a damaged one is given up" with scenarios {
  with_machine(() => {
    write_file("in/east/1.jsonl", crowd("10:00:00") + crowd("10:40:00"))
    _ = succeed("run in out --sources east,west --until 2027-01-06T10:35:00Z")
    remove_file("in/east/1.jsonl")
    write_file("in/east/2.jsonl", crowd("12:30:00"))
    write_file("in/west/1.jsonl", beat("w", "10:41:00") + beat("w", "10:41:10", 10s))
    _ = succeed("run in out")
    expect complaint("run in out --give-up {ten}").contains("2027-01-06T10.jsonl")

    write_file("out/work/{ten}", "x")
    message = complaint("run in out")
    expect message.contains("damaged") and message.contains("--give-up {ten}")
    expect succeed("run in out --give-up {ten} --until 2027-01-06T15:00:00Z") == counts(closed: 7)
    expect succeed("status out")
      == `{"published_before":"2027-01-06T14:00:00.000Z","late_before":"2027-01-06T15:00:00.000Z",`
        + `"open_sessions":0,"waiting_heartbeats":0,"finished_files":3,"reading":null,`
        + policy_and_totals(counts(accepted: 11, closed: 10))
        + `,"sources":[{"name":"east","late_before":"2027-01-06T15:00:00.000Z","retired":false},`
        + `{"name":"west","late_before":"2027-01-06T15:00:00.000Z","retired":false}],`
        + `"given_up":["hours/2027-01-06T10.jsonl"]}`
        + "\n"
    expect published().keys() == ["hours/2027-01-06T12.jsonl"]
    expect published().values()[0].lines().size == 3
    expect files_under("out/work").keys() == ["checkpoint"]
  })
}

const eleven = "hours/2027-01-06T11.jsonl"

// Hour 9 is published, 10 is complete and has been reported as damaged, and 11 is growing. The
// scene gets the drafts' right contents.
fn with_damage(scene: fn(Map<Text, Text>)) {
  with_machine(() => {
    write_file("in/east/1.jsonl", crowd("09:00:00") + crowd("10:00:00") + crowd("11:00:00"))
    _ = succeed("run in out --sources east")
    right = files_under("out/work")
    write_file("out/work/{ten}", right[ten].replace("dune", "jaws"))
    expect complaint("run in out --until 2027-01-06T11:45:00Z").contains("{ten}\" is damaged")
    expect files_under("out/work").has(eleven)
    scene(right)
  })
}

test "with any other name, a run names it and keeps nothing" with scenarios {
  run_as_written()
  with_damage(_ => {
    if each(false, true) { write_file("out/work/{eleven}", "x") }  // No run has said so.
    before = files_under("out")
    name = each(
      eleven,
      "hours/2027-01-06T09.jsonl",
      "hours/2027-01-06T12.jsonl",
      "late/east/1.jsonl",
      "2027-01-06T10.jsonl",
      "work/{ten}",
    )
    for options in ["--give-up {name} --give-up {ten}", "--give-up {ten} --give-up {name}"] {
      expect complaint("run in out --sources west {options}")
        .contains("can't give up {name}: no run")
      expect files_under("out") == before
    }
  })
}

test "a file that has been mended can't be given up, even once it's published and taken"
    with scenarios {
  with_damage(right => {
    write_file("out/work/{ten}", right[ten])
    expect complaint("run in out --give-up {ten}").contains("{ten}: it has its right contents")
    _ = succeed("run in out")
    expect published()[ten] == right[ten]
    remove_file("out/{ten}")
    expect complaint("run in out --give-up {ten}").contains("{ten}: no run has reported it")
  })
}

test "a file stays given up though its run finds another that's damaged" with scenarios {
  with_damage(right => {
    remove_file("out/work/{eleven}")
    message = complaint("run in out --give-up {ten} --give-up {ten}")
    expect message.contains("--give-up {eleven}") and not message.contains(ten)

    write_file("out/work/{ten}", right[ten])  // It's too late for this.
    _ = succeed("run in out --give-up {eleven} --until 2027-01-06T15:00:00Z")
    before = files_under("out")
    expect before.keys().sorted() == ["hours/2027-01-06T09.jsonl", "work/checkpoint"]
    expect succeed("status out").ends_with("\"given_up\":[\"{ten}\",\"{eleven}\"]}\n")

    _ = succeed("run in out --give-up {eleven} --give-up {ten}")
    expect files_under("out") == before
  })
}

test "a source's late file is given up with the lines that it would still get" with scenarios {
  run_as_written()
  with_machine(() => {
    late = "late/east/1.jsonl"
    lines = List.filled_by(20, i => beat("ann", "09:00:00", 1s * i))
    write_file("in/east/1.jsonl", crowd("10:00:00") + lines.join("") + "oops\n")
    command = "run in out --sources east --checkpoint-every 4"
    kill_until(command, first: 50, step: 10, () => {
      run_command("status out").stdout.contains(`"reading":"east/1.jsonl"`)
    })

    remove_file("out/work/{late}")
    expect complaint(command).contains("--give-up {late}")
    _ = succeed("{command} --give-up {late}")
    expect published().keys() == ["rejected/east/1.jsonl"]
    expect succeed("status out").contains(counts(accepted: 3, late: 20, rejected: 1).trim())
  })
}

// This follows the advice on remaking a damaged file in README.md.
test "an hour is remade by the same files and --until, in the order that runs met them"
    with scenarios {
  with_machine(() => {
    history: List<(Text, Text, Text)> = [
      ("2.jsonl", crowd("10:10:00"), ""),
      ("1.jsonl", beat("ann", "10:00:00"), "--until 2027-01-06T10:20:00Z"),
      ("3.jsonl", beat("bob", "10:15:00") + crowd("11:00:00"), ""),
    ]
    for out in ["out", "remade"] {
      for (name, lines, options) in history {
        write_file("{out}-in/{name}", lines)
        _ = succeed("run {out}-in {out} {options}".trim())
      }
    }

    expect succeed("status out").contains(`"late":2,`)
    write_file("out/work/{ten}", "x")
    expect complaint("run out-in out").contains("is damaged")
    _ = succeed("run remade-in remade --until 2027-01-06T15:00:00Z")
    write_file("out/work/{ten}", published("remade")[ten])
    _ = succeed("run out-in out --until 2027-01-06T15:00:00Z")
    expect published() == published("remade")
  })
}
