// Stops the real main while it reads sources side by side, and compares what it leaves with an
// undisturbed run's files.
import server/scenarios { check_concurrent, power_loss, read_file_bytes, remove_file, run_command }
import ./checkpoint
import ./interrupt { expect_a_rerun_to_finish, kill_at_each, kill_until, undisturbed }
import ./scene { beat, complaint, published, succeed, with_files }

// It's so long that a file of a few takes several turns.
fn long_beat(viewer: Str, clock: Str, position: Duration = 0s) -> Text {
  beat(viewer, clock, position, padding: 1500)
}

// Ann's session has a mirrored heartbeat and a tie, and each source has a line to set aside.
fn with_two_sources(scene: fn()) {
  east = [
    long_beat("bob", "10:30:00"),
    long_beat("cy", "10:00:00"),
    long_beat("ann", "10:59:50", 10s),
    long_beat("ann", "11:00:00", 20s),
    long_beat("ann", "11:20:00"),
  ]
  west = [
    long_beat("ann", "10:59:40"),
    "oops\n",
    long_beat("ann", "11:00:00", 900s),
    long_beat("ann", "11:00:00", 20s),
    long_beat("ann", "11:00:10", 910s),
  ]
  with_files([("east/1.jsonl", east.join("")), ("west/1.jsonl", west.join(""))], scene)
}

const options: Text = "--sources east,west --silence 10m --lateness 1m --quorum 1 --retire west "
  + "--until 2027-01-06T13:00:00Z"

const command: Text = "run in out {options} --checkpoint-every 2"
const most_operations = 900

fn expected_files() -> Map<Text, Text> {
  files = undisturbed(options)
  expect files.size == 4 and files.has("late/east/1.jsonl") and files.has("rejected/west/1.jsonl")
  expect files["hours/2027-01-06T11.jsonl"].contains(`"heartbeats":5,"watched_ms":30000,`)
  files
}

test "with sources, a run that's killed at any file operation is finished by the next"
    with scenarios {
  run_as_written()
  set_time_limit(300s)
  with_two_sources(() => {
    expected = expected_files()
    kill_at_each(command, most_operations)
    if each(false, true) { power_loss() }
    expect_a_rerun_to_finish(command, expected)
  })
}

test "with sources, a rerun gives the same files after a power cut or a failing disk"
    with scenarios {
  set_time_limit(300s)
  with_two_sources(() => {
    expected = expected_files()
    result = simulate(() => run_command(command))
    if result.exit_code == 0 { expect published() == expected }
    expect_a_rerun_to_finish(command, expected)
  })
}

test "with sources, two runs at once act as if one ran after the other" with scenarios {
  set_time_limit(300s)
  with_two_sources(() => check_concurrent(command, command, busy: ["another run is using"]))
}

fn files_partway() -> Int {
  saved = read_file_bytes("out/work/checkpoint") else return 0
  checkpoint.decode(saved)?.reading.size else panic("it can't be read")
}

test "files that two sources were partway through can be given up in either order" with scenarios {
  run_as_written()
  with_two_sources(() => {
    kill_until(command, first: 1, step: 10, () => files_partway() == 2)
    expect succeed("status out").contains(`"reading":"east/1.jsonl"`)
    (first, second) = each(("east/1.jsonl", "west/1.jsonl"), ("west/1.jsonl", "east/1.jsonl"))
    for name in [first, second] { remove_file("in/{name}") }
    expect complaint("{command} --abandon 1.jsonl").contains("/1.jsonl, which is gone")
    expect complaint("{command} --abandon {first}").contains("{second}, which is gone")
    _ = succeed("{command} --abandon {second}")
    expect published().has("late/east/1.jsonl") and published().has("rejected/west/1.jsonl")
  })
}
