// Stops the real main in every way, and compares what it leaves with an undisturbed run's files.
import sim
import server/scenarios {
  check_concurrent, kill, power_loss, read_file_bytes, remove_file, run_command, write_file,
}
import ./checkpoint
import ./main
import ./scene { beat, files_under, published }

// Ann's session crosses a file, an hour and several checkpoints. Each file has a line to set aside.
fn with_inbox(scene: fn()) {
  first = [
    beat("bob", "10:30:00", 0),
    beat("cy", "10:45:00", 0),
    beat("ann", "10:59:40", 0),
    "oops\n",
    beat("ann", "11:00:00", 20),
    beat("ann", "10:59:50", 10),
  ]
  second = [
    beat("ann", "11:00:00", 20),
    beat("bob", "10:30:10", 10),
    beat("ann", "11:00:10", 900),
    beat("bob", "11:08:00", 0),
    beat("cy", "10:45:10", 10),
    beat("ann", "11:08:00", 1370),
  ]
  files: [(Str, [u8])] = [
    ("in/1.jsonl", first.join("").bytes),
    ("in/2.jsonl", second.join("").bytes),
  ]
  scenarios.run(main.main, autostart: false, files: files, scene)
}

const options = "--silence 10m --lateness 1m --quorum 1 --until 2027-01-06T13:00:00Z"
const command = "run in out {options} --checkpoint-every 2"

fn undisturbed() -> Map<Text, Text> {
  expect run_command("run in reference {options}").exit_code == 0
  files = published("reference")
  expect files.size == 4
  expect files["hours/2027-01-06T11.jsonl"].contains(`"heartbeats":5,"watched_ms":490000,`)
  files
}

const most_operations = 800

// Returns false if the run ended before that file operation.
fn kill_at(operation: Int) -> Bool {
  (_, killed) = sim.pause_at_file_operation(operation, 1m, () => run_command(command), _ => kill())
  killed is not none
}

fn expect_only_whole_files(expected: Map<Text, Text>) {
  for path, contents in published() { expect expected.get(path) == contents }

  // Status never says that an hour is out before it is.
  if run_command("status out").stdout.contains(`"published_before":"2027-01-06T12`) {
    expect published().has("hours/2027-01-06T10.jsonl")
      and published().has("hours/2027-01-06T11.jsonl")
  }
}

fn expect_a_rerun_to_finish(expected: Map<Text, Text>) {
  expect run_command(command).exit_code == 0
  power_loss()
  expect published() == expected
  expect not files_under("out/work").any((path, _) => path.ends_with(".jsonl"))
}

test "after a kill, a power cut or a failing disk, a rerun gives the same files" with scenarios {
  set_time_limit(300s)
  with_inbox(() => {
    expected = undisturbed()
    result = simulate(() => run_command(command))
    expect_only_whole_files(expected)
    if result.exit_code == 0 { expect published() == expected }
    expect_a_rerun_to_finish(expected)
  })
}

test "a run that's killed at any file operation is finished by the next" with scenarios {
  set_time_limit(300s)
  with_inbox(() => {
    expected = undisturbed()
    operation = each(1..=most_operations)
    was_killed = kill_at(operation)
    if operation == most_operations { expect not was_killed }  // So no operation was left out.
    expect_only_whole_files(expected)
    expect_a_rerun_to_finish(expected)
  })
}

test "two runs at once act as if one ran after the other" with scenarios {
  set_time_limit(300s)
  with_inbox(() => check_concurrent(command, command, busy: ["another run is using"]))
}

// Kills runs later and later, until the checkpoint is partway through the first file.
fn stop_partway() {
  for operation in 1..most_operations by 10 {
    if saved_place() is none { _ = kill_at(operation) }
  }

  expect saved_place() == "1.jsonl"
}

fn saved_place() -> Text? {
  saved = try checkpoint.decode(try read_file_bytes("out/work/checkpoint"))
  saved.reading?.name
}

test "an interrupted file is finished before one that has since arrived ahead of it"
    with scenarios {
  with_inbox(() => {
    expected = undisturbed()
    stop_partway()
    write_file("in/0.jsonl", beat("ann", "10:59:40", 0))
    expect run_command(command).exit_code == 0
    expect published().filter((path, _) => path != "late/0.jsonl") == expected
  })
}

test "an interrupted file that's lost stops the runs until it's abandoned" with scenarios {
  with_inbox(() => {
    stop_partway()
    remove_file("in/1.jsonl")
    refused = run_command(command + each("", " --abandon 2.jsonl"))
    expect refused.exit_code == 1 and refused.stderr.contains("1.jsonl, which is gone")

    expect run_command("{command} --abandon 1.jsonl").exit_code == 0
    expect published()["hours/2027-01-06T10.jsonl"].contains(`"viewer":"bob"`)
    expect run_command(command).exit_code == 0
  })
}
