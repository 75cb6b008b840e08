// Stops the real main in every way, and compares what it leaves with an undisturbed run's files.
import sim
import server/scenarios { check_concurrent, power_loss, run_command, write_file }
import ./main
import ./scene { beat, files_under, published }

// Ann's session crosses a file, an hour and several checkpoints. Each file has a line to set aside.
fn with_inbox(scene: fn()) {
  first = [
    beat("bob", "10:30:00", 0),
    beat("cy", "10:45:00", 0),
    beat("ann", "10:59:40", 0),
    "oops\n",
    beat("ann", "11:00:00", 20),
    beat("ann", "10:59:50", 10),
  ]
  second = [
    beat("ann", "11:00:00", 20),
    beat("bob", "10:30:10", 10),
    beat("ann", "11:00:10", 900),
    beat("bob", "11:08:00", 0),
    beat("cy", "10:45:10", 10),
    beat("ann", "11:08:00", 1370),
  ]
  files: [(Str, [u8])] = [
    ("in/1.jsonl", first.join("").bytes),
    ("in/2.jsonl", second.join("").bytes),
  ]
  scenarios.run(main.main, autostart: false, files: files, scene)
}

const options = "--silence 10m --lateness 1m --quorum 1 --until 2027-01-06T13:00:00Z"
const command = "run in out {options} --checkpoint-every 2"

fn undisturbed() -> Map<Text, Text> {
  expect run_command("run in reference {options}").exit_code == 0
  files = published("reference")
  expect files.size == 4
  expect files["hours/2027-01-06T11.jsonl"].contains(`"heartbeats":5,"watched_ms":490000,`)
  files
}

fn expect_only_whole_files(expected: Map<Text, Text>) {
  for path, contents in published() { expect expected.get(path) == contents }
}

fn expect_a_rerun_to_finish(expected: Map<Text, Text>) {
  expect run_command(command).exit_code == 0
  power_loss()
  expect published() == expected
  expect not files_under("out/work").any((path, _) => path.ends_with(".jsonl"))
}

test "after a kill, a power cut or a failing disk, a rerun gives the same files" with scenarios {
  set_time_limit(300s)
  with_inbox(() => {
    expected = undisturbed()
    result = simulate(() => run_command(command))
    expect_only_whole_files(expected)
    if result.exit_code == 0 { expect published() == expected }
    expect_a_rerun_to_finish(expected)
  })
}

test "a run that's killed at any file operation is finished by the next" with scenarios {
  set_time_limit(300s)
  with_inbox(() => {
    expected = undisturbed()
    operation = each(1..=700)
    (_, killed) = sim.pause_at_file_operation(
      operation,
      1m,
      () => run_command(command),
      _ => { scenarios.kill() },
    )
    if operation == 700 { expect killed is none }  // So no operation was left out.
    expect_only_whole_files(expected)
    expect_a_rerun_to_finish(expected)
  })
}

test "two runs at once act as if one ran after the other" with scenarios {
  set_time_limit(300s)
  with_inbox(() => check_concurrent(command, command, busy: ["another run is using"]))
}
