// Stops the real main in every way, and compares what it leaves with an undisturbed run's files.
import file_details
import system
import server/scenarios {
  check_concurrent, main_host, power_loss, read_file_bytes, remove_file, run_command, write_file,
}
import ./checkpoint
import ./interrupt {
  expect_a_rerun_to_finish, expect_only_whole_files, interrupt_at_each, kill_at, kill_at_each,
  kill_until, undisturbed,
}
import ./scene { beat, published, ten, with_files, with_machine }

// Ann's session crosses a file, an hour and several checkpoints. Each file has a line to set aside.
fn with_two_files(scene: fn()) {
  first = [
    beat("bob", "10:30:00"),
    beat("cy", "10:45:00"),
    beat("ann", "10:59:40"),
    "oops\n",
    beat("ann", "11:00:00", 20s),
    beat("ann", "10:59:50", 10s),
  ]
  second = [
    beat("ann", "11:00:00", 20s),
    beat("bob", "10:30:10", 10s),
    beat("ann", "11:00:10", 900s),
    beat("bob", "11:08:00"),
    beat("cy", "10:45:10", 10s),
    beat("ann", "11:08:00", 1370s),
  ]
  with_files([("1.jsonl", first.join("")), ("2.jsonl", second.join(""))], scene)
}

fn options(quorum: Int) -> Text {
  "--silence 10m --lateness 1m --quorum {quorum} --until 2027-01-06T13:00:00Z"
}

fn command_for(quorum: Int) -> Text { "run in out {options(quorum)} --checkpoint-every 2" }
const command: Text = command_for(1)

fn expected_files(quorum: Int = 1) -> Map<Text, Text> {
  files = undisturbed(options(quorum))
  expect files.size == 4
  expect files["hours/2027-01-06T11.jsonl"].contains(`"heartbeats":5,"watched_ms":490000,`)
  files
}

const most_operations = 800

test "after a kill, a power cut or a failing disk, a rerun gives the same files" with scenarios {
  set_time_limit(300s)
  with_two_files(() => {
    expected = expected_files()
    result = simulate(() => run_command(command))
    if result.exit_code == 0 { expect published() == expected }
    expect_a_rerun_to_finish(command, expected)
  })
}

test "a run that's killed at any file operation is finished by the next" with scenarios {
  set_time_limit(300s)
  with_two_files(() => {
    quorum = each(1, 2)
    expected = expected_files(quorum)
    kill_at_each(command_for(quorum), most_operations)
    expect_a_rerun_to_finish(command_for(quorum), expected)
  })
}

// After the first kill, each run is killed one operation later than the last, until one finishes.
test "the runs that recover from a kill can be killed too, or lose their power" with scenarios {
  run_as_written()  // The tests above try the same inbox with damage.
  set_time_limit(300s)
  with_two_files(() => {
    quorum = 2
    expected = expected_files(quorum)
    kill_at(command_for(quorum), each(1..=most_operations / 13) * 13)
    loses_power = each(false, true)
    var operation = 1
    while kill_at(command_for(quorum), operation) {
      if loses_power { power_loss() }
      expect_only_whole_files(expected)
      operation += 1
      expect operation < most_operations
    }

    expect_a_rerun_to_finish(command_for(quorum), expected)
  })
}

test "two runs at once act as if one ran after the other" with scenarios {
  set_time_limit(300s)
  with_two_files(() => check_concurrent(command, command, busy: ["another run is using"]))
}

// Leaves the checkpoint partway through the first file.
fn stop_partway() {
  kill_until(command, first: 1, step: 10, () => saved_place() is not none)
  expect saved_place() == "1.jsonl"
}

fn saved_place() -> Text? {
  saved = try checkpoint.decode(try read_file_bytes("out/work/checkpoint"))
  saved.reading.get("")?.name
}

test "a run that resumes partway through a file can meet any fault too" with scenarios {
  set_time_limit(300s)
  with_two_files(() => {
    expected = expected_files()
    stop_partway()
    result = simulate(() => run_command(command))
    if result.exit_code == 0 { expect published() == expected }
    expect_a_rerun_to_finish(command, expected)
  })
}

test "an interrupted file is finished before one that has since arrived ahead of it"
    with scenarios {
  with_two_files(() => {
    expected = expected_files()
    stop_partway()
    write_file("in/0.jsonl", beat("ann", "10:59:40"))
    expect run_command(command).exit_code == 0
    expect published().filter((path, _) => path != "late/0.jsonl") == expected
  })
}

test "an interrupted file that's lost stops the runs until it's abandoned" with scenarios {
  with_two_files(() => {
    stop_partway()
    remove_file("in/1.jsonl")
    refused = run_command(command + each("", " --abandon 2.jsonl"))
    expect refused.exit_code == 1 and refused.stderr.contains("1.jsonl, which is gone")

    expect run_command("{command} --abandon 1.jsonl").exit_code == 0
    expect published()[ten].contains(`"viewer":"bob"`)
    expect run_command(command).exit_code == 0
  })
}

// One version of a file. Its lines are so long that it takes several reads.
fn long_file(title: Str) -> Text {
  clocks = List.filled_by(8, i => "{(8 + i / 2).zero_pad(2)}:0{i % 2}:00")
  List.filled_by(8, i => beat("ann", clocks[i], 1m * i, title: title, padding: 2000)).join("")
}

// Overwrites the input in place, as `cp` does. With `-p`, each version may get the same time.
fn overwrite(contents: Str, keeps_time: Bool) {
  main_host().edit_disk((edit disk) => {
    disk.time += 1_000_000_000
    disk.write_file("in/1.jsonl", contents)
    with Fs, Disk, FileInfo, FileControl = edit disk {
      time = system.FileTime.from_seconds(1)
      if keeps_time { file_details.set_times("in/1.jsonl", time, time) }
    }
  })
}

test "whenever an input is overwritten, all that's kept comes from one version" with scenarios {
  run_as_written()
  set_time_limit(300s)
  (title, keeps_time) = each(("up", false), ("jaws", false), ("jaws", true), ("amelie", false))
  versions = [long_file("dune"), long_file(title)]
  with_machine(() => {
    expected = List.filled_by(2, i => {
      write_file("in{i}/1.jsonl", versions[i])
      expect run_command("run in{i} reference{i} {options(1)}").exit_code == 0
      published("reference{i}")
    })

    overwrite(versions[0], keeps_time)
    interrupt_at_each(command, most_operations, () => overwrite(versions[1], keeps_time))

    // With the version that the run had begun on, a rerun gives just that version's files.
    overwrite(versions[0], keeps_time)
    begun = if run_command(command).exit_code == 0 { 0 } else { 1 }
    overwrite(versions[begun], keeps_time)
    expect run_command(command).exit_code == 0
    expect published() == expected[begun]
  })
}
