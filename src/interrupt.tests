// Helpers that interrupt the real main at its file operations, and check what it leaves.
import sim
import server/scenarios { CommandResult, kill, power_loss, run_command }
import ./scene { files_under, published, succeed }

pub data Attempt { result: CommandResult, was_interrupted: Bool }

// Pauses a run just before that file operation, unless it ends sooner, and acts meanwhile.
pub fn interrupt_at(command: Str, operation: Int, action: concurrent fn()) -> ignorable Attempt {
  (result, acted) =
    sim.pause_at_file_operation(operation, 1m, () => run_command(command), _ => action())
  Attempt { result, was_interrupted: acted is not none }
}

// Runs the test once for each of a run's file operations, of which there are fewer than `most`.
pub fn interrupt_at_each(command: Str, most: Int, action: concurrent fn()) -> ignorable Attempt {
  operation = each(1..=most)
  attempt = interrupt_at(command, operation, action)
  if operation == most { expect not attempt.was_interrupted }  // So no operation was left out.
  attempt
}

// Returns false if the run ended sooner, which has to be with success.
pub fn kill_at(command: Str, operation: Int) -> ignorable Bool {
  was_killed(interrupt_at(command, operation, () => kill()))
}

pub fn kill_at_each(command: Str, most: Int) {
  _ = was_killed(interrupt_at_each(command, most, () => kill()))
}

fn was_killed(attempt: Attempt) -> Bool {
  expect attempt.was_interrupted or attempt.result.exit_code == 0
  attempt.was_interrupted
}

// Kills each run `step` operations later than the last, until they've got far enough.
pub fn kill_until(command: Str, first: Int, step: Int, is_far_enough: fn() -> Bool) {
  var operation = first
  while not is_far_enough() {
    expect kill_at(command, operation)
    operation += step
  }
}

// Runs into the folder "reference", and returns the files that any other run should end up with.
pub fn undisturbed(options: Str) -> Map<Text, Text> {
  _ = succeed("run in reference {options}")
  published("reference")
}

pub fn expect_only_whole_files(expected: Map<Text, Text>) {
  for path, contents in published() { expect expected.get(path) == contents }
}

// The expected hours that status says are out, or none if it has no `published_before`.
pub fn hours_said_to_be_out(expected: Map<Text, Text>) -> List<Text>? {
  (_, rest) = run_command("status out").stdout.cut_text(`"published_before":"`)
  first_not_out = "hours/{(try rest)[.."YYYY-MM-DDTHH".size]}"
  expected.keys().filter(path => path < first_not_out)
}

// What a stopped run has left is right so far, and the next ends as `undisturbed` did.
pub fn expect_a_rerun_to_finish(command: Str, expected: Map<Text, Text>) {
  expect_only_whole_files(expected)
  for hour in hours_said_to_be_out(expected) else [] { expect published().has(hour) }

  _ = succeed(command)
  power_loss()
  expect published() == expected
  expect run_command("status out") == run_command("status reference")
  expect not files_under("out/work").any((path, _) => path.ends_with(".jsonl"))
}
