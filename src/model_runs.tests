// Runs the real main on what the made-up players send, and compares it with the slow model.
import sim
import server/scenarios { power_loss, run_command, write_file }
import ./interrupt { expect_only_whole_files, kill_at }
import ./model { Expected, Line, Step, clock, expected_after, hour, lateness, silence }
import ./model_players { Event, Horizon, News, Players, Region, Run, Small }
import ./scene { files_under, published, with_machine }

fn command_for(quorum: Int, horizon: Horizon, checkpoint_every: Int?) -> Text {
  var command = "run in out --silence {silence}ms --lateness {lateness}ms --quorum {quorum}"
  if horizon != :usual { command.add(" --horizon {horizon.ms}ms") }
  if checkpoint_every is some(lines) { command.add(" --checkpoint-every {lines}") }
  command
}

fn deliver(edit steps: List<Step>, source: Str, lines: [Line]) {
  name = "{source}/{steps.size.zero_pad(3)}.jsonl".trim_prefix("/")
  write_file("in/{name}", lines.map(line => line.text()).join(""))
  steps.push(:file(source, name, lines))
}

fn expect_a_run_to_give(command: Str, expected: Expected) {
  expect run_command(command).exit_code == 0
  expect published() == expected.files
  expect run_command("status out").stdout.contains(expected.end_of_status)
}

// Each run is killed at a random file operation, and the power may then be cut. Most of the kills
// come early, where the run is still recovering from the one before.
fn kill_runs(command: Str, count: Int, expected: Expected) {
  for _ in 0..count {
    kill_at(command, 1 + Sim.below(sim.one_of([100, 200, 600])))
    if Sim.below(2) == 0 { power_loss() }
    expect_only_whole_files(expected.files)
  }
}

// Damages an hour that's growing, if there is one, and has a run report it. Returns the option that
// gives it up.
fn lose_an_hour(command: Str, edit steps: List<Step>) -> Text {
  name =
    files_under("out/work").keys().filter(path => path.starts_with("hours/")).min() else return ""
  write_file("out/work/{name}", "x")
  expect run_command(command).stderr.contains("is damaged")
  steps.push(:give_up(name))
  " --give-up {name}"
}

type Events = List<Event> where it.size <= 60

test "the files match the model's, however the work is divided or interrupted" (
  events: Events,
  quorum: Small,
  horizon: Horizon,
  checkpoint_every: Small?,
) with scenarios {
  command = command_for(quorum, horizon, checkpoint_every)
  with_machine(() => {
    var players = Players {}, steps: List<Step> = [:add("")], lines = List<Line>()
    var give_up = ""
    for event in events + [:run] {
      lines.append(players.lines_for(event, horizon))
      if event is :new_file | :run | :killed_runs(_) | :lost_hour {
        deliver(edit steps, "", replace(edit lines, []))
      }

      if event is :run | :lost_hour {
        expect_a_run_to_give(command + give_up, expected_after(steps, quorum, horizon.ms))
      }

      if event is :lost_hour { give_up = lose_an_hour(command, edit steps) }

      if event is :killed_runs(count) {
        kill_runs(command + give_up, count, expected_after(steps, quorum, horizon.ms))
      }
    }

    until = 72 * hour
    last_command = "{command} --until {clock(until)}"
    expected = expected_after(steps + [:until(until)], quorum, horizon.ms)
    kill_runs(last_command, Sim.below(3), expected)
    expect_a_run_to_give(last_command, expected)
  })
}

type Stream = List<News> where it.size <= 40

// The model takes the files in the order of their delivery, and the program by their cutoffs.
test "with sources, the files match the model's, however they interleave" (
  stream: Stream,
  quorum: Small,
  horizon: Horizon,
  checkpoint_every: Small?,
) with scenarios {
  set_time_limit(300s)
  command = command_for(quorum, horizon, checkpoint_every) + " --sources west,east"
  with_machine(() => {
    var players = Players {}, steps: List<Step> = [:add("west"), :add("east")]
    var unsent = Map.of(Region.all, region => (region, List<Line>()))
    var added = Set.of([Region.east, :west]), retired = Set<Region>(), give_up = ""
    for index, news in stream + [:run(Run { adds_north: true, until_now: true, kills: 2 })] {
      players.send(news, horizon, edit unsent)
      :run(run) = news else continue

      if run.loses_hour { players.send(:mirrored(:lost_hour), horizon, edit unsent) }
      var options = copy give_up
      if run.adds_north {
        options.add(" --sources north")
        steps.push(:add("north"))
        added.add(:north)
      }

      for region in added {
        if region == run.stalled { continue }
        lines = replace(edit unsent[region], [])
        for part in lines.chunks(run.lines_per_file) { deliver(edit steps, region.name, part) }
      }

      if run.retires is some(region)
          and added.has(region)
          and added.any(other => other != region and not retired.has(other)) {
        options.add(" --retire {region.name}")
        steps.push(:retire(region.name))
        retired.add(region)
      }

      if run.until_now {
        at = if index < stream.size { players.now } else { 72 * hour }
        options.add(" --until {clock(at)}")
        steps.push(:until(at))
      }

      expected = expected_after(steps, quorum, horizon.ms)
      kill_runs(command + options, run.kills else 0, expected)
      expect_a_run_to_give(command + options, expected)
      if run.loses_hour { give_up = lose_an_hour(command, edit steps) }
    }
  })
}
