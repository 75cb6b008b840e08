// Harms the drafts of the real main, and mends them or gives them up, while runs are killed and a
// reader takes what's published.
import io
import sim
import system
import server/scenarios { main_host, power_loss, read_file, remove_file, run_command, write_file }
import ./interrupt {
  hours_said_to_be_out, interrupt_at, interrupt_at_each, kill_at, kill_at_each, kill_until,
  undisturbed,
}
import ./scene { beat, files_under, published, with_inbox }

const options: Text =
  "--silence 10m --lateness 1m --quorum 1 --checkpoint-every 1 --until 2027-01-06T13:00:00Z"

const command: Text = "run in out {options}"
const most_operations = 400

table Draft | path: Str {
  ten       | "hours/2027-01-06T10.jsonl"
  late      | "late/1.jsonl"
  rejected  | "rejected/1.jsonl"
}

fn Draft.in_work(self) -> Text { "out/work/{@path}" }

type Harm = garbled | emptied | removed

// `expected` has an undisturbed run's files, and `taken` those that the reader has moved away.
type Site { expected: Map<Text, Text>, taken: Map<Text, Text> = Map() }

// Starts from a killed run whose checkpoint has all three drafts.
fn with_drafts(scene: fn(edit Site)) {
  lines = [
    beat("ann", "10:00:00"),
    beat("bob", "10:30:00"),
    beat("cy", "10:00:00"),
    "oops\n",
    beat("ann", "11:00:00"),
  ]
  with_inbox(lines, () => {
    var site = Site { expected: undisturbed(options) }
    kill_until(command, first: 50, step: 10, () => {
      run_command("status out").stdout.contains(`"lines":4,`)
    })

    expect site.expected.size == 4 and published().is_empty()
    scene(edit site)
  })
}

fn Site.harm(self, draft: Draft, harm: Harm) {
  if read_file(draft.in_work()) is not none { remove_file(draft.in_work()) }
  match harm {
    :garbled => write_file(draft.in_work(), @expected[draft.path].replace("\{", "["))
    :emptied => write_file(draft.in_work(), "")
    :removed => {}
  }
}

fn Site.put_back(self, draft: Draft) {
  @harm(draft, :removed)
  write_file(draft.in_work(), @expected[draft.path])
}

// `remove_file` also empties the file, which shows if a power cut brings back an earlier name.
fn unlink(path: Str) {
  main_host().edit_disk((edit disk) => {
    with Fs, Disk, FileInfo, FileControl = edit disk {
      (folder, some(name)) = path.cut_last('/') else panic("it's in a folder")
      parent = io.Folder.open_to_edit(system.any_path(folder))
      expect FileControl.remove_in(parent.handle, name) is :done
    }
  })
}

// The reader moves each published file away, and has had every hour that status says is out.
fn Site.take_published(edit self) {
  for path, contents in published() {
    expect @expected.get(path) == contents
    @taken[path] = contents
    unlink("out/{path}")
  }

  hours = hours_said_to_be_out(@expected) else panic("no hour is out")
  for hour in hours { expect @taken.has(hour) }
}

// Putting back what the runs name is enough for the reader to get every file.
fn Site.expect_to_be_mended(edit self) {
  for _ in 0..=Draft.all.size {
    result = run_command(command)
    @take_published()
    if result.exit_code == 0 {
      expect @taken == @expected and files_under("out").keys() == ["work/checkpoint"]
      expect run_command("status out") == run_command("status reference")
      return
    }

    expect result.exit_code == 1
    for draft in Draft.all {
      if result.stderr.contains(draft.in_work()) {
        expect not @taken.has(draft.path)
        @put_back(draft)
      }
    }
  }

  panic("the runs still fail")
}

type Step = harm(Draft, Harm) | put_back(Draft) | run | killed_run(loses_power: Bool)
type Steps = List<Step> where it.size <= 20

test "a draft that was called damaged is named until it's put back, and is never lost" (
  first: Draft,
  damage: Harm,
  wrong_cure: Harm,
  steps: Steps,
) with scenarios {
  set_time_limit(300s)
  with_drafts((edit site) => {
    var reported = Set<Draft>(), owed = Set<Draft>()
    start: List<Step> = [:harm(first, damage), :run, :harm(first, wrong_cure), :run]
    for step in start + steps + [:run] {
      match step {
        :harm(draft, _) | :put_back(draft) if site.taken.has(draft.path) => {}
        // If a run was killed as it was about to publish this, that would look just like its
        // rename.
        :harm(draft, :removed) if not reported.has(draft) and owed.is_empty() => {}
        :harm(draft, harm) => site.harm(draft, harm)
        :put_back(draft) => {
          site.put_back(draft)
          owed.swap_remove(draft)
        }
        :killed_run(loses_power) => {
          interrupt_at(command, 1 + Sim.below(most_operations), () => scenarios.kill())
          if loses_power { power_loss() }
        }
        :run => {
          result = run_command(command)
          for draft in owed {
            expect result.exit_code == 1 and result.stderr.contains(draft.in_work())
          }

          owed.extend(
            Draft.all.filter(draft => result.stderr.contains("{draft.in_work()}\" is damaged"))
          )
          reported.add_all(owed)
        }
      }

      site.take_published()
    }

    site.expect_to_be_mended()
  })
}

test "after any kill, a mended draft that's removed is told from one that's published"
    with scenarios {
  run_as_written()
  set_time_limit(300s)
  with_drafts((edit site) => {
    // An emptied draft is noticed while it's still growing, and a garbled one once it's complete.
    harm = each(Harm.emptied, Harm.garbled)
    for draft in Draft.all { site.harm(draft, harm) }
    expect run_command(command).stderr.contains("is damaged")
    for draft in Draft.all { site.put_back(draft) }

    kill_at_each(command, most_operations)
    site.take_published()
    for draft in Draft.all { site.harm(draft, :removed) }
    site.expect_to_be_mended()
  })
}

test "drafts that are removed at any moment of a run aren't taken as published" with scenarios {
  run_as_written()
  set_time_limit(300s)
  with_drafts((edit site) => {
    interrupt_at_each(command, most_operations, () => {
      for draft in Draft.all { site.harm(draft, :removed) }
    })

    site.take_published()
    site.expect_to_be_mended()
  })
}

// Harms these drafts, and runs until all of them have been named. Returns the command that gives
// them up, and from then on expects every other file.
fn Site.lose(edit self, lost: [Draft], harm: Harm) -> Text {
  for draft in lost { @harm(draft, harm) }
  expect run_command(command).exit_code == 1
  message = run_command(command).stderr
  expect lost.all(draft => message.contains(draft.in_work()))

  @expected.retain((path, _) => not lost.any(draft => draft.path == path))
  command + lost.map(draft => " --give-up {draft.path}").join("")
}

fn Site.expect_only_to_lose(edit self, lost: [Draft]) {
  @take_published()
  expect @taken == @expected and files_under("out").keys() == ["work/checkpoint"]
  names = lost.map(draft => "\"{draft.path}\"").sorted().join(",")
  expect run_command("status out").stdout
    == run_command("status reference").stdout.replace("}\n", ",\"given_up\":[{names}]}\n")
}

type Drafts = List<Draft> where 1 <= it.size <= 3

test "giving up any damaged files gets the rest out, however often that run is killed" (
  drafts: Drafts,
  harm: Harm,
  power_losses: List<Bool>,
) with scenarios {
  set_time_limit(300s)
  with_drafts((edit site) => {
    giving_up = site.lose(drafts, harm)
    for loses_power in power_losses.first_items(4) {
      kill_at(giving_up, 1 + Sim.below(most_operations))
      if loses_power { power_loss() }
      site.take_published()
    }

    expect run_command(giving_up).exit_code == 0
    site.expect_only_to_lose(Set.of(drafts).keys())
  })
}

test "a run that gives up a file can be killed at any file operation" with scenarios {
  run_as_written()
  set_time_limit(300s)
  with_drafts((edit site) => {
    (draft, harm) = each((Draft.ten, Harm.garbled), (Draft.late, Harm.removed))
    giving_up = site.lose([draft], harm)
    kill_at_each(giving_up, most_operations)
    site.take_published()

    // Once status lists it, no run needs to be told again.
    is_given_up = run_command("status out").stdout.contains("given_up")
    expect run_command(if is_given_up { command } else { giving_up }).exit_code == 0
    site.expect_only_to_lose([draft])
  })
}

test "a power cut doesn't bring back a mended draft that a killed run published" with scenarios {
  run_as_written()
  set_time_limit(300s)
  with_drafts((edit site) => {
    site.harm(:ten, :garbled)
    expect run_command(command).stderr.contains("is damaged")
    site.put_back(:ten)

    kill_at_each(command, most_operations)
    expect run_command(command).exit_code == 0
    power_loss()
    site.expect_to_be_mended()
  })
}

test "a file that's put where a released draft was isn't taken for it" with scenarios {
  run_as_written()
  set_time_limit(300s)
  with_drafts((edit site) => {
    site.harm(:ten, :garbled)
    expect run_command(command).stderr.contains("is damaged")
    site.put_back(:ten)
    kill_until(command, first: 10, step: 5, () => {
      read_file("out/work/released/{Draft.ten.path}") is not none
    })

    site.harm(:ten, :garbled)
    kill_at_each(command, most_operations * 3 / 4)
    site.take_published()
    expect run_command(command).exit_code == 0
    site.expect_to_be_mended()
  })
}
