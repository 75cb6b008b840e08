// Runs the real main beside other output folders, which it has to leave alone.
import file_details
import server/scenarios { main_host, read_file, remove_file, write_file }
import ./interrupt { interrupt_at, interrupt_at_each }
import ./scene { beat, crowd, files_under, published, succeed, ten, with_machine }

fn rename(from: Path, to: Path) {
  main_host().edit_disk((edit disk) => {
    with Fs, Disk, FileInfo, FileControl = edit disk {
      expect Fs.rename(:path(from), :path(to)) is :done
    }
  })
}

fn link(target: Path, at: Path) {
  main_host().edit_disk((edit disk) => {
    with Fs, Disk, FileInfo, FileControl = edit disk { file_details.make_symlink(target, at) }
  })
}

test "a run doesn't overwrite the folder that has replaced its own" with scenarios {
  run_as_written()
  with_machine(() => {
    write_file("in2/1.jsonl", beat("ann", "10:00:00") + beat("ann", "10:00:10", 10s))
    _ = succeed("run in2 new")
    remove_file("in2/1.jsonl")
    write_file("in/1.jsonl", List.filled_by(50, i => crowd("10:{i.zero_pad(2)}:00")).join(""))
    interrupt_at("run in out --checkpoint-every 1", 300, () => {
      expect read_file("out/work/checkpoint") is not none
      rename("out", "old")
      rename("new", "out")
    })

    _ = succeed("run in2 out --until 2027-01-06T12:00:00Z")
    expect published()[ten].lines().size == 1 and published()[ten].contains(`"viewer":"ann"`)
  })
}

const most_operations = 900

// Each run on these leaves hour 10 growing or publishes it, and has lines to set aside.
fn deliver_first() {
  write_file("in/east/1.jsonl", crowd("10:00:00") + crowd("10:40:00") + "oops\n")
}

fn deliver_second() {
  lines = crowd("10:50:00") + beat("ann", "10:00:00") + crowd("11:40:00") + crowd("12:20:00")
  write_file("in/east/2.jsonl", lines)
}

type Switch = replaced | relinked

test "whenever its folder is replaced or relinked, a run keeps to it" with scenarios {
  run_as_written()
  set_time_limit(300s)
  with_machine(() => {
    switch = each(Switch.all)
    own: Path = if switch == :replaced { "out" } else { "old" }
    deliver_first()
    _ = succeed("run in {own} --sources east")

    // Its files have the same names. A run that begins there is refused, for its silence.
    _ = succeed("run in new --sources east --silence 29m")
    other = files_under("new")
    deliver_second()
    _ = succeed("run in reference --sources east")
    if switch == :relinked {
      link("old", "out")
      link("new", "next")
    }

    command = "run in out --silence 30m --checkpoint-every 5"
    attempt = interrupt_at_each(command, most_operations, () => {
      if switch == :replaced {
        rename("out", "old")
        rename("new", "out")
      } else {
        rename("next", "out")
      }
    })

    if not attempt.was_interrupted { return }

    expect files_under(if switch == :replaced { "out" } else { "new" }) == other
    if attempt.result.exit_code != 0 {
      expect attempt.result.exit_code == 1
      _ = succeed("run in old")
    }

    expect published("old") == published("reference") and published("old").size == 3
    expect succeed("status old") == succeed("status reference")
  })
}

test "a link in the output folder is followed, if it stays inside" with scenarios {
  run_as_written()
  with_machine(() => {
    deliver_first()
    _ = succeed("run in out --sources east")
    linked: Path = each("out/hours", "out/work", "out/work/hours")
    rename(linked, "{linked}-real")
    link(if "{linked}" == "out/work" { "work-real" } else { "hours-real" }, linked)
    deliver_second()
    _ = succeed("run in out")
    _ = succeed("run in reference --sources east")
    expect published().values().has(published("reference")[ten])
    expect succeed("status out") == succeed("status reference")
  })
}
