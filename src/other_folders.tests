// Runs the real main beside other output folders, which it has to leave alone.
import sim
import server/scenarios { main_host, read_file, remove_file, run_command, write_file }
import ./main
import ./scene { beat, crowd, files_under, published, succeed }

const ten = "hours/2027-01-06T10.jsonl"

fn with_machine(scene: fn()) { scenarios.run(main.main, autostart: false, scene) }

fn rename(from: Path, to: Path) {
  main_host().edit_disk((edit disk) => {
    with Fs, Disk, FileInfo, FileControl = edit disk {
      expect Fs.rename(:path(from), :path(to)) is :done
    }
  })
}

test "a run doesn't overwrite the folder that has replaced its own" with scenarios {
  run_as_written()
  with_machine(() => {
    write_file("in2/1.jsonl", beat("ann", "10:00:00", 0) + beat("ann", "10:00:10", 10))
    _ = succeed("run in2 new")
    remove_file("in2/1.jsonl")
    write_file("in/1.jsonl", List.filled_by(50, i => crowd("10:{i.zero_pad(2)}:00")).join(""))
    run = "run in out --checkpoint-every 1"
    _ = sim.pause_at_file_operation(
      300,
      1m,
      () => run_command(run),
      _ => {
        expect read_file("out/work/checkpoint") is not none
        rename("out", "old")
        rename("new", "out")
      },
    )

    _ = succeed("run in2 out --until 2027-01-06T12:00:00Z")
    expect published()[ten].lines().size == 1 and published()[ten].contains(`"viewer":"ann"`)
  })
}
