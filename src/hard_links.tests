// Copies output folders by hard links, as `cp -al` does, and compares them with full copies.
import file_details
import io
import system { FakeDisk }
import ./batch { Request }
import ./policy { Wanted }
import ./scene { beat }

with Fs, Disk, FileInfo, FileControl = FakeDisk.new()

fn request() -> Request {
  Request {
    wanted: Wanted { silence_ms: 60_000, lateness_ms: 0, quorum: 1 },
    sources: [],
    retire: [],
    until: none,
    checkpoint_every: none,
    abandon: none,
    give_up: [],
  }
}

// Makes an inbox of its own, with a new viewer's heartbeat, this many minutes after 10:00.
fn inbox_at(number: Int, minutes: Int) -> Path {
  clock = "{10 + minutes / 60}:{(minutes % 60).zero_pad(2)}:00"
  Fs.write_file("in{number}/{number}.jsonl", beat("viewer {number}", clock))
  "in{number}"
}

fn copy_folder(from: Path, to: Path, by_links: Bool) {
  io.make_folders(to)
  for entry in io.walk(from, _ => true) {
    target = to.inside(entry.name) else panic("it's below the folder")
    if entry.stat.kind == :folder {
      io.make_folders(target)
    } else if by_links {
      file_details.make_hard_link(entry.path, target)
    } else {
      io.copy_file(entry.path, target)
    }
  }
}

// Each file's name, contents and mode.
fn files_in(top: Path) -> List<(Text, Text, Int?)> {
  io.walk(top, _ => true).filter(entry => entry.stat.kind == :file).map(entry => {
    (entry.name, io.read(entry.path).utf8_lossy(), file_details.metadata(entry.path, true)?.mode)
  })
}

// Each picks a folder, and a run's heartbeat comes this many minutes after that folder's last.
type Step = snapshot(u8) | run(u8, Wait)
type Wait = Int where 0 <= it <= 50
type Steps = List<Step> where it.size <= 12

test "folders that share files go on as full copies would, in any order" (
  steps: Steps,
  is_root: Bool,
) {
  Fs.ignores_modes = is_root
  var clocks: List<Int> = [0]
  start: List<Step> = [:run(0, 0), :run(0, 5), :snapshot(0)]
  for number, step in start + steps {
    match step {
      :snapshot(choice) => {
        folder = Int(choice) % clocks.size
        copy_folder("linked/{folder}", "linked/{clocks.size}", by_links: true)
        copy_folder("full/{folder}", "full/{clocks.size}", by_links: false)
        clocks.push(clocks[folder])
      }
      :run(choice, wait) => {
        folder = Int(choice) % clocks.size
        clocks[folder] += wait
        from = inbox_at(number, clocks[folder])
        expect batch.run(from, "linked/{folder}", request())
          == batch.run(from, "full/{folder}", request())
      }
    }

    expect files_in("linked") == files_in("full")
  }
}

// Leaves hour 10 growing, with one session.
fn begin(out: Path) {
  for number, minutes in [0, 5] { _ = batch.run(inbox_at(number, minutes), out, request()) }
}

test "a run that loses its power at any moment leaves a copy alone, and can go on" {
  begin("out")
  copy_folder("out", "snap", by_links: true)
  copy_folder("out", "full", by_links: false)
  before = files_in("snap")
  from = inbox_at(2, 70)
  _ = batch.run(from, "full", request())
  io.sync_tree(".")

  most_changes = 100
  changes = each(0..=most_changes)
  Disk.power_loss_after = changes
  _ = batch.run(from, "out", request()) catch _ { expect changes < most_changes }
  Disk.restart(each(0..3))
  _ = batch.run(from, "out", request())
  expect files_in("snap") == before and files_in("out") == files_in("full")
}

test "a draft can be mended with a hard link to another folder's published hour" {
  Fs.ignores_modes = each(false, true)
  for out in ["out", "remade"] { begin("./{out}") }
  from = inbox_at(2, 70)
  _ = batch.run(from, "remade", request())
  before = files_in("remade")

  io.remove("out/work/hours/2027-01-06T10.jsonl")
  expect batch.run(from, "out", request()) fails _
  file_details.make_hard_link(
    "remade/hours/2027-01-06T10.jsonl",
    "out/work/hours/2027-01-06T10.jsonl",
  )
  _ = batch.run("in1", "out", request())
  expect files_in("remade") == before
  _ = batch.run(from, "out", request())
  expect files_in("remade") == before and files_in("out/hours") == files_in("remade/hours")
}
