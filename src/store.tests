import system { FakeDisk }
import ./checkpoint { Input }
import ./policy { Policy }

with Fs, Disk, FileInfo, FileControl = FakeDisk.new()

const draft = "out/work/hours/1970-01-01T00.jsonl"
const published = "out/hours/1970-01-01T00.jsonl"

fn new_state() -> Checkpoint {
  Checkpoint.new(Policy { silence_ms: 1, lateness_ms: 0, quorum: 1 })
}

// Does what one run would: it recovers, and adds to the first hour, which may then be complete.
fn add_to_hour(text: Str, is_last: Bool = false) {
  store = Store.open("out")
  var state = load("out") else new_state()
  store.recover(edit state)
  var unwritten: Unwritten = Map()
  if not text.is_empty() { unwritten[:hour(0)] = copy text.bytes }
  if is_last {
    state.job.expect_nothing_before(2 * output.hour_ms)
    state.job.close_sessions(edit unwritten)
  }

  store.commit(edit state, unwritten)
}

fn problem(action: fn() fails io.Error | error.Error | Damaged) -> Text {
  action() catch e {
    return match e {
      Damaged(damage) => "{damage.problem}"
      io.Error(other) => "{other}"
      error.Error(other) => "{other}"
    }
  }

  "none"
}

test "an hour appears whole and read-only, once it's complete" {
  add_to_hour("a\n")
  expect not Fs.files.has(published)
  add_to_hour("b\n", is_last: true)
  expect Fs.files[published] == "a\nb\n" and not Fs.files.has(draft)
  expect file_details.metadata("out/hours/1970-01-01T00.jsonl", true)?.mode == 0o444
}

test "a private hour stays private when it's published" {
  Fs.default_umask = 0o077
  add_to_hour("a\n", is_last: true)
  expect file_details.metadata("out/hours/1970-01-01T00.jsonl", true)?.mode == 0o400
}

test "what was written after the checkpoint is dropped" {
  add_to_hour("a\n")
  Fs.files[draft] = copy "a\nhalf a li".bytes
  Fs.files["out/work/late/stray.jsonl"] = []
  add_to_hour("", is_last: true)
  expect Fs.files[published] == "a\n" and not Fs.files.has("out/work/late/stray.jsonl")
}

test "an hour that a reader has taken away isn't published again" {
  add_to_hour("a\n", is_last: true)
  io.remove("out/hours/1970-01-01T00.jsonl")
  add_to_hour("")
  expect not Fs.files.has(published)
}

test "a damaged draft isn't published" {
  add_to_hour("a\n")
  Fs.files[draft] = copy each("x\n", "a").bytes
  expect problem(() => add_to_hour("b\n", is_last: true)).contains("is damaged")
  expect not Fs.files.has(published)
}

test "a growing draft can be mended with a read-only copy of the whole file" {
  add_to_hour("a\n")
  _ = Store.open("out")
    .hold_drafts(load("out") else new_state(), Damaged { files: [:hour(0)], problem: "" })
  Fs.files[draft] = copy "a\nb\n".bytes
  file_details.chmod("out/work/hours/1970-01-01T00.jsonl", 0o444)
  add_to_hour("b\n", is_last: true)
  expect Fs.files[published] == "a\nb\n"
}

test "someone else's file is never replaced" {
  add_to_hour("a\n")
  Fs.files[published] = copy "theirs".bytes
  expect problem(() => add_to_hour("", is_last: true)).contains("is in the way")
  expect Fs.files[published] == "theirs"

  io.remove("out/hours/1970-01-01T00.jsonl")
  add_to_hour("")
  expect Fs.files[published] == "a\n"
}

test "a file that has both its names is left with one" {
  add_to_hour("a\n")
  Fs.files[published] = copy "a\n".bytes
  add_to_hour("", is_last: true)
  expect Fs.files[published] == "a\n" and not Fs.files.has(draft)
}

test "a damaged or lost checkpoint isn't taken for a fresh start" {
  add_to_hour("a\n", is_last: true)
  Fs.files["out/work/checkpoint"] = []
  expect problem(() => add_to_hour("")).contains("is damaged")
  expect problem(() => Store.open("out").check_unused()).contains("no checkpoint")
}

test "only one run has the folder at a time" {
  _first = Store.open("out")
  expect problem(() => add_to_hour("a\n")).contains("another run is using")
}

// Does what one run would, with a late line in a source's file.
fn add_to_late(input: Str, text: Str, is_last: Bool = false) {
  store = Store.open("out")
  var state = load("out") else Checkpoint.new(policy.defaults, "east")
  store.recover(edit state)
  if is_last { state.finish(Input { name: input }) }
  store.commit(edit state, Map.of_pairs([(OutputFile.late(input), copy text.bytes)]))
}

test "a source's drafts are kept, dropped and published in a folder of its own" {
  add_to_late("east/1.jsonl", "a\n")
  Fs.files["out/work/late/east/stray.jsonl"] = []
  add_to_late("east/1.jsonl", "b\n", is_last: true)
  expect Fs.files.keys().sorted() == ["out/late/east/1.jsonl", "out/work/checkpoint"]
  expect Fs.files["out/late/east/1.jsonl"] == "a\nb\n"
}

test "a reader may take a source's whole folder away" {
  add_to_late("east/1.jsonl", "a\n", is_last: true)
  io.remove_tree("out/late/east")
  add_to_late("east/2.jsonl", "b\n", is_last: true)
  expect io.list_names("out/late/east") == ["2.jsonl"]
}

test "a source's draft that was held is published once it's right" {
  add_to_late("east/1.jsonl", "a\n")
  _ = Store.open("out").hold_drafts(load("out") else new_state(), Damaged {
    files: [:late("east/1.jsonl")],
    problem: "",
  })

  io.remove("out/work/late/east/1.jsonl")
  expect problem(() => add_to_late("east/1.jsonl", "b\n")).contains("work/late/east/1.jsonl")

  io.save("out/work/late/east/1.jsonl", "a\n")
  add_to_late("east/1.jsonl", "b\n", is_last: true)
  expect Fs.files["out/late/east/1.jsonl"] == "a\nb\n"
}
