import system { FakeDisk }

with Fs, Disk, FileInfo, FileControl = FakeDisk.new()

const fresh = Input { name: "a.jsonl" }

fn deliver(text: Str) {
  Fs.time += 1_000_000_000
  io.make_folders("in")
  io.save("in/a.jsonl", text)
}

fn read_rest<E>(
  inbox: Path,
  from: Input,
  handle: fn(Input, [u8]) fails E | io.Error | error.Error,
) -> Input {
  var file = open(inbox, from)
  while file.read_some(handle) {}
  file.place
}

// Returns the lines, the place before each, and the place after the last.
fn read_from(from: Input) -> (List<Text>, List<Input>, Input) {
  var lines = List<Text>(), places = List<Input>()
  end = read_rest("in", from, (place, line) => {
    lines.push(line.utf8_lossy())
    places.push(place)
  })

  (lines, places, end)
}

test "only finished heartbeat files are listed, in the order of their names" {
  for name in ["b.jsonl", ".c.jsonl", "a.jsonl", "d.jsonl.part"] { Fs.files["in/{name}"] = [] }
  expect list("in") == ["a.jsonl", "b.jsonl"]
}

test "reading resumes at any line, with or without a last newline" {
  text = "one\r\n\nthree{each("", "\n")}"
  deliver(text)
  (lines, places, end) = read_from(fresh)
  expect lines == ["one\r", "", "three"] and end.lines == 3 and end.consumed.size == text.size
  for index, place in places {
    expect read_from(place) == (copy lines[index..], copy places[index..], end)
  }
}

test "between two reads, a file's place is one to resume from" {
  deliver(List.filled_by(2000, number => "line {number}\n").join(""))
  all = read_from(fresh).0
  var file = open("in", fresh), lines = List<Text>()
  while file.read_some((_, line) => lines.push(line.utf8_lossy())) {
    expect lines.size < all.size and lines + read_from(file.place).0 == all
  }

  expect lines == all
}

test "a line that's too long is cut short, and reading resumes before or after it" {
  long = "x".repeat(each(16_384, 16_385, 16_386, 200_000))
  text = "{long}\ntwo\n{long}{each("", "\n")}"
  deliver(text)
  (lines, places, end) = read_from(fresh)
  expect lines == [long.first_bytes(16_385), "two", long.first_bytes(16_385)]
  expect end.lines == 3 and end.consumed.size == text.size
  for index, place in places {
    expect read_from(place) == (copy lines[index..], copy places[index..], end)
  }
}

test "reading doesn't resume in a file whose start has changed" {
  deliver("one\ntwo\n")
  place = read_from(fresh).1[1]
  deliver(each("uno\ntwo\n", "on"))
  expect read_from(place) fails error.Error { .. }
}

test "a file that changes while it's read isn't taken as finished" {
  deliver("one\n")
  expect read_rest("in", fresh, (place, _) => {
    if place.lines == 0 { io.append_lines("in/a.jsonl", "two\n") }
  }) fails io.Error { reason: :changed, .. }
}

test "no line is passed on from what overwrote a file while it was read" {
  deliver("old\n".repeat(2000))  // It takes more than one read.
  expect read_rest("in", fresh, (place, line) => {
    expect line == "old"
    if place.lines == 0 {
      Fs.time += 1_000_000_000
      io.open_to_write("in/a.jsonl").write_at(0, "new\n".repeat(2000))
    }
  }) fails io.Error { reason: :changed, .. }
}

// Overwrites the file in place, and puts its modification time back.
fn overwrite_quietly(text: Str) {
  Fs.time += 1_000_000_000
  file = io.open_to_write("in/a.jsonl")
  time = file.stat().modified
  file.write_at(0, text)
  file_details.set_metadata(file, modified: time)
}

test "an overwrite is noticed though it keeps the file's size and time" {
  deliver("old\n".repeat(2000))
  expect read_rest("in", fresh, (place, line) => {
    expect line == "old"
    if place.lines == 0 { overwrite_quietly("new\n".repeat(2000)) }
  }) fails io.Error { reason: :changed, .. }
}

type Meddling = mode | linked | moved | removed | replaced

fn meddle(meddling: Meddling) {
  Fs.time += 1_000_000_000
  match meddling {
    :mode => file_details.chmod("in/a.jsonl", 0o400)
    :linked => file_details.make_hard_link("in/a.jsonl", "in/other")
    :moved => io.rename("in/a.jsonl", "in/other")
    :removed => io.remove("in/a.jsonl")
    :replaced => deliver("new\n".repeat(5000))
  }
}

test "whatever else is done to a file, it doesn't hide an overwrite" {
  deliver("old\n".repeat(5000))
  (meddling, moment) = (each(Meddling.all), each(0, 1023, 1024, 4999))
  expect read_rest("in", fresh, (place, line) => {
    expect line == "old"
    if place.lines == moment {
      overwrite_quietly("new\n".repeat(5000))
      meddle(meddling)
    }
  }) fails io.Error { reason: :changed, .. }
}

// If this failed the run, the next one couldn't go on.
test "a file that loses its name while it's read is still read to its end" {
  deliver("old\n".repeat(5000))
  (meddling, moment) = (each(Meddling.moved, :removed, :replaced), each(0, 1023, 1024, 4999))
  end = read_rest("in", fresh, (place, line) => {
    expect line == "old"
    if place.lines == moment { meddle(meddling) }
  })

  expect end.lines == 5000
}

test "a finished file may be sent again or removed, but not changed" {
  deliver("one\n")
  var finished = read_from(fresh).2
  deliver("one\n")
  check_unchanged("in", edit finished)

  deliver(each("uno\n", "one\ntwo\n", ""))
  expect check_unchanged("in", edit finished) fails error.Error { .. }

  io.remove("in/a.jsonl")
  check_unchanged("in", edit finished)
}

test "a new file isn't taken for a finished one with its name, size and time" {
  deliver("one\n")
  var finished = read_from(fresh).2
  time = io.open("in/a.jsonl").stat().modified
  io.remove("in/a.jsonl")
  deliver("two\n")
  file_details.set_times("in/a.jsonl", time, time)
  expect check_unchanged("in", edit finished) fails error.Error { .. }
}

type Way = left_alone | in_place | renamed_over | made_again | linked
data Resend { way: Way, contents: Contents, keeps_time: Bool }

table Contents | text: Str {
  same         | "one\n"
  same_size    | "two\n"
  longer       | "one\ntwo\n"
}

fn resend(sent: Resend, number: Int, time: system.FileTime) {
  if sent.way == :left_alone { return }

  // A link may lead to a file that was written in the same tick as the last.
  if sent.way != :linked { Fs.time += 1_000_000_000 }
  if sent.way is :made_again | :linked { io.remove("in/a.jsonl") }
  path: Path = match sent.way {
    :renamed_over | :linked => "in/part-{number}"
    else => "in/a.jsonl"
  }

  file = io.open_to_write(path)
  file.resize(0)
  file.add(sent.contents.text)
  if sent.keeps_time { file_details.set_metadata(file, modified: time) }
  if sent.way == :renamed_over { io.rename(path, "in/a.jsonl") }
  if sent.way == :linked {
    file_details.make_symlink_below(io.Folder.open_to_edit("in"), "a.jsonl", "part-{number}")
  }
}

test "a finished file passes just when it has what was read, however it's sent" (
  sends: List<Resend>,
) {
  deliver(Contents.same.text)
  var finished = read_from(fresh).2
  time = io.open("in/a.jsonl").stat().modified
  for number, sent in sends {
    resend(sent, number, time)
    if io.read("in/a.jsonl") == Contents.same.text {
      check_unchanged("in", edit finished)
    } else {
      expect check_unchanged("in", edit finished) fails error.Error { .. }
    }
  }
}
