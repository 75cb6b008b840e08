// A slow model of the whole program, which holds everything at once, never restarts, and calls none
// of the program's code. Its times and positions are in milliseconds. model_runs.tests compares the
// program with it.

pub const silence = 600_000
pub const lateness = 60_000
pub const hour = 3_600_000

pub data Beat {
  viewer: Text,
  title: Text,
  at: Int,
  position: Int,
  is_playing: Bool,
  speed: Int? = none,
}

fn Beat.is_copy_of(self, other: Beat) -> Bool { Beat { ..self, speed: other.speed } == other }

pub fn clock(at: Int) -> Text {
  "2027-01-{(1 + at / hour / 24).zero_pad(2)}T{(at / hour % 24).zero_pad(2)}:"
    + "{(at / 60_000 % 60).zero_pad(2)}:{(at / 1000 % 60).zero_pad(2)}.{(at % 1000).zero_pad(3)}Z"
}

fn Beat.line(self) -> Text {
  state = if @is_playing { "playing" } else { "paused" }
  speed = @speed.map(percent => ",\"speed_percent\":{percent}") else ""
  "\{\"viewer\":\"{@viewer}\",\"title\":\"{@title}\",\"at\":\"{clock(@at)}\","
    + "\"position_ms\":{@position},\"state\":\"{state}\"{speed}}\n"
}

pub type Line = beat(Beat) | blank | unreadable | too_long

pub fn Line.text(self) -> Text {
  match self {
    :beat(beat) => beat.line()
    :blank => " \n"
    :unreadable => "\{}\n"
    :too_long => " ".repeat(16_385) + "\n"
  }
}

// The furthest that `quorum` different viewers in a row have ever got, less the lateness.
fn cutoff(believed: [Beat], quorum: Int) -> Int? {
  var reached = List<Int>()
  for end in 0..=believed.size {
    var latest = Map<Text, Int>()
    for _, beat in reverse believed[..end] {
      if latest.size < quorum and not latest.has(beat.viewer) { latest[beat.viewer] = beat.at }
    }

    if latest.size == quorum and latest.values().min() is some(at) { reached.push(at) }
  }

  reached.max().map(furthest => furthest - lateness)
}

// Cuts the title wherever a played part starts or ends, and joins up the pieces that were played.
fn seen_runs(played: [(Int, Int)]) -> List<(Int, Int)> {
  cuts = Set.of(played.map(part => part.0) + played.map(part => part.1)).keys().sorted()
  starts = cuts.filter(cut => is_played(played, cut) and not is_played(played, cut - 1))
  ends = cuts.filter(cut => is_played(played, cut - 1) and not is_played(played, cut))
  List.filled_by(starts.size, i => (starts[i], ends[i]))
}

fn is_played(played: [(Int, Int)], position: Int) -> Bool {
  played.any(((from, to)) => from <= position < to)
}

fn session_line(beats: [Beat]) -> Text {
  var watched = 0, paused = 0, seeking = 0, seeks = 0, played = List<(Int, Int)>()
  for i in 1..beats.size {
    elapsed = beats[i].at - beats[i - 1].at
    var moved = beats[i].position - beats[i - 1].position
    if beats[i - 1].is_playing and moved > 0 { moved = moved * 100 / (beats[i - 1].speed else 100) }
    expected = if beats[i - 1].is_playing { elapsed } else { 0 }
    gap = (moved - expected).abs()
    is_steady = gap * 10 <= elapsed and gap <= 1000
    if is_steady and expected == 0 {
      paused += elapsed
    } else if is_steady or moved == 0 or (0 < moved < expected and gap <= 60_000) {
      watched += if is_steady { elapsed } else { moved }
      paused += if is_steady { 0 } else { elapsed - moved }
      if moved > 0 { played.push((beats[i - 1].position, beats[i].position)) }
    } else {
      seeking += elapsed
      seeks += 1
    }
  }

  seen = seen_runs(played)
  runs = seen.map(((from, to)) => "[{from},{to}]").join(",")
  "\{\"viewer\":\"{beats[0].viewer}\",\"title\":\"{beats[0].title}\","
    + "\"start\":\"{clock(beats[0].at)}\",\"end\":\"{clock(beats[beats.size - 1].at)}\","
    + "\"heartbeats\":{beats.size},\"watched_ms\":{watched},\"paused_ms\":{paused},"
    + "\"seeking_ms\":{seeking},\"seeks\":{seeks},"
    + "\"seen_ms\":{seen.sum(((from, to)) => to - from)},\"seen\":[{runs}]}\n"
}

pub data Expected { files: Map<Text, Text>, end_of_status: Text }

// What an output folder is told, in order. An inbox without sources has one, whose name is "".
pub type Step =
  | add(Text)
  | file(source: Text, name: Text, List<Line>)
  | retire(Text)
  | until(Int)
  | give_up(Text)

data Collector {
  floor: Int?,  // where it started, or the furthest `--until`
  in_time: List<Beat> = [],
  believed: List<Beat> = [],  // those in time that weren't beyond the horizon
  is_retired: Bool = false,
}

fn Collector.cutoff(self, quorum: Int) -> Int? {
  [@floor, cutoff(@believed, quorum)].filter_map(at => at).max()
}

fn Collector.is_late(self, beat: Beat, quorum: Int) -> Bool {
  @is_retired or beat.at < (@cutoff(quorum) else 0)
}

fn Collector.admit(edit self, beat: Beat, quorum: Int, horizon: Int) {
  if @in_time.any(other => other.is_copy_of(beat)) { return }
  @in_time.push(beat)
  is_beyond = @cutoff(quorum) is some(at) and beat.at > at + lateness + horizon
  if not is_beyond { @believed.push(beat) }
}

// All that an output folder has been told so far.
type Folder {
  quorum: Int,
  horizon: Int,
  sources: Map<Text, Collector> = Map(),
  set_aside: Map<Text, Text> = Map(),  // the late and rejected files
  given_up: List<Text> = [],
  lines: Int = 0,
  late: Int = 0,
  rejected: Int = 0,
}

fn Folder.cutoff(self) -> Int? {
  cutoffs = @sources.values().filter(one => not one.is_retired).map(one => one.cutoff(@quorum))
  if cutoffs.has(none) { none } else { cutoffs.filter_map(at => at).min() }
}

fn Folder.apply(edit self, step: Step) {
  match step {
    :add(name) => if not @sources.has(name) {
      floor = @cutoff()
      @sources[name] = Collector { floor }
    }
    :file(source, name, lines) => for index, line in lines { @read(source, name, index + 1, line) }
    :retire(name) => @sources[name].is_retired = true
    :until(at) => for _, edit source in @sources {
      if not source.is_retired { source.floor = max(source.floor else at, at) }
    }
    :give_up(name) => @given_up.push(name)
  }
}

fn Folder.read(edit self, source: Str, name: Str, number: Int, line: Line) {
  match line {
    :blank => return
    :unreadable => @reject(name, number, `\"viewer\": is needed`, "\{}")
    :too_long => @reject(name, number, "longer than 16384 bytes", " ".repeat(1024))
    :beat(beat) if @sources[source].is_late(beat, @quorum) => {
      @late += 1
      @set_aside.get_or_insert("late/{name}", "").add(beat.line())
    }
    :beat(beat) => @sources[source].admit(beat, @quorum, @horizon)
  }

  @lines += 1
}

fn Folder.reject(edit self, name: Str, number: Int, reason: Str, text: Str) {
  @rejected += 1
  @set_aside.get_or_insert("rejected/{name}", "")
    .add("\{\"line\":{number},\"reason\":\"{reason}\",\"text\":\"{text}\"}\n")
}

// The first copy of each heartbeat, by its source's name and then by arrival.
fn Folder.accepted(self) -> List<Beat> {
  var accepted = List<Beat>()
  for name in @sources.keys().sorted() {
    for beat in @sources[name].in_time {
      if not accepted.any(other => other.is_copy_of(beat)) { accepted.push(beat) }
    }
  }

  accepted
}

fn end_of(session: [Beat]) -> Int { session[session.size - 1].at }

// Returns each session's heartbeats, in the order in which an hour lists the sessions.
fn join(accepted: [Beat]) -> List<List<Beat>> {
  var sessions = List<List<Beat>>()
  for beat in accepted.sorted_by(beat => beat.at) {
    found = sessions.find_where(beats => {
      last = beats[beats.size - 1]
      last.viewer == beat.viewer and last.title == beat.title and beat.at - last.at < silence
    })

    if found is some(index) { sessions[index].push(beat) } else { sessions.push([beat]) }
  }

  sessions.sorted_by(beats => (end_of(beats), beats[0].viewer[..], beats[0].title[..]))
}

fn Folder.files(self, sessions: [List<Beat>]) -> Map<Text, Text> {
  now = @cutoff() else 0
  var files = copy @set_aside
  for beats in sessions {
    end = end_of(beats)
    if (end / hour + 1) * hour + silence <= now {
      files.get_or_insert("hours/{clock(end)[..13]}.jsonl", "").add(session_line(beats))
    }
  }

  files.filter((name, _) => not @given_up.has(name))
}

fn Folder.describe_totals(self, sessions: [List<Beat>]) -> Text {
  now = @cutoff() else 0
  accepted = sessions.sum(beats => beats.size)
  duplicates = @lines - accepted - @late - @rejected
  closed = sessions.count(beats => end_of(beats) + silence <= now)
  "\"totals\":\{\"lines\":{@lines},\"accepted\":{accepted},\"duplicates\":{duplicates},"
    + "\"late\":{@late},\"rejected\":{@rejected},\"closed_sessions\":{closed}}"
}

fn Folder.describe_sources(self) -> Text {
  if @sources.has("") { return "" }
  rows = @sources.keys().sorted().map(name => {
    late_before = @sources[name].cutoff(@quorum).map(at => "\"{clock(at)}\"") else "null"
    "\{\"name\":\"{name}\",\"late_before\":{late_before},\"retired\":{@sources[name].is_retired}}"
  })

  ",\"sources\":[{rows.join(",")}]"
}

fn Folder.describe_losses(self) -> Text {
  if @given_up.is_empty() { return "" }
  names = @given_up.sorted().map(name => "\"{name}\"")
  ",\"given_up\":[{names.join(",")}]"
}

// What should have been published and counted after these steps.
pub fn expected_after(steps: [Step], quorum: Int, horizon: Int) -> Expected {
  var folder = Folder { quorum, horizon }
  for step in steps { folder.apply(step) }
  sessions = join(folder.accepted())
  Expected {
    files: folder.files(sessions),
    end_of_status: folder.describe_totals(sessions)
      + "{folder.describe_sources()}{folder.describe_losses()}}",
  }
}
