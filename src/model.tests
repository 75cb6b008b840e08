// A slow model of the whole program, which holds everything at once, never restarts, and calls none
// of the program's code. Its times and positions are in milliseconds. model_runs.tests compares the
// program with it.

pub const silence = 600_000
pub const lateness = 60_000
pub const hour = 3_600_000

pub data Beat {
  viewer: Text,
  title: Text,
  at: Int,
  position: Int,
  is_playing: Bool,
  speed: Int? = none,
}

fn Beat.is_copy_of(self, other: Beat) -> Bool { Beat { ..self, speed: other.speed } == other }

pub fn clock(at: Int) -> Text {
  "2027-01-{(1 + at / hour / 24).zero_pad(2)}T{(at / hour % 24).zero_pad(2)}:"
    + "{(at / 60_000 % 60).zero_pad(2)}:{(at / 1000 % 60).zero_pad(2)}.{(at % 1000).zero_pad(3)}Z"
}

fn Beat.line(self) -> Text {
  state = if @is_playing { "playing" } else { "paused" }
  speed = @speed.map(percent => ",\"speed_percent\":{percent}") else ""
  "\{\"viewer\":\"{@viewer}\",\"title\":\"{@title}\",\"at\":\"{clock(@at)}\","
    + "\"position_ms\":{@position},\"state\":\"{state}\"{speed}}\n"
}

pub type Line = beat(Beat) | blank | unreadable | too_long

pub fn Line.text(self) -> Text {
  match self {
    :beat(beat) => beat.line()
    :blank => " \n"
    :unreadable => "\{}\n"
    :too_long => " ".repeat(16_385) + "\n"
  }
}

// The furthest that `quorum` different viewers in a row have ever got, less the lateness.
fn cutoff(believed: [Beat], quorum: Int) -> Int? {
  var reached = List<Int>()
  for end in 0..=believed.size {
    var latest = Map<Text, Int>()
    for _, beat in reverse believed[..end] {
      if latest.size < quorum and not latest.has(beat.viewer) { latest[beat.viewer] = beat.at }
    }

    if latest.size == quorum and latest.values().min() is some(at) { reached.push(at) }
  }

  reached.max().map(furthest => furthest - lateness)
}

// Cuts the title wherever a played part starts or ends, and joins up the pieces that were played.
fn seen_runs(played: [(Int, Int)]) -> List<(Int, Int)> {
  cuts = Set.of(played.map(part => part.0) + played.map(part => part.1)).keys().sorted()
  starts = cuts.filter(cut => is_played(played, cut) and not is_played(played, cut - 1))
  ends = cuts.filter(cut => is_played(played, cut - 1) and not is_played(played, cut))
  List.filled_by(starts.size, i => (starts[i], ends[i]))
}

fn is_played(played: [(Int, Int)], position: Int) -> Bool {
  played.any(((from, to)) => from <= position < to)
}

fn session_line(beats: [Beat]) -> Text {
  var watched = 0, paused = 0, seeking = 0, seeks = 0, played = List<(Int, Int)>()
  for i in 1..beats.size {
    elapsed = beats[i].at - beats[i - 1].at
    var moved = beats[i].position - beats[i - 1].position
    if beats[i - 1].is_playing and moved > 0 { moved = moved * 100 / (beats[i - 1].speed else 100) }
    expected = if beats[i - 1].is_playing { elapsed } else { 0 }
    gap = (moved - expected).abs()
    is_steady = gap * 10 <= elapsed and gap <= 1000
    if is_steady and expected == 0 {
      paused += elapsed
    } else if is_steady or moved == 0 or (0 < moved < expected and gap <= 60_000) {
      watched += if is_steady { elapsed } else { moved }
      paused += if is_steady { 0 } else { elapsed - moved }
      if moved > 0 { played.push((beats[i - 1].position, beats[i].position)) }
    } else {
      seeking += elapsed
      seeks += 1
    }
  }

  seen = seen_runs(played)
  runs = seen.map(((from, to)) => "[{from},{to}]").join(",")
  "\{\"viewer\":\"{beats[0].viewer}\",\"title\":\"{beats[0].title}\","
    + "\"start\":\"{clock(beats[0].at)}\",\"end\":\"{clock(beats[beats.size - 1].at)}\","
    + "\"heartbeats\":{beats.size},\"watched_ms\":{watched},\"paused_ms\":{paused},"
    + "\"seeking_ms\":{seeking},\"seeks\":{seeks},"
    + "\"seen_ms\":{seen.sum(((from, to)) => to - from)},\"seen\":[{runs}]}\n"
}

pub data Expected { files: Map<Text, Text>, totals: Text }

// What an output folder is told, in order. An inbox without sources has one, whose name is "".
pub type Step =
  | add(Text)
  | file(source: Text, name: Text, List<Line>)
  | retire(Text)
  | until(Int)
  | give_up(Text)

data Collector {
  floor: Int?,  // where it started, or the furthest `--until`
  in_time: List<Beat> = [],
  believed: List<Beat> = [],  // those in time that weren't beyond the horizon
  is_retired: Bool = false,
}

fn Collector.cutoff(self, quorum: Int) -> Int? {
  [@floor, cutoff(@believed, quorum)].filter_map(at => at).max()
}

fn folder_cutoff(sources: Map<Text, Collector>, quorum: Int) -> Int? {
  cutoffs = sources.values().filter(one => not one.is_retired).map(one => one.cutoff(quorum))
  if cutoffs.has(none) { none } else { cutoffs.filter_map(at => at).min() }
}

fn describe(sources: Map<Text, Collector>, quorum: Int) -> Text {
  if sources.has("") { return "" }
  rows = sources.keys().sorted().map(name => {
    late_before = sources[name].cutoff(quorum).map(at => "\"{clock(at)}\"") else "null"
    "\{\"name\":\"{name}\",\"late_before\":{late_before},\"retired\":{sources[name].is_retired}}"
  })

  ",\"sources\":[{rows.join(",")}]"
}

// What should have been published and counted after these steps.
pub fn expected_after(steps: [Step], quorum: Int, horizon: Int) -> Expected {
  var expected = Map<Text, Text>(), sources = Map<Text, Collector>()
  var counted = 0, late = 0, rejected = 0, given_up = List<Text>()
  for step in steps {
    match step {
      :add(name) => if not sources.has(name) {
        floor = folder_cutoff(sources, quorum)
        sources[name] = Collector { floor }
      }
      :retire(name) => sources[name].is_retired = true
      :until(at) => for _, edit source in sources {
        if not source.is_retired { source.floor = max(source.floor else at, at) }
      }
      :give_up(name) => given_up.push(name)
      :file(_, _, _) => {}
    }

    :file(from, name, lines) = step else continue
    edit source = sources[from]
    counted += lines.count(line => line is not :blank)
    for index, line in lines {
      match line {
        :blank => {}
        :unreadable => {
          rejected += 1
          expected.get_or_insert("rejected/{name}", "")
            .add("\{\"line\":{index + 1}," + `"reason":"\"viewer\": is needed","text":"{}"}` + "\n")
        }
        :too_long => {
          rejected += 1
          expected.get_or_insert("rejected/{name}", "").add(
            "\{\"line\":{index + 1},"
              + `"reason":"longer than 16384 bytes",`
              + "\"text\":\"{" ".repeat(1024)}\"}\n"
          )
        }
        :beat(beat) if source.is_retired or beat.at < (source.cutoff(quorum) else 0) => {
          late += 1
          expected.get_or_insert("late/{name}", "").add(beat.line())
        }
        :beat(beat) if source.in_time.any(other => other.is_copy_of(beat)) => {}
        :beat(beat) => {
          source.in_time.push(beat)
          is_beyond = source.cutoff(quorum) is some(at) and beat.at > at + lateness + horizon
          if not is_beyond { source.believed.push(beat) }
        }
      }
    }
  }

  var accepted = List<Beat>()
  for name in sources.keys().sorted() {
    for beat in sources[name].in_time {
      if not accepted.any(other => other.is_copy_of(beat)) { accepted.push(beat) }
    }
  }

  var sessions = List<List<Beat>>()
  for beat in accepted.sorted_by(beat => beat.at) {
    found = sessions.find_where(beats => {
      last = beats[beats.size - 1]
      last.viewer == beat.viewer and last.title == beat.title and beat.at - last.at < silence
    })

    if found is some(index) { sessions[index].push(beat) } else { sessions.push([beat]) }
  }

  now = folder_cutoff(sources, quorum) else 0
  sessions.sort_by(beats => (beats[beats.size - 1].at, beats[0].viewer[..], beats[0].title[..]))
  for beats in sessions {
    end = beats[beats.size - 1].at
    if (end / hour + 1) * hour + silence <= now {
      expected.get_or_insert("hours/{clock(end)[..13]}.jsonl", "").add(session_line(beats))
    }
  }

  expected.retain((name, _) => not given_up.has(name))
  names = given_up.sorted().map(name => "\"{name}\"").join(",")
  losses = if given_up.is_empty() { "" } else { ",\"given_up\":[{names}]" }

  duplicates = counted - accepted.size - late - rejected
  closed = sessions.count(beats => beats[beats.size - 1].at + silence <= now)
  totals = "\"totals\":\{\"lines\":{counted},\"accepted\":{accepted.size},"
    + "\"duplicates\":{duplicates},\"late\":{late},\"rejected\":{rejected},"
    + "\"closed_sessions\":{closed}}{describe(sources, quorum)}{losses}}"
  Expected { files: expected, totals }
}
