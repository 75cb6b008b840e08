// Compares the whole program with a slow model, which holds everything at once, never restarts,
// and calls none of the program's code. Its times and positions are in milliseconds.
import sim
import server/scenarios { power_loss, run_command, write_file }
import ./interrupt { expect_only_whole_files, kill_at }
import ./scene { files_under, published, with_machine }

const silence = 600_000
const lateness = 60_000
const hour = 3_600_000

data Beat {
  viewer: Text,
  title: Text,
  at: Int,
  position: Int,
  is_playing: Bool,
  speed: Int? = none,
}

fn Beat.is_copy_of(self, other: Beat) -> Bool { Beat { ..self, speed: other.speed } == other }

fn clock(at: Int) -> Text {
  "2027-01-{(1 + at / hour / 24).zero_pad(2)}T{(at / hour % 24).zero_pad(2)}:"
    + "{(at / 60_000 % 60).zero_pad(2)}:{(at / 1000 % 60).zero_pad(2)}.{(at % 1000).zero_pad(3)}Z"
}

fn Beat.line(self) -> Text {
  state = if @is_playing { "playing" } else { "paused" }
  speed = @speed.map(percent => ",\"speed_percent\":{percent}") else ""
  "\{\"viewer\":\"{@viewer}\",\"title\":\"{@title}\",\"at\":\"{clock(@at)}\","
    + "\"position_ms\":{@position},\"state\":\"{state}\"{speed}}\n"
}

type Line = beat(Beat) | blank | unreadable | too_long

fn Line.text(self) -> Text {
  match self {
    :beat(beat) => beat.line()
    :blank => " \n"
    :unreadable => "\{}\n"
    :too_long => " ".repeat(16_385) + "\n"
  }
}

// The furthest that `quorum` different viewers in a row have ever got, less the lateness.
fn cutoff(believed: [Beat], quorum: Int) -> Int? {
  var reached = List<Int>()
  for end in 0..=believed.size {
    var latest = Map<Text, Int>()
    for _, beat in reverse believed[..end] {
      if latest.size < quorum and not latest.has(beat.viewer) { latest[beat.viewer] = beat.at }
    }

    if latest.size == quorum and latest.values().min() is some(at) { reached.push(at) }
  }

  reached.max().map(furthest => furthest - lateness)
}

// Cuts the title wherever a played part starts or ends, and joins up the pieces that were played.
fn seen_runs(played: [(Int, Int)]) -> List<(Int, Int)> {
  cuts = Set.of(played.map(part => part.0) + played.map(part => part.1)).keys().sorted()
  starts = cuts.filter(cut => is_played(played, cut) and not is_played(played, cut - 1))
  ends = cuts.filter(cut => is_played(played, cut - 1) and not is_played(played, cut))
  List.filled_by(starts.size, i => (starts[i], ends[i]))
}

fn is_played(played: [(Int, Int)], position: Int) -> Bool {
  played.any(((from, to)) => from <= position < to)
}

fn session_line(beats: [Beat]) -> Text {
  var watched = 0, paused = 0, seeking = 0, seeks = 0, played = List<(Int, Int)>()
  for i in 1..beats.size {
    elapsed = beats[i].at - beats[i - 1].at
    var moved = beats[i].position - beats[i - 1].position
    if beats[i - 1].is_playing and moved > 0 { moved = moved * 100 / (beats[i - 1].speed else 100) }
    expected = if beats[i - 1].is_playing { elapsed } else { 0 }
    gap = (moved - expected).abs()
    is_steady = gap * 10 <= elapsed and gap <= 1000
    if is_steady and expected == 0 {
      paused += elapsed
    } else if is_steady or moved == 0 or (0 < moved < expected and gap <= 60_000) {
      watched += if is_steady { elapsed } else { moved }
      paused += if is_steady { 0 } else { elapsed - moved }
      if moved > 0 { played.push((beats[i - 1].position, beats[i].position)) }
    } else {
      seeking += elapsed
      seeks += 1
    }
  }

  seen = seen_runs(played)
  runs = seen.map(((from, to)) => "[{from},{to}]").join(",")
  "\{\"viewer\":\"{beats[0].viewer}\",\"title\":\"{beats[0].title}\","
    + "\"start\":\"{clock(beats[0].at)}\",\"end\":\"{clock(beats[beats.size - 1].at)}\","
    + "\"heartbeats\":{beats.size},\"watched_ms\":{watched},\"paused_ms\":{paused},"
    + "\"seeking_ms\":{seeking},\"seeks\":{seeks},"
    + "\"seen_ms\":{seen.sum(((from, to)) => to - from)},\"seen\":[{runs}]}\n"
}

data Expected { files: Map<Text, Text>, totals: Text }

// What an output folder is told, in order. An inbox without sources has one, whose name is "".
type Step =
  | add(Text)
  | file(source: Text, name: Text, List<Line>)
  | retire(Text)
  | until(Int)
  | give_up(Text)

data Collector {
  floor: Int?,  // where it started, or the furthest `--until`
  in_time: List<Beat> = [],
  believed: List<Beat> = [],  // those in time that weren't beyond the horizon
  is_retired: Bool = false,
}

fn Collector.cutoff(self, quorum: Int) -> Int? {
  [@floor, cutoff(@believed, quorum)].filter_map(at => at).max()
}

fn folder_cutoff(sources: Map<Text, Collector>, quorum: Int) -> Int? {
  cutoffs = sources.values().filter(one => not one.is_retired).map(one => one.cutoff(quorum))
  if cutoffs.has(none) { none } else { cutoffs.filter_map(at => at).min() }
}

fn describe(sources: Map<Text, Collector>, quorum: Int) -> Text {
  if sources.has("") { return "" }
  rows = sources.keys().sorted().map(name => {
    late_before = sources[name].cutoff(quorum).map(at => "\"{clock(at)}\"") else "null"
    "\{\"name\":\"{name}\",\"late_before\":{late_before},\"retired\":{sources[name].is_retired}}"
  })

  ",\"sources\":[{rows.join(",")}]"
}

// What should have been published and counted after these steps.
fn expected_after(steps: [Step], quorum: Int, horizon: Int) -> Expected {
  var expected = Map<Text, Text>(), sources = Map<Text, Collector>()
  var counted = 0, late = 0, rejected = 0, given_up = List<Text>()
  for step in steps {
    match step {
      :add(name) => if not sources.has(name) {
        floor = folder_cutoff(sources, quorum)
        sources[name] = Collector { floor }
      }
      :retire(name) => sources[name].is_retired = true
      :until(at) => for _, edit source in sources {
        if not source.is_retired { source.floor = max(source.floor else at, at) }
      }
      :give_up(name) => given_up.push(name)
      :file(_, _, _) => {}
    }

    :file(from, name, lines) = step else continue
    edit source = sources[from]
    counted += lines.count(line => line is not :blank)
    for index, line in lines {
      match line {
        :blank => {}
        :unreadable => {
          rejected += 1
          expected.get_or_insert("rejected/{name}", "")
            .add("\{\"line\":{index + 1}," + `"reason":"\"viewer\": is needed","text":"{}"}` + "\n")
        }
        :too_long => {
          rejected += 1
          expected.get_or_insert("rejected/{name}", "").add(
            "\{\"line\":{index + 1},"
              + `"reason":"longer than 16384 bytes",`
              + "\"text\":\"{" ".repeat(1024)}\"}\n"
          )
        }
        :beat(beat) if source.is_retired or beat.at < (source.cutoff(quorum) else 0) => {
          late += 1
          expected.get_or_insert("late/{name}", "").add(beat.line())
        }
        :beat(beat) if source.in_time.any(other => other.is_copy_of(beat)) => {}
        :beat(beat) => {
          source.in_time.push(beat)
          is_beyond = source.cutoff(quorum) is some(at) and beat.at > at + lateness + horizon
          if not is_beyond { source.believed.push(beat) }
        }
      }
    }
  }

  var accepted = List<Beat>()
  for name in sources.keys().sorted() {
    for beat in sources[name].in_time {
      if not accepted.any(other => other.is_copy_of(beat)) { accepted.push(beat) }
    }
  }

  var sessions = List<List<Beat>>()
  for beat in accepted.sorted_by(beat => beat.at) {
    found = sessions.find_where(beats => {
      last = beats[beats.size - 1]
      last.viewer == beat.viewer and last.title == beat.title and beat.at - last.at < silence
    })

    if found is some(index) { sessions[index].push(beat) } else { sessions.push([beat]) }
  }

  now = folder_cutoff(sources, quorum) else 0
  sessions.sort_by(beats => (beats[beats.size - 1].at, beats[0].viewer[..], beats[0].title[..]))
  for beats in sessions {
    end = beats[beats.size - 1].at
    if (end / hour + 1) * hour + silence <= now {
      expected.get_or_insert("hours/{clock(end)[..13]}.jsonl", "").add(session_line(beats))
    }
  }

  expected.retain((name, _) => not given_up.has(name))
  names = given_up.sorted().map(name => "\"{name}\"").join(",")
  losses = if given_up.is_empty() { "" } else { ",\"given_up\":[{names}]" }

  duplicates = counted - accepted.size - late - rejected
  closed = sessions.count(beats => beats[beats.size - 1].at + silence <= now)
  totals = "\"totals\":\{\"lines\":{counted},\"accepted\":{accepted.size},"
    + "\"duplicates\":{duplicates},\"late\":{late},\"rejected\":{rejected},"
    + "\"closed_sessions\":{closed}}{describe(sources, quorum)}{losses}}"
  Expected { files: expected, totals }
}

fn expect_a_run_to_give(command: Str, expected: Expected) {
  expect run_command(command).exit_code == 0
  expect published() == expected.files
  expect run_command("status out").stdout.contains(expected.totals)
}

// Each run is killed at a random file operation, and the power may then be cut. Most of the kills
// come early, where the run is still recovering from the one before.
fn kill_runs(command: Str, count: Int, expected: Expected) {
  for _ in 0..count {
    kill_at(command, 1 + Sim.below(sim.one_of([100, 200, 600])))
    if Sim.below(2) == 0 { power_loss() }
    expect_only_whole_files(expected.files)
  }
}

// Damages an hour that's growing, if there is one, and has a run report it. Returns the option that
// gives it up.
fn lose_an_hour(command: Str, edit steps: List<Step>) -> Text {
  name =
    files_under("out/work").keys().filter(path => path.starts_with("hours/")).min() else return ""
  write_file("out/work/{name}", "x")
  expect run_command(command).stderr.contains("is damaged")
  steps.push(:give_up(name))
  " --give-up {name}"
}

table Who | viewer: Str | title: Str {
  ann     | "ann"       | "dune"
  ann_too | "ann"       | "up"
  bob     | "bob"       | "dune"
  cy      | "cy"        | "dune"
}

// These are on each side of the ten seconds that set the drift, the lateness and the silence.
table Wait      | ms: Int {
  no_time       | 0
  instant       | 9
  brief         | 3009
  almost_usual  | 9999
  usual         | 10_000
  just_in_time  | -60_000
  just_late     | -60_001
  almost_silent | 599_999
  silent        | 600_000
  long          | 2_400_000
}

table Horizon | ms: Int {
  short       | 600_000
  usual       | 86_400_000
}

// How far past the horizon a wrong clock is.
table Excess | ms: Int {
  nothing    | 0
  barely     | 1
  days       | 864_000_000
}

table Speed | percent: Int? {
  unsaid    | none
  normal    | 100
  slowest   | 25
  odd       | 133
  fastest   | 400
}

type Move =
  | steady
  | ahead
  | skip
  | lag
  | stall
  | behind
  | longest_stall
  | away
  | still
  | creep
  | nudge
  | drag
  | back

type Event =
  | beat(Who, Wait, Move, Bool)
  | beats(Who, Pace, Move, Move)
  | wrong_clocks(Small, Excess)
  | resend(u8)
  | resend_at(u8, Speed)
  | change_speed(Speed)
  | junk(is_blank: Bool)
  | long_line
  | new_file
  | run
  | killed_runs(Small)
  | lost_hour

type Pace = Wait where it.ms > 0 and it.ms <= 10_000
type Small = Int where 1 <= it <= 3
type Events = List<Event> where it.size <= 60

// Makes up heartbeats, each from its viewer's last one.
type Players { now: Int = 7_000_000, sent: List<Beat> = [], speed: Speed = :unsaid }

fn Players.next(edit self, who: Who, wait: Wait, move: Move, is_playing: Bool) -> Beat {
  @now += wait.ms
  last = @sent.last_where(beat => beat.viewer == who.viewer and beat.title == who.title)
  elapsed = (@now - (last?.at else @now)).clamp(0, silence)
  drift = min(elapsed / 10, 1000)
  change = match move {
    :steady => elapsed
    :ahead => elapsed + drift
    :skip => elapsed + drift + 1
    :lag => elapsed - drift
    :stall => elapsed - drift - 1
    :behind => elapsed / 2
    :longest_stall => elapsed - 60_000
    :away => elapsed - 60_001
    :still => 0
    :creep => 1
    :nudge => drift
    :drag => -drift - 1
    :back => -15_000
  }

  // Playback is at the last heartbeat's speed. The other moves are the same at any.
  is_playback = move is not (:creep | :nudge | :drag | :back)
  distance = if is_playback { (change * (last?.speed else 100)).ceil_div(100) } else { change }
  position = (last?.position else 20_000_000) + distance
  speed = @speed.percent
  beat = Beat { viewer: who.viewer, title: who.title, at: @now, position, is_playing, speed }
  @sent.push(beat)
  beat
}

fn Players.recent(self, back: u8) -> Beat? { @sent.get(@sent.size - 1 - Int(back) % 4) }

fn Players.lines_for(edit self, event: Event, horizon: Horizon) -> List<Line> {
  match event {
    :beat(who, wait, move, is_playing) => [:beat(@next(who, wait, move, is_playing))]
    :beats(who, pace, first, second) =>
      [first, second].map(move => Line.beat(@next(who, pace, move, true)))
    :wrong_clocks(count, excess) => ["xia", "yan", "zed"][..count].map(viewer => {
      at = @now + horizon.ms + excess.ms
      Line.beat(Beat { viewer, title: "dune", at, position: 0, is_playing: true })
    })
    :resend(back) => [:beat(@recent(back) else return [])]
    :resend_at(back, speed) => [
      :beat(Beat { ..(@recent(back) else return []), speed: speed.percent }),
    ]
    :change_speed(speed) => {
      @speed = speed
      []
    }
    :junk(is_blank) => [if is_blank { :blank } else { :unreadable }]
    :long_line => [:too_long]
    // These close some sessions, so that there's usually an hour to lose.
    :lost_hour => [Wait.usual, :silent, :silent].flat_map(wait => [
      Line.beat(@next(:ann, wait, :steady, true)),
      Line.beat(@next(:bob, :no_time, :steady, true)),
      Line.beat(@next(:cy, :no_time, :steady, true)),
    ])
    :new_file | :run | :killed_runs(_) => []
  }
}

fn command_for(quorum: Int, horizon: Horizon, checkpoint_every: Int?) -> Text {
  var command = "run in out --silence {silence}ms --lateness {lateness}ms --quorum {quorum}"
  if horizon != :usual { command.add(" --horizon {horizon.ms}ms") }
  if checkpoint_every is some(lines) { command.add(" --checkpoint-every {lines}") }
  command
}

fn deliver(edit steps: List<Step>, source: Str, lines: [Line]) {
  name = "{source}/{steps.size.zero_pad(3)}.jsonl".trim_prefix("/")
  write_file("in/{name}", lines.map(line => line.text()).join(""))
  steps.push(:file(source, name, lines))
}

test "the files match the model's, however the work is divided or interrupted" (
  events: Events,
  quorum: Small,
  horizon: Horizon,
  checkpoint_every: Small?,
) with scenarios {
  command = command_for(quorum, horizon, checkpoint_every)
  with_machine(() => {
    var players = Players {}, steps: List<Step> = [:add("")], lines = List<Line>()
    var give_up = ""
    for event in events + [:run] {
      lines.append(players.lines_for(event, horizon))
      if event is :new_file | :run | :killed_runs(_) | :lost_hour {
        deliver(edit steps, "", replace(edit lines, []))
      }

      if event is :run | :lost_hour {
        expect_a_run_to_give(command + give_up, expected_after(steps, quorum, horizon.ms))
      }

      if event is :lost_hour { give_up = lose_an_hour(command, edit steps) }

      if event is :killed_runs(count) {
        kill_runs(command + give_up, count, expected_after(steps, quorum, horizon.ms))
      }
    }

    until = 72 * hour
    last_command = "{command} --until {clock(until)}"
    expected = expected_after(steps + [:until(until)], quorum, horizon.ms)
    kill_runs(last_command, Sim.below(3), expected)
    expect_a_run_to_give(last_command, expected)
  })
}

// North is added later, if at all, and comes between the others by name.
type Region = east | north | west

type News =
  | sent(Event, Region)
  | mirrored(Event)
  | tie(Who, Move, Move, Region)  // one heartbeat from this region, and another from west
  | dispute(Who, Speed, Region)   // west's heartbeat, this region's copy of it, and west's next
  | run(Run)

type Stream = List<News> where it.size <= 40

data Run {
  adds_north: Bool,
  stalled: Region? = none,  // Its files come only in a later run.
  lines_per_file: FileSize = 12,
  retires: Region? = none,
  until_now: Bool = false,
  kills: Small?,
  loses_hour: Bool = false,
}

type FileSize = Int where 3 <= it <= 12

fn Players.send(edit self, news: News, horizon: Horizon, edit unsent: Map<Region, List<Line>>) {
  match news {
    :sent(event, region) => unsent[region].append(@lines_for(event, horizon))
    :mirrored(event) => {
      lines = @lines_for(event, horizon)
      for _, edit file in unsent { file.extend(lines) }
    }
    :tie(who, first, second, region) => {
      unsent[region].push(:beat(@next(who, :usual, first, true)))
      unsent[:west].push(:beat(@next(who, :no_time, second, true)))
    }
    :dispute(who, speed, region) => {
      beat = @next(who, :usual, :steady, true)
      unsent[:west].push(:beat(beat))
      unsent[region].push(:beat(Beat { ..beat, speed: speed.percent }))
      unsent[:west].push(:beat(@next(who, :usual, :steady, true)))
    }
    :run(_) => {}
  }
}

// The model takes the files in the order of their delivery, and the program by their cutoffs.
test "with sources, the files match the model's, however they interleave" (
  stream: Stream,
  quorum: Small,
  horizon: Horizon,
  checkpoint_every: Small?,
) with scenarios {
  set_time_limit(300s)
  command = command_for(quorum, horizon, checkpoint_every) + " --sources west,east"
  with_machine(() => {
    var players = Players {}, steps: List<Step> = [:add("west"), :add("east")]
    var unsent = Map.of(Region.all, region => (region, List<Line>()))
    var added = Set.of([Region.east, :west]), retired = Set<Region>(), give_up = ""
    for index, news in stream + [:run(Run { adds_north: true, until_now: true, kills: 2 })] {
      players.send(news, horizon, edit unsent)
      :run(run) = news else continue

      if run.loses_hour { players.send(:mirrored(:lost_hour), horizon, edit unsent) }
      var options = copy give_up
      if run.adds_north {
        options.add(" --sources north")
        steps.push(:add("north"))
        added.add(:north)
      }

      for region in added {
        if region == run.stalled { continue }
        lines = replace(edit unsent[region], [])
        for part in lines.chunks(run.lines_per_file) { deliver(edit steps, region.name, part) }
      }

      if run.retires is some(region)
          and added.has(region)
          and added.any(other => other != region and not retired.has(other)) {
        options.add(" --retire {region.name}")
        steps.push(:retire(region.name))
        retired.add(region)
      }

      if run.until_now {
        at = if index < stream.size { players.now } else { 72 * hour }
        options.add(" --until {clock(at)}")
        steps.push(:until(at))
      }

      expected = expected_after(steps, quorum, horizon.ms)
      kill_runs(command + options, run.kills else 0, expected)
      expect_a_run_to_give(command + options, expected)
      if run.loses_hour { give_up = lose_an_hour(command, edit steps) }
    }
  })
}
