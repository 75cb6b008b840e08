// Compares the whole program with a slow model, which holds everything at once, never restarts,
// and calls none of the program's code. Its times and positions are in milliseconds.
import sim
import server/scenarios { power_loss, run_command, write_file }
import ./main
import ./scene { kill_at, published }

const silence = 600_000
const lateness = 60_000
const hour = 3_600_000

data Beat { viewer: Text, title: Text, at: Int, position: Int, is_playing: Bool }

fn clock(at: Int) -> Text {
  "2027-01-{(1 + at / hour / 24).zero_pad(2)}T{(at / hour % 24).zero_pad(2)}:"
    + "{(at / 60_000 % 60).zero_pad(2)}:{(at / 1000 % 60).zero_pad(2)}.{(at % 1000).zero_pad(3)}Z"
}

fn Beat.line(self) -> Text {
  state = if @is_playing { "playing" } else { "paused" }
  "\{\"viewer\":\"{@viewer}\",\"title\":\"{@title}\",\"at\":\"{clock(@at)}\","
    + "\"position_ms\":{@position},\"state\":\"{state}\"}\n"
}

type Line = beat(Beat) | blank | unreadable | too_long

fn Line.text(self) -> Text {
  match self {
    :beat(beat) => beat.line()
    :blank => " \n"
    :unreadable => "\{}\n"
    :too_long => " ".repeat(16_385) + "\n"
  }
}

// The furthest that `quorum` different viewers in a row have ever got, less the lateness.
fn cutoff(believed: [Beat], quorum: Int) -> Int? {
  var reached = List<Int>()
  for end in 0..=believed.size {
    var latest = Map<Text, Int>()
    for _, beat in reverse believed[..end] {
      if latest.size < quorum and not latest.has(beat.viewer) { latest[beat.viewer] = beat.at }
    }

    if latest.size == quorum and latest.values().min() is some(at) { reached.push(at) }
  }

  reached.max().map(furthest => furthest - lateness)
}

// Cuts the title wherever a played part starts or ends, and joins up the pieces that were played.
fn seen_runs(played: [(Int, Int)]) -> List<(Int, Int)> {
  cuts = Set.of(played.map(part => part.0) + played.map(part => part.1)).keys().sorted()
  starts = cuts.filter(cut => is_played(played, cut) and not is_played(played, cut - 1))
  ends = cuts.filter(cut => is_played(played, cut - 1) and not is_played(played, cut))
  List.filled_by(starts.size, i => (starts[i], ends[i]))
}

fn is_played(played: [(Int, Int)], position: Int) -> Bool {
  played.any(((from, to)) => from <= position < to)
}

fn session_line(beats: [Beat]) -> Text {
  var watched = 0, paused = 0, seeking = 0, seeks = 0, played = List<(Int, Int)>()
  for i in 1..beats.size {
    elapsed = beats[i].at - beats[i - 1].at
    moved = beats[i].position - beats[i - 1].position
    expected = if beats[i - 1].is_playing { elapsed } else { 0 }
    gap = (moved - expected).abs()
    is_steady = gap * 10 <= elapsed and gap <= 1000
    if is_steady and expected == 0 {
      paused += elapsed
    } else if is_steady or moved == 0 or (0 < moved < expected and gap <= 60_000) {
      watched += if is_steady { elapsed } else { moved }
      paused += if is_steady { 0 } else { elapsed - moved }
      played.push((beats[i - 1].position, beats[i].position))
    } else {
      seeking += elapsed
      seeks += 1
    }
  }

  seen = seen_runs(played)
  runs = seen.map(((from, to)) => "[{from},{to}]").join(",")
  "\{\"viewer\":\"{beats[0].viewer}\",\"title\":\"{beats[0].title}\","
    + "\"start\":\"{clock(beats[0].at)}\",\"end\":\"{clock(beats[beats.size - 1].at)}\","
    + "\"heartbeats\":{beats.size},\"watched_ms\":{watched},\"paused_ms\":{paused},"
    + "\"seeking_ms\":{seeking},\"seeks\":{seeks},"
    + "\"seen_ms\":{seen.sum(((from, to)) => to - from)},\"seen\":[{runs}]}\n"
}

data Expected { files: Map<Text, Text>, totals: Text }

// What should have been published and counted after these files, and `--until` if there is one.
fn expected_after(files: [(Text, List<Line>)], quorum: Int, horizon: Int, until: Int) -> Expected {
  var expected = Map<Text, Text>(), accepted = List<Beat>(), duplicates = 0, late = 0, rejected = 0
  var believed = List<Beat>()  // those accepted that weren't beyond the horizon
  for (name, lines) in files {
    for index, line in lines {
      match line {
        :blank => {}
        :unreadable => {
          rejected += 1
          expected.get_or_insert("rejected/{name}", "")
            .add("\{\"line\":{index + 1}," + `"reason":"\"viewer\": is needed","text":"{}"}` + "\n")
        }
        :too_long => {
          rejected += 1
          expected.get_or_insert("rejected/{name}", "").add(
            "\{\"line\":{index + 1},"
              + `"reason":"longer than 16384 bytes",`
              + "\"text\":\"{" ".repeat(1024)}\"}\n"
          )
        }
        :beat(beat) if beat.at < (cutoff(believed, quorum) else 0) => {
          late += 1
          expected.get_or_insert("late/{name}", "").add(beat.line())
        }
        :beat(beat) if accepted.has(beat) => duplicates += 1
        :beat(beat) => {
          accepted.push(beat)
          is_beyond = cutoff(believed, quorum) is some(at) and beat.at > at + lateness + horizon
          if not is_beyond { believed.push(beat) }
        }
      }
    }
  }

  var sessions = List<List<Beat>>()
  for beat in accepted.sorted_by(beat => beat.at) {
    found = sessions.find_where(beats => {
      last = beats[beats.size - 1]
      last.viewer == beat.viewer and last.title == beat.title and beat.at - last.at < silence
    })

    if found is some(index) { sessions[index].push(beat) } else { sessions.push([beat]) }
  }

  now = max(until, cutoff(believed, quorum) else 0)
  sessions.sort_by(beats => (beats[beats.size - 1].at, beats[0].viewer[..], beats[0].title[..]))
  for beats in sessions {
    end = beats[beats.size - 1].at
    if (end / hour + 1) * hour + silence <= now {
      expected.get_or_insert("hours/{clock(end)[..13]}.jsonl", "").add(session_line(beats))
    }
  }

  counted = files.sum(((_, lines)) => lines.count(line => line is not :blank))
  closed = sessions.count(beats => beats[beats.size - 1].at + silence <= now)
  totals = "\"totals\":\{\"lines\":{counted},\"accepted\":{accepted.size},"
    + "\"duplicates\":{duplicates},\"late\":{late},\"rejected\":{rejected},"
    + "\"closed_sessions\":{closed}}"
  Expected { files: expected, totals }
}

fn expect_a_run_to_give(command: Str, expected: Expected) {
  expect run_command(command).exit_code == 0
  expect published() == expected.files
  expect run_command("status out").stdout.contains(expected.totals)
}

// Each run is killed at a random file operation, and the power may then be cut. Most of the kills
// come early, where the run is still recovering from the one before.
fn kill_runs(command: Str, count: Int, expected: Expected) {
  for _ in 0..count {
    _ = kill_at(command, 1 + Sim.below(sim.one_of([100, 200, 600])))
    if Sim.below(2) == 0 { power_loss() }
    for path, contents in published() { expect expected.files.get(path) == contents }
  }
}

table Who | viewer: Str | title: Str {
  ann     | "ann"       | "dune"
  ann_too | "ann"       | "up"
  bob     | "bob"       | "dune"
  cy      | "cy"        | "dune"
}

// These are on each side of the ten seconds that set the drift, the lateness and the silence.
table Wait      | ms: Int {
  no_time       | 0
  instant       | 9
  brief         | 3009
  almost_usual  | 9999
  usual         | 10_000
  just_in_time  | -60_000
  just_late     | -60_001
  almost_silent | 599_999
  silent        | 600_000
  long          | 2_400_000
}

table Horizon | ms: Int {
  short       | 600_000
  usual       | 86_400_000
}

// How far past the horizon a wrong clock is.
table Excess | ms: Int {
  nothing    | 0
  barely     | 1
  days       | 864_000_000
}

type Move =
  | steady
  | ahead
  | skip
  | lag
  | stall
  | behind
  | longest_stall
  | away
  | still
  | nudge
  | drag
  | back

type Event =
  | beat(Who, Wait, Move, Bool)
  | beats(Who, Pace, Move, Move)
  | wrong_clocks(Small, Excess)
  | resend(u8)
  | junk(is_blank: Bool)
  | long_line
  | new_file
  | run
  | killed_runs(Small)

type Pace = Wait where it.ms > 0 and it.ms <= 10_000
type Small = Int where 1 <= it <= 3
type Events = List<Event> where it.size <= 60

// Makes up heartbeats, each from its viewer's last one.
type Players { now: Int = 7_000_000, sent: List<Beat> = [] }

fn Players.next(edit self, who: Who, wait: Wait, move: Move, is_playing: Bool) -> Beat {
  @now += wait.ms
  last = @sent.last_where(beat => beat.viewer == who.viewer and beat.title == who.title)
  elapsed = (@now - (last?.at else @now)).clamp(0, silence)
  drift = min(elapsed / 10, 1000)
  change = match move {
    :steady => elapsed
    :ahead => elapsed + drift
    :skip => elapsed + drift + 1
    :lag => elapsed - drift
    :stall => elapsed - drift - 1
    :behind => elapsed / 2
    :longest_stall => elapsed - 60_000
    :away => elapsed - 60_001
    :still => 0
    :nudge => drift
    :drag => -drift - 1
    :back => -15_000
  }

  position = (last?.position else 10_000_000) + change
  beat = Beat { viewer: who.viewer, title: who.title, at: @now, position, is_playing }
  @sent.push(beat)
  beat
}

test "the files match the model's, however the work is divided or interrupted" (
  events: Events,
  quorum: Small,
  horizon: Horizon,
  checkpoint_every: Small?,
) with scenarios {
  var command = "run in out --silence {silence}ms --lateness {lateness}ms --quorum {quorum}"
  if horizon != :usual { command.add(" --horizon {horizon.ms}ms") }
  if checkpoint_every is some(lines) { command.add(" --checkpoint-every {lines}") }

  scenarios.run(main.main, autostart: false, () => {
    var players = Players {}, files = List<(Text, List<Line>)>(), lines = List<Line>()
    for event in events + [:run] {
      match event {
        :beat(who, wait, move, is_playing) =>
          lines.push(:beat(players.next(who, wait, move, is_playing)))
        :beats(who, pace, first, second) => for move in [first, second] {
          lines.push(:beat(players.next(who, pace, move, true)))
        }
        :wrong_clocks(count, excess) => for viewer in ["xia", "yan", "zed"][..count] {
          at = players.now + horizon.ms + excess.ms
          lines.push(:beat(Beat { viewer, title: "dune", at, position: 0, is_playing: true }))
        }
        :resend(back) => if players.sent.get(players.sent.size - 1 - Int(back) % 4) is some(beat) {
          lines.push(:beat(beat))
        }
        :junk(is_blank) => lines.push(if is_blank { :blank } else { :unreadable })
        :long_line => lines.push(:too_long)
        :new_file | :run | :killed_runs(_) => {
          name = "{files.size.zero_pad(3)}.jsonl"
          write_file("in/{name}", lines.map(line => line.text()).join(""))
          files.push((name, replace(edit lines, [])))
        }
      }

      if event is :run {
        expect_a_run_to_give(command, expected_after(files, quorum, horizon.ms, 0))
      }

      if event is :killed_runs(count) {
        kill_runs(command, count, expected_after(files, quorum, horizon.ms, 0))
      }
    }

    until = 72 * hour
    last_command = "{command} --until {clock(until)}"
    expected = expected_after(files, quorum, horizon.ms, until)
    kill_runs(last_command, Sim.below(3), expected)
    expect_a_run_to_give(last_command, expected)
  })
}
