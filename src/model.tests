// Compares the whole program with a slow model, which holds everything at once, never restarts,
// counts in seconds, and calls none of the program's code.
import server/scenarios { run_command, write_file }
import ./main
import ./scene { published }

const silence = 600
const lateness = 60

data Beat { viewer: Text, title: Text, at: Int, position: Int, is_playing: Bool }

fn clock(at: Int) -> Text {
  "2027-01-{(1 + at / 86_400).zero_pad(2)}T{(at / 3600 % 24).zero_pad(2)}:"
    + "{(at / 60 % 60).zero_pad(2)}:{(at % 60).zero_pad(2)}.000Z"
}

fn Beat.line(self) -> Text {
  state = if @is_playing { "playing" } else { "paused" }
  "\{\"viewer\":\"{@viewer}\",\"title\":\"{@title}\",\"at\":\"{clock(@at)}\","
    + "\"position_ms\":{@position * 1000},\"state\":\"{state}\"}\n"
}

// The furthest that `quorum` different viewers in a row have ever got, less the lateness.
fn watermark(accepted: [Beat], quorum: Int) -> Int {
  var furthest = 0
  for end in 0..=accepted.size {
    var latest = Map<Text, Int>()
    for _, beat in reverse accepted[..end] {
      if latest.size < quorum and not latest.has(beat.viewer) { latest[beat.viewer] = beat.at }
    }

    if latest.size == quorum and latest.values().min() is some(at) { furthest = max(furthest, at) }
  }

  furthest - lateness
}

fn session_line(beats: [Beat]) -> Text {
  var watched = 0, paused = 0, seeking = 0, seeks = 0, seen = Set<Int>()
  for i in 1..beats.size {
    elapsed = beats[i].at - beats[i - 1].at
    moved = beats[i].position - beats[i - 1].position
    expected = if beats[i - 1].is_playing { elapsed } else { 0 }
    drift = if elapsed >= 10 { 1 } else { 0 }
    is_steady = (moved - expected).abs() <= drift
    if is_steady and expected == 0 {
      paused += elapsed
    } else if is_steady or moved == 0 or (0 < moved < expected and expected - moved <= 60) {
      watched += if is_steady { elapsed } else { moved }
      paused += if is_steady { 0 } else { elapsed - moved }
      for second in beats[i - 1].position..beats[i].position { _ = seen.add(second) }
    } else {
      seeking += elapsed
      seeks += 1
    }
  }

  starts = seen.keys().filter(second => not seen.has(second - 1)).sorted()
  ends = seen.keys().filter(second => not seen.has(second + 1)).sorted()
  runs = List.filled_by(starts.size, i => "[{starts[i] * 1000},{(ends[i] + 1) * 1000}]").join(",")
  "\{\"viewer\":\"{beats[0].viewer}\",\"title\":\"{beats[0].title}\","
    + "\"start\":\"{clock(beats[0].at)}\",\"end\":\"{clock(beats[beats.size - 1].at)}\","
    + "\"heartbeats\":{beats.size},\"watched_ms\":{watched * 1000},\"paused_ms\":{paused * 1000},"
    + "\"seeking_ms\":{seeking * 1000},\"seeks\":{seeks},\"seen_ms\":{seen.size * 1000},"
    + "\"seen\":[{runs}]}\n"
}

// What should have been published after these files, and `--until` if there is one.
fn expected_files(files: [(Text, List<Beat>)], quorum: Int, until: Int) -> Map<Text, Text> {
  var expected = Map<Text, Text>(), accepted = List<Beat>()
  for (name, beats) in files {
    for beat in beats {
      if beat.at < watermark(accepted, quorum) {
        expected.get_or_insert("late/{name}", "").add(beat.line())
      } else if not accepted.has(beat) {
        accepted.push(beat)
      }
    }
  }

  var sessions = List<List<Beat>>()
  for beat in accepted.sorted_by(beat => beat.at) {
    found = sessions.find_where(beats => {
      last = beats[beats.size - 1]
      last.viewer == beat.viewer and last.title == beat.title and beat.at - last.at < silence
    })

    if found is some(index) { sessions[index].push(beat) } else { sessions.push([beat]) }
  }

  sessions.sort_by(beats => (beats[beats.size - 1].at, beats[0].viewer[..], beats[0].title[..]))
  for beats in sessions {
    end = beats[beats.size - 1].at
    if (end / 3600 + 1) * 3600 + silence <= max(until, watermark(accepted, quorum)) {
      expected.get_or_insert("hours/{clock(end)[..13]}.jsonl", "").add(session_line(beats))
    }
  }

  expected
}

table Who | viewer: Str | title: Str {
  ann     | "ann"       | "dune"
  ann_too | "ann"       | "up"
  bob     | "bob"       | "dune"
  cy      | "cy"        | "dune"
}

// These are on each side of the drift, the lateness and the silence.
table Wait      | seconds: Int {
  no_time       | 0
  brief         | 3
  usual         | 10
  just_in_time  | -60
  just_late     | -61
  almost_silent | 599
  silent        | 600
  long          | 2400
}

type Move = steady | ahead | behind | still | skip | back
type Event = beat(Who, Wait, Move, Bool) | beats(Who, Move, Move) | resend(u8) | new_file | run
type Small = Int where 1 <= it <= 3
type Events = List<Event> where it.size <= 60

// Makes up heartbeats, each from its viewer's last one.
type Players { now: Int = 7000, sent: List<Beat> = [] }

fn Players.next(edit self, who: Who, wait: Wait, move: Move, is_playing: Bool) -> Beat {
  @now += wait.seconds
  last = @sent.last_where(beat => beat.viewer == who.viewer and beat.title == who.title)
  elapsed = (@now - (last?.at else @now)).clamp(0, silence)
  change = match move {
    :steady => elapsed
    :ahead => elapsed + 1
    :behind => elapsed / 2
    :still => 0
    :skip => elapsed + 2
    :back => -15
  }

  position = (last?.position else 2000) + change
  beat = Beat { viewer: who.viewer, title: who.title, at: @now, position, is_playing }
  @sent.push(beat)
  beat
}

test "the files match the model's, however the work is divided" (
  events: Events,
  quorum: Small,
  checkpoint_every: Small?,
) with scenarios {
  var command = "run in out --silence {silence}s --lateness {lateness}s --quorum {quorum}"
  if checkpoint_every is some(lines) { command.add(" --checkpoint-every {lines}") }

  scenarios.run(main.main, autostart: false, () => {
    var players = Players {}, files = List<(Text, List<Beat>)>(), beats = List<Beat>()
    for event in events + [:run] {
      match event {
        :beat(who, wait, move, is_playing) => beats.push(players.next(who, wait, move, is_playing))
        :beats(who, first, second) => for move in [first, second] {
          beats.push(players.next(who, :usual, move, true))
        }
        :resend(back) => if players.sent.get(players.sent.size - 1 - Int(back) % 4) is some(beat) {
          beats.push(beat)
        }
        :new_file | :run => {
          name = "{files.size.zero_pad(3)}.jsonl"
          write_file("in/{name}", beats.map(beat => beat.line()).join(""))
          files.push((name, replace(edit beats, [])))
        }
      }

      if event is :run {
        expect run_command(command).exit_code == 0
        expect published() == expected_files(files, quorum, 0)
      }
    }

    until = 3 * 86_400
    expect run_command("{command} --until {clock(until)}").exit_code == 0
    expect published() == expected_files(files, quorum, until)
  })
}
