// Made-up players, which turn generated events into the lines of an inbox.
import ./model { Beat, Line, silence }

table Who | viewer: Str | title: Str {
  ann     | "ann"       | "dune"
  ann_too | "ann"       | "up"
  bob     | "bob"       | "dune"
  cy      | "cy"        | "dune"
}

// These are on each side of the ten seconds that set the drift, the lateness and the silence.
table Wait      | ms: Int {
  no_time       | 0
  instant       | 9
  brief         | 3009
  almost_usual  | 9999
  usual         | 10_000
  just_in_time  | -60_000
  just_late     | -60_001
  almost_silent | 599_999
  silent        | 600_000
  long          | 2_400_000
}

pub table Horizon | ms: Int {
  short           | 600_000
  usual           | 86_400_000
}

// How far past the horizon a wrong clock is.
table Excess | ms: Int {
  nothing    | 0
  barely     | 1
  days       | 864_000_000
}

table Speed | percent: Int? {
  unsaid    | none
  normal    | 100
  slowest   | 25
  odd       | 133
  fastest   | 400
}

type Move =
  | steady
  | ahead
  | skip
  | lag
  | stall
  | behind
  | longest_stall
  | away
  | still
  | creep
  | nudge
  | drag
  | back

pub type Event =
  | beat(Who, Wait, Move, Bool)
  | beats(Who, Pace, Move, Move)
  | wrong_clocks(Small, Excess)
  | resend(u8)
  | resend_at(u8, Speed)
  | change_speed(Speed)
  | junk(is_blank: Bool)
  | long_line
  | new_file
  | run
  | killed_runs(Small)
  | lost_hour

type Pace = Wait where it.ms > 0 and it.ms <= 10_000
pub type Small = Int where 1 <= it <= 3

// Makes up heartbeats, each from its viewer's last one.
pub data Players { now: Int = 7_000_000, sent: List<Beat> = [], speed: Speed = :unsaid }

fn Players.next(edit self, who: Who, wait: Wait, move: Move, is_playing: Bool) -> Beat {
  @now += wait.ms
  last = @sent.last_where(beat => beat.viewer == who.viewer and beat.title == who.title)
  elapsed = (@now - (last?.at else @now)).clamp(0, silence)
  drift = min(elapsed / 10, 1000)
  change = match move {
    :steady => elapsed
    :ahead => elapsed + drift
    :skip => elapsed + drift + 1
    :lag => elapsed - drift
    :stall => elapsed - drift - 1
    :behind => elapsed / 2
    :longest_stall => elapsed - 60_000
    :away => elapsed - 60_001
    :still => 0
    :creep => 1
    :nudge => drift
    :drag => -drift - 1
    :back => -15_000
  }

  // Playback is at the last heartbeat's speed. The other moves are the same at any.
  is_playback = move is not (:creep | :nudge | :drag | :back)
  distance = if is_playback { (change * (last?.speed else 100)).ceil_div(100) } else { change }
  position = (last?.position else 20_000_000) + distance
  speed = @speed.percent
  beat = Beat { viewer: who.viewer, title: who.title, at: @now, position, is_playing, speed }
  @sent.push(beat)
  beat
}

fn Players.recent(self, back: u8) -> Beat? { @sent.get(@sent.size - 1 - Int(back) % 4) }

pub fn Players.lines_for(edit self, event: Event, horizon: Horizon) -> List<Line> {
  match event {
    :beat(who, wait, move, is_playing) => [:beat(@next(who, wait, move, is_playing))]
    :beats(who, pace, first, second) =>
      [first, second].map(move => Line.beat(@next(who, pace, move, true)))
    :wrong_clocks(count, excess) => ["xia", "yan", "zed"][..count].map(viewer => {
      at = @now + horizon.ms + excess.ms
      Line.beat(Beat { viewer, title: "dune", at, position: 0, is_playing: true })
    })
    :resend(back) => [:beat(@recent(back) else return [])]
    :resend_at(back, speed) => [
      :beat(Beat { ..(@recent(back) else return []), speed: speed.percent }),
    ]
    :change_speed(speed) => {
      @speed = speed
      []
    }
    :junk(is_blank) => [if is_blank { :blank } else { :unreadable }]
    :long_line => [:too_long]
    // These close some sessions, so that there's usually an hour to lose.
    :lost_hour => [Wait.usual, :silent, :silent].flat_map(wait => [
      Line.beat(@next(:ann, wait, :steady, true)),
      Line.beat(@next(:bob, :no_time, :steady, true)),
      Line.beat(@next(:cy, :no_time, :steady, true)),
    ])
    :new_file | :run | :killed_runs(_) => []
  }
}

// North is added later, if at all, and comes between the others by name.
pub type Region = east | north | west

pub type News =
  | sent(Event, Region)
  | mirrored(Event)
  | tie(Who, Move, Move, Region)  // one heartbeat from this region, and another from west
  | dispute(Who, Speed, Region)   // west's heartbeat, this region's copy of it, and west's next
  | run(Run)

pub data Run {
  adds_north: Bool,
  stalled: Region? = none,  // Its files come only in a later run.
  lines_per_file: FileSize = 12,
  retires: Region? = none,
  until_now: Bool = false,
  kills: Small?,
  loses_hour: Bool = false,
}

type FileSize = Int where 3 <= it <= 12

pub fn Players.send(edit self, news: News, horizon: Horizon, edit unsent: Map<Region, List<Line>>) {
  match news {
    :sent(event, region) => unsent[region].append(@lines_for(event, horizon))
    :mirrored(event) => {
      lines = @lines_for(event, horizon)
      for _, edit file in unsent { file.extend(lines) }
    }
    :tie(who, first, second, region) => {
      unsent[region].push(:beat(@next(who, :usual, first, true)))
      unsent[:west].push(:beat(@next(who, :no_time, second, true)))
    }
    :dispute(who, speed, region) => {
      beat = @next(who, :usual, :steady, true)
      unsent[:west].push(:beat(beat))
      unsent[region].push(:beat(Beat { ..beat, speed: speed.percent }))
      unsent[:west].push(:beat(@next(who, :usual, :steady, true)))
    }
    :run(_) => {}
  }
}
