// Turns lines of input into lines of output. It touches no files.
import bytes { Bytes }
import json { Json }
import time
import ./heartbeat { Instant }
import ./output { OutputFile }
import ./policy { Policy }
import ./settling
import ./source { unnamed }
import ./tracker { Closed, Tracker }

pub data Totals {
  lines: Int = 0,
  accepted: Int = 0,
  duplicates: Int = 0,
  late: Int = 0,
  rejected: Int = 0,
  closed_sessions: Int = 0,
}

pub Totals is Json

pub fn Totals.since(self, earlier: Totals) -> Totals {
  Totals {
    lines: @lines - earlier.lines,
    accepted: @accepted - earlier.accepted,
    duplicates: @duplicates - earlier.duplicates,
    late: @late - earlier.late,
    rejected: @rejected - earlier.rejected,
    closed_sessions: @closed_sessions - earlier.closed_sessions,
  }
}

pub type Job { pub readonly tracker: Tracker, pub readonly totals: Totals = Totals {} }
  // Each line is counted in exactly one way.
  claim @totals.lines == @totals.accepted + @totals.duplicates + @totals.late + @totals.rejected

pub Job is Bytes { is_saved = true }

// Lines that still have to be added to the output files.
pub type Unwritten = Map<OutputFile, List<u8>>

spec fn lines_for(unwritten: Unwritten, file: OutputFile) -> [u8] { unwritten.get(file) else [] }

// Whether `now` has this one line more than `was`, at the end of this file.
spec fn adds_line(was: Unwritten, now: Unwritten, file: OutputFile, line: [u8]) -> Bool {
  lines_for(now, file) == lines_for(was, file) + line + ['\n']
    and every other: OutputFile { other == file or now.get(other) == was.get(other) }
}

pub fn Job.new(policy: Policy, first_source: Str = unnamed) -> Job {
  Job { tracker: Tracker.new(policy, first_source) }
}

// Takes one line, without its newline, from the input file of that name, whose source is at index
// `from`. Returns whether it accepted a heartbeat that's beyond the horizon.
pub fn Job.take_line(
  edit self,
  from: Size,
  input: Str,
  number: Int,
  line: [u8],
  edit unwritten: Unwritten,
) -> ignorable Bool {
  require from < @tracker.sources.size
  claim every start: Instant {
    unwritten.get(:hour(start)) == (old unwritten).get(:hour(start))
  }

  claim @tracker.settled == (old @tracker).settled and @tracker.policy == (old @tracker).policy

  // Once there's a cutoff, no line moves it by more than the horizon. A heartbeat that's beyond the
  // horizon leaves both it and the row of viewers alone, so no number of them adds up to anything.
  spec source = (old @tracker).sources[from]
  spec cutoff = source.cutoff.at
  claim @tracker.sources.size == (old @tracker).sources.size
  claim if cutoff > time.min_millis {
    cutoff <= @tracker.sources[from].cutoff.at <= cutoff + @tracker.policy.horizon_ms
  }

  spec folder_cutoff = (old @tracker).cutoff()
  claim if folder_cutoff > time.min_millis {
    folder_cutoff <= @tracker.cutoff() <= folder_cutoff + @tracker.policy.horizon_ms
  }

  claim if cutoff > time.min_millis and heartbeat.parse(line) returns beat {
    if beat.sample.at > cutoff + @tracker.policy.lateness_ms + @tracker.policy.horizon_ms {
      @tracker.sources[from].cutoff == source.cutoff
    }
  }

  // Only a blank line goes uncounted, and only if it isn't too long.
  spec is_blank = line.size <= 16_384 and line.trim().is_empty()
  spec was = old @totals
  claim if is_blank {
    identical(self, old self) and identical(unwritten, old unwritten)
  }

  claim @totals.lines == was.lines + Int(not is_blank)
  claim @totals.closed_sessions == was.closed_sessions

  // A line that isn't a heartbeat is set aside, with its number and the reason.
  claim if not is_blank and heartbeat.parse(line) fails invalid {
    @totals == Totals { ..was, lines: @totals.lines, rejected: was.rejected + 1 }
      and adds_line(
        old unwritten,
        unwritten,
        :rejected(input),
        output.rejected_line(number, invalid.reason, line),
      )
      and identical(@tracker, old @tracker)
  }

  // A heartbeat is set aside as it was written if it's late in its own source, and otherwise waits.
  claim if not is_blank and heartbeat.parse(line) returns beat {
    @tracker.has_taken(old @tracker, from, beat)
      and if source.is_late(beat) {
        @totals == Totals { ..was, lines: @totals.lines, late: was.late + 1 }
          and adds_line(old unwritten, unwritten, :late(input), line)
      } else if (old @tracker).is_waiting(beat) {
        @totals == Totals { ..was, lines: @totals.lines, duplicates: was.duplicates + 1 }
          and identical(unwritten, old unwritten)
      } else {
        @totals == Totals { ..was, lines: @totals.lines, accepted: was.accepted + 1 }
          and identical(unwritten, old unwritten)
      }
  }

  claim result
    == (@totals.accepted > was.accepted
      and heartbeat.parse(line) returns beat
      and source.cutoff.is_beyond_horizon(beat.sample.at, @tracker.policy))

  if line.trim().is_empty() and not heartbeat.is_too_long(line) { return false }
  @totals.lines += 1
  beat = heartbeat.parse(line) catch invalid {
    @totals.rejected += 1
    add_line(edit unwritten, :rejected(input), output.rejected_line(number, invalid.reason, line))
    return false
  }

  is_beyond_horizon =
    @tracker.sources[from].cutoff.is_beyond_horizon(beat.sample.at, @tracker.policy)
  admission = @tracker.admit(from, beat)
  match admission {
    :accepted => @totals.accepted += 1
    :duplicate => @totals.duplicates += 1
    :late => {
      @totals.late += 1
      add_line(edit unwritten, :late(input), line)
    }
  }

  admission == :accepted and is_beyond_horizon
}

pub fn Job.add_source(edit self, name: Str) { @tracker.add_source(name) }
pub fn Job.retire(edit self, names: [Text]) { @tracker.retire(names) }
pub fn Job.expect_nothing_before(edit self, at: Instant) { @tracker.expect_nothing_before(at) }

// Whether every session that ends in the hour from `start` has been closed.
pub fn Job.is_hour_complete(self, start: Instant) -> Bool {
  // An hour isn't complete while it has an open session or a heartbeat that's waiting.
  claim if result {
    every _, session in @tracker.open { session.last.at >= start + output.hour_ms }
  }

  claim if result {
    every source in @tracker.sources {
      every id, _ in source.waiting { id.at >= start + output.hour_ms }
    }
  }

  // And it isn't held back once the silence has passed after its end.
  claim if @tracker.settled >= start + 3_600_000 + @tracker.policy.silence_ms { result }

  @tracker.settled - (start + output.hour_ms) >= @tracker.policy.silence_ms
}

// The end of the latest hour that's complete.
pub fn Job.complete_before(self) -> Instant? {
  claim every start: Instant {
    if start % output.hour_ms == 0 {
      @is_hour_complete(start) == (result is some(end) and start < end)
    }
  }

  if not @is_hour_complete(time.min_millis) { return none }
  output.start_of_hour(@tracker.settled - @tracker.policy.silence_ms)
}

// Whether this is `earlier` settled up to its cutoff, with the sessions that this closed
// counted, and added to `was` to give `now`.
pub spec fn Job.has_filed(self, earlier: Job, was: Unwritten, now: Unwritten) -> Bool {
  @tracker.settled == earlier.tracker.cutoff() and any over: List<Closed> {
    settling.settles_to(earlier.tracker, @tracker, over)
      and adds_sessions(was, now, over)
      and @totals == Totals { ..earlier.totals, closed_sessions: @totals.closed_sessions }
      and @totals.closed_sessions == earlier.totals.closed_sessions + over.size
  }
}

// Each session is written once, in order, under the hour of its end. Nothing else is added or lost.
spec fn adds_sessions(was: Unwritten, now: Unwritten, over: [Closed]) -> Bool {
  every file: OutputFile {
    lines_for(now, file) == lines_for(was, file) + over.flat_map(closed => line_in(file, closed))
  }
}

spec fn line_in(file: OutputFile, closed: Closed) -> [u8] {
  :hour(start) = file else return []
  if start % output.hour_ms != 0 or not start <= closed.session.last.at < start + output.hour_ms {
    return []
  }

  (known_line(closed) else "").bytes + ['\n']
}

// It's never none. But a proof can only use code in a `flat_map` through an optional result.
fn known_line(closed: Closed) -> Text? { output.session_line(closed) }

// Files each session that's over under the hour in which it ended.
pub fn Job.close_sessions(edit self, edit unwritten: Unwritten) {
  // An hour that's complete stays complete, and gets no more lines.
  claim every start: Instant {
    if (old self).is_hour_complete(start) {
      @is_hour_complete(start) and unwritten.get(:hour(start)) == (old unwritten).get(:hour(start))
    }
  }

  claim @has_filed(old self, old unwritten, unwritten)

  over = @tracker.settle()
  @totals.closed_sessions += over.size
  for done, closed in over {
    invariant adds_sessions(old unwritten, unwritten, over[..done])

    hour = output.start_of_hour(closed.session.last.at)
    add_line(edit unwritten, :hour(hour), output.session_line(closed))
  }
}

fn add_line(edit unwritten: Unwritten, take file: OutputFile, line: [u8]) {
  claim adds_line(old unwritten, unwritten, old file, line)

  edit lines = unwritten.get_or_insert(file, [])
  lines.extend(line)
  lines.push('\n')
}
