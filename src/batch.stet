// One run: it takes up the checkpoint, and reads whatever in the inbox hasn't been read.
import error
import io
import system
import ./checkpoint { Checkpoint, Input }
import ./heartbeat { Instant }
import ./inbox
import ./job { Job, Totals, Unwritten }
import ./policy { Positive, Wanted }
import ./source { unnamed }
import ./store { Store }

pub data Request {
  wanted: Wanted,
  sources: List<Text>,  // to be added
  retire: List<Text>,
  until: Instant?,
  checkpoint_every: Positive?,
  abandon: Text?,
  give_up: List<Text>,
}

pub data Outcome {
  counts: Totals,                   // for this run alone
  still_being_written: List<Text>,  // the files that held the run up
}

const min_lines_per_checkpoint = 100_000
const max_unwritten_bytes = 32_000_000

// A run's work in memory, which is ahead of the disk until the next commit.
type Batch {
  state: Checkpoint,
  checkpoint_every: Positive?,
  unwritten: Unwritten = Map(),
  lines_until_commit: Int = 0,
  beyond_horizon: Int = 0,  // how many such heartbeats this run has accepted
}

// It can't fail with `store.Damaged`, so no damage is reported before the drafts have been held.
pub fn run(from: Path, to: Path, request: Request) -> Outcome fails io.Error | error.Error {
  // A run that reports success has committed all that it read.
  claim if succeeds {
    after Batch.read_inbox returned _ { Batch.commit returned _ }
  }

  claim if succeeds { Batch.read_inbox returned _ }

  // A run that's refused for its sources, or for a name to give up, reads no heartbeats, and saves
  // nothing.
  claim before Batch.read_inbox(_, _, _) {
    take_up_sources returned _ and Store.find_lost returned _
  }

  claim before Store.save(_, _) { take_up_sources returned _ and Store.find_lost returned _ }

  claim before Checkpoint.give_up(_, file) {
    last Store.find_lost(_, _, names) returned lost and names == request.give_up and lost.has(file)
  }

  if io.is_within(from, to) {
    fail error.other("the inbox can't be inside the output folder")
  }

  _ = inbox.list(from)  // A mistyped inbox shouldn't leave an output folder behind.

  out = Store.open(to)
  var state = resume_or_start(out, to, request)
  has_new_sources = take_up_sources(edit state.job, from, to, request)
  lost = out.find_lost(state, request.give_up)
  for file in lost { state.give_up(file) }

  // A run keeps these even if it fails, as it may while it recovers, before its first commit.
  if has_new_sources or not lost.is_empty() { out.save(state) }

  var batch = Batch { state, checkpoint_every: request.checkpoint_every }

  outcome = batch.catch_up(from, out, request) catch e {
    batch.warn_of_horizon()  // The next run won't, for those that were committed.
    match e {
      store.Damaged(damage) => fail out.hold_drafts(batch.state, damage)
      io.Error(other) => fail other
      error.Error(other) => fail other
    }
  }

  batch.warn_of_horizon()
  outcome
}

fn Batch.catch_up(edit self, from: Path, out: Store, request: Request) -> Outcome {
  // A promise applies only once the inbox has been read, and no file was still being written.
  claim before Job.retire(_, names) {
    last Batch.read_inbox returned held_up and held_up.is_empty() and names == request.retire
  }

  claim before Job.expect_nothing_before(_, at) { Job.retire returned _ and at == request.until }

  out.recover(edit @state)
  @plan_next_commit()
  before = copy @state.job.totals

  if request.abandon is some(name) { @abandon(name, out) }

  still_being_written = @read_inbox(from, out)
  if still_being_written.is_empty() {
    @state.job.retire(request.retire)
    if request.until is some(until) { @state.job.expect_nothing_before(until) }
  }

  @commit(out)
  Outcome { counts: @state.job.totals.since(before), still_being_written }
}

fn Batch.abandon(edit self, name: Str, out: Store) {
  input = @state.reading.values().first_where(partway => partway.name == name) else return
  @state.finish(input)

  // If another source's file is lost too, this run will fail, and the next has to give that one up.
  if not @state.reading.is_empty() { @commit(out) }
}

fn Batch.warn_of_horizon(self) {
  if @beyond_horizon == 0 { return }
  noun = if @beyond_horizon == 1 { "heartbeat" } else { "heartbeats" }
  advice: LogLine = "If there's a real gap in the data, --until gets past it"
  Log.line("sessions: accepted {@beyond_horizon} {noun} beyond the horizon. {advice}")
}

fn resume_or_start(out: Store, to: Path, request: Request) -> Checkpoint {
  wanted = request.wanted
  saved = out.last_saved() else {
    out.check_unused()
    return Checkpoint.new(wanted.over(policy.defaults), request.sources.first() else unnamed)
  }

  in_force = saved.job.tracker.policy
  if wanted.over(in_force) != in_force {
    options = system.unquoted_line(in_force.as_options())
    fail error.other("{to.display()} was begun with {options}, which can't be changed")
  }

  saved
}

// Adds the new sources, or refuses the run. Nothing has been saved yet, so a refusal keeps nothing.
// Returns whether it added any.
fn take_up_sources(edit job: Job, from: Path, to: Path, request: Request) -> Bool {
  if not job.tracker.has_named_sources() {
    if request.sources.is_empty() and request.retire.is_empty() { return false }
    fail error.other("{to.display()} has no sources, and only its first run can give it any")
  }

  new_names = request.sources.filter(name => not job.tracker.has_source(name))
  for name in new_names { job.add_source(name) }
  for name in request.retire {
    if not job.tracker.has_source(name) { fail error.other("can't retire {name}: no such source") }
  }

  if not job.tracker.can_retire(request.retire) {
    fail error.other("can't retire {request.retire.join(",")}: no other source would be left")
  }

  inbox.check_only_sources(from, name => job.tracker.has_source(name))
  not new_names.is_empty()
}

// A source's files that this run has yet to read, in order.
type Backlog { source: Size, unread: Deque<Input>, open: inbox.OpenInput? = none }

// A source stops at a file that's still being written, since to read past it would make its
// heartbeats late. Returns the names of such files.
fn Batch.read_inbox(edit self, from: Path, out: Store) -> List<Text> {
  var backlogs = List<Backlog>(), still_being_written = List<Text>()
  for source in 0..@state.job.tracker.sources.size { backlogs.push(@find_backlog(from, source)) }

  // The slowest source is always read next, a piece at a time. So none gets far ahead of the
  // folder's cutoff, with its heartbeats waiting in memory, however long the files are.
  while backlogs.find_min_by(backlog => @cutoff_of(backlog.source)) is some(slowest) {
    edit backlog = backlogs[slowest]
    if edit backlog.open is some(file) {
      if not @read_some(backlog.source, edit file, out) { backlog.open = none }
    } else if backlog.unread.pop_front() is some(input) {
      if inbox.is_being_written(from, input.name) {
        still_being_written.push(input.name)
        still_being_written.append(@others_being_written(from, backlog))
        backlog.unread.clear()
      } else {
        backlog.open = inbox.open(from, input)
      }
    } else {
      _ = backlogs.remove(slowest)
    }
  }

  still_being_written.sorted()
}

fn Batch.cutoff_of(self, source: Size) -> Instant { @state.job.tracker.sources[source].cutoff.at }

fn Batch.find_backlog(edit self, from: Path, source: Size) -> Backlog {
  source_name = @state.job.tracker.sources[source].name
  var unread = Deque<Input>()
  if @state.reading.get(source_name) is some(interrupted) { unread.push_back(interrupted) }
  for name in inbox.list_without_gaps(from, source_name, name => @state.is_new(source_name, name)) {
    if @state.is_new(source_name, name) {
      unread.push_back(Input { name })
    } else if edit @state.finished.get(name) is some(input) {
      inbox.check_unchanged(from, edit input)
    }
  }

  Backlog { source, unread }
}

// A run without sources names only the file that it stopped at.
fn Batch.others_being_written(self, from: Path, backlog: Backlog) -> List<Text> {
  if not @state.job.tracker.has_named_sources() { return [] }
  backlog.unread.map(input => input.name).filter(name => inbox.is_being_written(from, name))
}

// Returns whether the file has more.
fn Batch.read_some(edit self, source: Size, edit file: inbox.OpenInput, out: Store) -> Bool {
  // A checkpoint that comes in another source's turn says to resume after these lines.
  claim if succeeds and result and file.place.lines > 0 {
    @state.reading.get(file.place.source()) == file.place
  }

  has_more = file.read_some((place, line) => {
    // Each line is taken once. A checkpoint comes before it, and says to resume at it.
    claim if succeeds { Job.take_line.calls.size == 1 }
    claim before Job.take_line(_, from, input, number, taken, _) {
      from == source and input == place.name and number == place.lines + 1 and taken == line
    }

    claim before Store.commit(_, state, _) {
      not Job.take_line called
        and state.reading.get(place.source()) == if place.lines > 0 { place } else { none }
    }

    if @is_commit_due() {
      @state.resume_at(place)
      @commit(out)
    }

    is_beyond_horizon =
      @state.job.take_line(source, place.name, place.lines + 1, line, edit @unwritten)
    @beyond_horizon += Int(is_beyond_horizon)
    @lines_until_commit -= 1
  })

  if has_more { @state.resume_at(file.place) } else { @state.finish(file.place) }
  has_more
}

fn Batch.commit(edit self, out: Store) {
  // The store gets every line that's owed, and they're forgotten only once it has them.
  claim before Store.commit(_, state, unwritten) {
    state.job.has_filed((old @state).job, old @unwritten, unwritten)
  }

  claim if succeeds { Store.commit returned _ and @unwritten.is_empty() }
  claim Store.commit.calls.size <= 1

  @state.job.close_sessions(edit @unwritten)
  out.commit(edit @state, @unwritten)
  @unwritten.clear()
  @plan_next_commit()
}

// Long lines that are set aside bring a commit forward, so that they don't pile up in memory. They
// may be for thousands of files, so they're only added up now and then.
fn Batch.is_commit_due(self) -> Bool {
  if @lines_until_commit == 0 { return true }
  if @lines_until_commit % 128 != 0 { return false }
  var total = 0
  for _, lines in @unwritten { total += lines.size }
  total > max_unwritten_bytes
}

// A large checkpoint is saved less often, so that the time spent on it stays in proportion.
fn Batch.plan_next_commit(edit self) {
  tracker = @state.job.tracker
  waiting = tracker.sources.sum(source => source.waiting.size)
  entries = waiting + tracker.open.size + @state.finished.size
  @lines_until_commit = @checkpoint_every else max(min_lines_per_checkpoint, entries)
}
