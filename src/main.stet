// sessions run INBOX OUT
// sessions status OUT
//
// Turns files of playback heartbeats into hourly files of viewing sessions.
import cli
import file_changes
import file_details
import io
import json
import time
import ./batch
import ./policy { Positive, Wanted }
import ./source
import ./status
import ./store { Store }

// The date on this machine can't affect the sessions.
claim never uses Clock.now

// Only the store changes files.
claim never uses files except [
  files.read,
  Store.open,
  Store.save,
  Store.recover,
  Store.commit,
  Store.hold_drafts,
]

// A run's files are changed through the folder that it opened and locked, and never by a path,
// which may have come to name another folder.
claim never uses files except [
  files.read,
  io.Folder.open_or_create,
  io.Folder.lock,
  io.Folder.make_folders,
  io.Folder.open_to_write,
  io.Folder.create_new,
  io.Folder.save,
  io.Folder.rename,
  io.Folder.rename_new,
  io.Folder.remove,
  io.Folder.remove_tree,
  io.Folder.sync,
  io.File.add,
  file_changes.write_from,
  file_changes.Writer.add,
  file_changes.Writer.sync,
  file_details.set_metadata,
]

claim never uses io.Folder.open_or_create except [Store.open]

// Only a commit publishes a file, which is done by this rename.
claim never uses io.Folder.rename_new except [Store.commit]

// A run's work reaches the store only by the function that has claims about it.
claim never uses Store.commit except [batch.Batch.commit, Store.recover]

// Turns playback heartbeats into hourly files of viewing sessions.
type Command =
  | run(inbox: cli.File, out: cli.File, Run)  // read the new files in INBOX, and publish to OUT
  | status(out: cli.File)                     // describe OUT's checkpoint

Command is cli.Cli

data Run {
  sources: List<Names>,  // read these folders of INBOX, each with its own present, from now on
  retire: List<Name>,  // promise that INBOX has all that this source will ever send
  silence: Span?,  // a session ends after this long with no heartbeat (30m at first)
  lateness: Lateness?,  // how far behind the others a heartbeat may arrive (5m at first)
  quorum: Positive?,  // how many viewers have to reach a time before it's believed (3 at first)
  horizon: Span?,  // a heartbeat further ahead than this has no part in a quorum (24h at first)
  until: Until?,  // promise that INBOX has every heartbeat from before this time
  checkpoint_every: Positive?,  // how many lines to read between checkpoints
  abandon: Text?,  // give up on the rest of a lost file that a run stopped partway through
  give_up: List<Text>,  // never publish this file, which a run has reported as damaged
}

Run is cli.Cli {
  sources as "--sources NAME,..."
  retire as "--retire NAME"
  until as "--until TIME"
  checkpoint_every as "--checkpoint-every LINES"
  abandon as "--abandon NAME"
  give_up as "--give-up NAME"
}

type Name = Text
  where source.is_name(it), "must be 1 to 64 lowercase letters, digits, hyphens or underscores"

type Names = Text
  where it.split(',').all(source.is_name),
    "must be names of 1 to 64 lowercase letters, digits, hyphens or underscores"

type Span = Duration where it >= 1ms, "must be at least 1ms"
type Lateness = Duration where it >= 0s, "can't be negative"
type Until = Moment where time.min_millis <= it.ms() <= time.max_millis

fn Run.request(self) -> batch.Request {
  batch.Request {
    wanted: Wanted {
      silence_ms: @silence?.ms(),
      lateness_ms: @lateness?.ms(),
      quorum: @quorum,
      horizon_ms: @horizon?.ms(),
    },
    sources: @sources.flat_map(names => names.split(',').map(name => copy name)),
    retire: @retire.map(name => name),
    until: @until?.ms(),
    checkpoint_every: @checkpoint_every,
    abandon: @abandon,
    give_up: @give_up,
  }
}

fn run(inbox: Path, out: Path, options: Run) -> u8 {
  outcome = batch.run(inbox, out, options.request())
  Console.print(json.encode(outcome.counts))
  var exit_code: u8 = 0
  for name in outcome.still_being_written {
    exit_code = io.report(3, "sessions: stopped at {name}, which is still being written")
  }

  exit_code
}

fn show_status(out: Path) -> u8 {
  Console.print(json.encode(status.of(out)))
  0
}

fn main() -> u8 {
  command = cli.read<Command>("sessions") catch e { return cli.report(e) }
  match command {
    :run(inbox, out, options) => run(inbox.path(), out.path(), options)
    :status(out) => show_status(out.path())
  } catch e {
    io.report(1, "sessions: {e}")
  }
}
