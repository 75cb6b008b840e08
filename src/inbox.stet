// The folder of heartbeat files. Nothing in it is ever changed.
import error
import file_details
import io
import unix
import ./checkpoint { Input }
import ./fingerprint { Fingerprint, Stamp }
import ./heartbeat { max_line_bytes }
import ./input_name { folder_in, path_in }
import ./message
import ./source { unnamed }

// Returns a source's heartbeat files in the order of their names.
pub fn list(inbox: Path, source: Str = unnamed) -> List<Text> {
  names = io.list_names(folder_in(inbox, source)) catch e {
    if e.reason is :missing and source != unnamed { return [] }
    fail e
  }

  names.filter(is_ready).map(file => input_name.of(source, file))
}

// Like `list`, but if files are arriving in order, no new one is listed without those before it.
//
// A listing may miss a file that arrives during it, and yet have a later one. A second listing has
// all that arrived before the first one's last new file, but can't be trusted beyond that.
pub fn list_without_gaps(inbox: Path, source: Str, is_new: fn(Str) -> Bool) -> List<Text> {
  first = list(inbox, source)
  last_new = first.filter(name => is_new(name)).max() else return first
  list(inbox, source).filter(name => name <= last_new or not is_new(name))
}

// A hidden name, or one with another ending, is how a sender says that a file isn't ready.
fn is_ready(name: Str) -> Bool { name.ends_with(".jsonl") and not name.starts_with(".") }

// Fails if the top of an inbox with sources has something whose heartbeats would never be read.
pub fn check_only_sources(inbox: Path, is_source: fn(Str) -> Bool) {
  var strays = List<Text>()
  for name in io.list_names(inbox) {
    if name.starts_with(".") or is_source(name) { continue }
    path: Path = "{inbox}/{name}"
    if is_ready(name) or is_folder(path) { strays.push(path.display()) }
  }

  if not strays.is_empty() {
    advice: LogLine = "Move heartbeats into a source's folder, or add a folder by --sources"
    fail error.other("no source has {message.list(strays, ",")}. {advice}")
  }
}

// It's false for a link that can't be followed.
fn is_folder(path: Path) -> Bool {
  stat = io.stat(path) catch io.Error { reason: :denied | :invalid | :link, .. } { none }
  stat?.kind == :folder
}

// It's false if Linux won't tell. It never tells of a link, so this asks about the link's target.
pub fn is_being_written(inbox: Path, name: Str) -> Bool {
  (source, file) = input_name.split(name)
  target = file_details.resolve_inside(folder_in(inbox, source), file, :follow) catch e {
    if e.reason is not :missing | :denied | :invalid { fail e }
    path_in(inbox, name)  // A link that can't be followed is reported, by name, when it's read.
  }

  io.is_open_for_writing(target) == true
}

// Fails if a file that was read to its end has other contents now, since they'd never be read.
pub fn check_unchanged(inbox: Path, edit input: Input) {
  metadata = file_details.metadata(path_in(inbox, input.name), true) else return
  stamp = stamp_of(metadata)
  is_same_size = metadata.size == input.consumed.size
  if is_same_size and stamp is not none and stamp == input.stamp { return }

  file = file_details.open_regular_file(path_in(inbox, input.name))
  if not is_same_size or not input.consumed.matches(file, may_have_more: true) {
    fail error.other("{file.name} has changed since it was read. To have it read again, rename it")
  }

  input.stamp = stamp
}

fn stamp_of(metadata: unix.Metadata) -> Stamp? {
  Stamp { inode: metadata.inode, changed_ns: try metadata.changed.to_nanos() }
}

// A file that's being read. It stays open between reads, so several can be read side by side.
pub type OpenInput {
  pub readonly place: Input,  // as far as the last line that was passed on
  path: Path,
  file: io.File,
  reader: io.Reader,
  known: unix.Metadata,
  scanned: Fingerprint,
  line: List<u8> = [],  // the start of the next one
}

// Opens a file, to read the rest of it.
pub fn open(inbox: Path, from: Input) -> OpenInput {
  path = path_in(inbox, from.name)
  if from.lines > 0 and not io.exists(path) { fail cannot_resume(from, "is gone") }
  file = file_details.open_regular_file(path)
  known = file_details.metadata_of(file)
  if not from.consumed.matches(file, may_have_more: true) {
    fail cannot_resume(from, "has changed")
  }

  place = Input { ..from, stamp: stamp_of(known) }
  reader = file.reader(at: from.consumed.size)
  OpenInput { place, path, file, reader, known, scanned: from.consumed }
}

// Reads up to 64 KB, and returns whether there's more. It passes on each line without its newline,
// together with how far it had got before that line, which is a place to resume from.
// A line that's too long is cut short, at one byte over the limit.
// If the file has changed, it fails before it passes on any of the new contents.
pub fn OpenInput.read_some<E>(
  edit self,
  handle: fn(Input, [u8]) fails E | io.Error | error.Error,
) -> Bool {
  if @reader.fill(1) > 0 {
    // A line may be committed as soon as it's passed on, so each read is checked before it's used.
    piece = @reader.buffered()
    check_same(@file, @path, edit @known, @scanned, piece)

    var rest = piece
    loop {
      (part, after) = rest.cut('\n')
      @line.extend(part.first_items(max_line_bytes + 1 - @line.size))
      @scanned.add(rest.first_items(part.size + 1))
      rest = after else break

      handle(@place, @line)
      @line.clear()
      @place.lines += 1
      @place.consumed = @scanned
    }

    @reader.skip(piece.size)
  }

  if @reader.fill(1) > 0 { return true }

  if not @line.is_empty() {
    handle(@place, @line)
    @place.lines += 1
    @place.consumed = @scanned
  }

  check_same(@file, @path, edit @known, @scanned, [])
  false
}

// Fails if the file may have been written since it had the `known` metadata. What has been read of
// it is `scanned` and then `piece`.
fn check_same(
  file: io.File,
  path: Path,
  edit known: unix.Metadata,
  scanned: Fingerprint,
  piece: [u8],
) {
  now = file_details.metadata_of(file)
  if now.size != known.size or now.modified != known.modified { fail file.error(:changed) }
  if now.changed == known.changed { return }

  // Losing its name moves that time too. No later run could go on with such a file, so this one
  // does, if the file still has all that was read.
  has_name = file_details.metadata(path, true) is some(named) and named.is_same_file(now)
  var so_far = scanned
  so_far.add(piece)
  if has_name or not so_far.matches(file, may_have_more: true) { fail file.error(:changed) }
  known = now
}

fn cannot_resume(input: Input, problem: LogLine) -> error.Error {
  advice: LogLine = "Put it back, or move it away and pass --abandon with its name"
  error.other("a run stopped after line {input.lines} of {input.name}, which {problem}. {advice}")
}
