// All that a run needs in order to go on from where another stopped.
import bytes { Bytes }
import crc
import ./fingerprint { Fingerprint, Stamp }
import ./input_name
import ./job { Job }
import ./output { OutputFile }
import ./policy { Policy }
import ./source { unnamed }

part formats/checkpoint, standing

// The part of an input file that has been read.
pub data Input {
  name: Text,
  consumed: Fingerprint = Fingerprint {},
  lines: Int = 0,
  stamp: Stamp? = none,  // the file's, when it was last found to match `consumed`
}

pub Input is Bytes { removed = ["modified_ns"] }

pub fn Input.source(self) -> Str { input_name.source_of(@name) }

// standing.stet says how a draft moves among the last four fields, and has all the code that does
// so.
pub type Checkpoint {
  pub job: Job,
  pub finished: Map<Text, Input> = Map(),
  pub reading: Map<Text, Input> = Map(),  // the file that each source is partway through, by source
  // The output files that may not have been published yet. Anything that's in a draft beyond its
  // fingerprint was written after this checkpoint, and doesn't count.
  pub readonly drafts: Map<OutputFile, Fingerprint> = Map(),
  pub readonly held: Set<OutputFile> = Set(),
  pub readonly reported: Set<OutputFile> = Set(),
  pub readonly given_up: Set<OutputFile> = Set(),
}

pub fn Checkpoint.new(policy: Policy, first_source: Str = unnamed) -> Checkpoint {
  Checkpoint { job: Job.new(policy, first_source) }
}

// Whether no run has finished this input of the source's, or stopped partway through it.
pub fn Checkpoint.is_new(self, source: Str, name: Str) -> Bool {
  not @finished.has(name) and @reading.get(source)?.name != name
}

// A restart will go on from this place in its file.
pub fn Checkpoint.resume_at(edit self, place: Input) {
  source = place.source()
  if place.lines > 0 { @reading[source] = place } else { @reading.swap_remove(source) }
}

// No more of this file will be read.
pub fn Checkpoint.finish(edit self, take input: Input) {
  @reading.swap_remove(input.source())
  @finished[copy input.name] = input
}

// The encoding is followed by its checksum, since a damaged number would otherwise be believed.
pub fn Checkpoint.encode(self) -> List<u8> {
  var encoded = bytes.encode(self)
  encoded.put_le32(crc.crc32c(0, encoded))
  encoded
}

pub fn decode(saved: [u8]) -> Checkpoint? {
  end = saved.size - 4
  if try saved.le32(end) != crc.crc32c(0, saved[..end]) { return none }
  bytes.try_decode<Checkpoint>(saved[..end])
}
