// All that a run needs in order to go on from where another stopped.
import bytes { Bytes }
import crc
import ./fingerprint { Fingerprint, Stamp }
import ./input_name
import ./job { Job }
import ./output { OutputFile }
import ./policy { Policy }
import ./source { unnamed }

part formats/checkpoint

// The part of an input file that has been read.
pub data Input {
  name: Text,
  consumed: Fingerprint = Fingerprint {},
  lines: Int = 0,
  stamp: Stamp? = none,  // the file's, when it was last found to match `consumed`
}

pub Input is Bytes { removed = ["modified_ns"] }

pub fn Input.source(self) -> Str { input_name.source_of(@name) }

pub data Checkpoint {
  job: Job,
  finished: Map<Text, Input> = Map(),
  reading: Map<Text, Input> = Map(),  // the file that each source is partway through, by source
  // The output files that may not have been published yet. Anything that's in a draft beyond its
  // fingerprint was written after this checkpoint, and doesn't count.
  drafts: Map<OutputFile, Fingerprint> = Map(),
  // The drafts that were unpublished when a run found damage. If one of these is gone, it was
  // removed, whereas any other complete draft may have been published by a run that was killed.
  held: Set<OutputFile> = Set(),
  reported: Set<OutputFile> = Set(),  // called damaged by a run, and not found right since
  given_up: Set<OutputFile> = Set(),  // These have no drafts, and their lines are dropped.
}

pub fn Checkpoint.new(policy: Policy, first_source: Str = unnamed) -> Checkpoint {
  Checkpoint { job: Job.new(policy, first_source) }
}

// Whether no run has finished this input of the source's, or stopped partway through it.
pub fn Checkpoint.is_new(self, source: Str, name: Str) -> Bool {
  not @finished.has(name) and @reading.get(source)?.name != name
}

// A restart will go on from this place in its file.
pub fn Checkpoint.resume_at(edit self, place: Input) {
  source = place.source()
  if place.lines > 0 { @reading[source] = place } else { @reading.swap_remove(source) }
}

// No more of this file will be read.
pub fn Checkpoint.finish(edit self, take input: Input) {
  @reading.swap_remove(input.source())
  @finished[copy input.name] = input
}

pub fn Checkpoint.give_up(edit self, file: OutputFile) {
  claim @given_up.has(file) and not @drafts.has(file)

  // It changes no count, and nothing about any other file.
  claim identical(@job, old @job) and @finished == old @finished and @reading == old @reading
  claim every other: OutputFile {
    other == file
      or (@drafts.get(other) == (old @drafts).get(other)
        and @held.has(other) == (old @held).has(other)
        and @given_up.has(other) == (old @given_up).has(other))
  }

  _ = @drafts.swap_remove(file)
  @held.swap_remove(file)
  @reported.swap_remove(file)
  @given_up.add(file)
}

pub spec fn Checkpoint.draft_size(self, file: OutputFile) -> Int { @drafts.get(file)?.size else 0 }

// Whether nothing more can be added to this file.
pub fn Checkpoint.is_complete(self, file: OutputFile) -> Bool {
  match file {
    :hour(start) => @job.is_hour_complete(start)
    :late(input) | :rejected(input) => @finished.has(input)
  }
}

// The encoding is followed by its checksum, since a damaged number would otherwise be believed.
pub fn Checkpoint.encode(self) -> List<u8> {
  var encoded = bytes.encode(self)
  encoded.put_le32(crc.crc32c(0, encoded))
  encoded
}

pub fn decode(saved: [u8]) -> Checkpoint? {
  end = saved.size - 4
  if try saved.le32(end) != crc.crc32c(0, saved[..end]) { return none }
  bytes.try_decode<Checkpoint>(saved[..end])
}
