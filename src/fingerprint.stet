// Ways to tell whether a file still has what it had.
import crc
import io
import system

// Identifies the first `size` bytes of a file.
pub data Fingerprint { size: Size = 0, checksum: u32 = 0 }

pub fn Fingerprint.add(edit self, more: [u8]) {
  @size += more.size
  @checksum = crc.crc32c(@checksum, more)
}

// Whether this is the fingerprint of the whole file, or of its start if it may have more.
pub fn Fingerprint.matches(self, file: io.File, may_have_more: Bool = false) -> Bool {
  var found = Fingerprint {}
  max_bytes = if may_have_more { @size } else { system.no_limit }
  file.read_with(max_bytes: max_bytes, piece => found.add(piece))
  found == self
}

// Tells one version of a file from another without reading it. `changed_ns` is the time that the
// system keeps of any change, which a sender can't set, as it can the modification time.
pub data Stamp { inode: Int, changed_ns: Int }
