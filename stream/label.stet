// Says which feed a block belongs to, and where in it. A label is written as its three fields and
// then a seal, which other bytes are very unlikely to match. Each is little-endian.

import splitmix
import ./format { Kind }

pub const label_size = 24

// A feed's name.
pub type Name = u32

// How far a feed has got, in bytes, if every block before the latest is counted as full. So it
// gives both that block's number and its size. It's 0 before the first block.
pub type Place = Int where it >= 0

// `checksum` is the CRC-32C of the feed's bytes that are in this block.
pub data Label { name: Name, checksum: u32, place: Place }

pub spec fn Label.is_written_as(self, bytes: [u8]) -> Bool {
  bytes.size == label_size
    and bytes.load_le32(0) == @name
    and bytes.load_le32(4) == @checksum
    and bytes.load_le64(8) == @place
    and bytes.load_le64(16) == @seal()
}

pub fn Label.write(self, edit out: List<u8>) {
  claim (old out).is_prefix_of(out) and @is_written_as(out[old out.size..])

  out.put_le32(@name)
  out.put_le32(@checksum)
  out.put_le64(u64(@place))
  out.put_le64(@seal())
}

// Returns none unless the bytes are a label.
pub fn Label.read(bytes: [u8]) -> Label? {
  require bytes.size == label_size
  claim every label: Label { (result == label) == label.is_written_as(bytes) }

  label = Label {
    name: bytes.load_le32(0),
    checksum: bytes.load_le32(4),
    place: try Place.of(bytes.load_le64(8)),
  }

  if label.seal() == bytes.load_le64(16) { label } else { none }
}

pub fn Label.seal(self) -> u64 {
  first = splitmix.mix(Kind.block.salt ^ (u64(@name) | (u64(@checksum) << 32)))
  splitmix.mix(first ^ u64(@place))
}
