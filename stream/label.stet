// Says which feed a frame belongs to, and where in it. A block has a `Label`, and the closing frame
// has an `End`. Either is written as its three fields and then a seal, which other bytes are very
// unlikely to match. Each is little-endian.

import splitmix

pub const label_size = 24
pub const end_size = 28

// A feed's name.
pub type Name = u32

// A count of a feed's bytes.
pub type Length = Int where it >= 0

// How far a feed has got, in bytes, if every block before the latest is counted as full. So it
// gives both that block's number and its size. It's 0 before the first block.
pub type Place = Int where it >= 0

// What a frame carries. Each kind has its own marker. Blocks and ends have their own seals too, so
// that one can't pass for the other.
pub table Kind | salt: u64 {
  first_block  | 0xa409_3822_299f_31d0
  block        | 0x243f_6a88_85a3_08d3
  end          | 0x1319_8a2e_0370_7344
}

// `checksum` is the CRC-32C of the feed's bytes that are in this block.
pub data Label { name: Name, checksum: u32, place: Place }

pub spec fn Label.is_written_as(self, bytes: [u8]) -> Bool {
  bytes.size == label_size
    and bytes.load_le32(0) == @name
    and bytes.load_le32(4) == @checksum
    and bytes.load_le64(8) == @place
    and bytes.load_le64(16) == @seal()
}

pub fn Label.write(self, edit out: List<u8>) {
  claim (old out).is_prefix_of(out) and @is_written_as(out[old out.size..])

  out.put_le32(@name)
  out.put_le32(@checksum)
  out.put_le64(u64(@place))
  out.put_le64(@seal())
}

// Returns none unless the bytes are a label.
pub fn Label.read(bytes: [u8]) -> Label? {
  require bytes.size == label_size
  claim every label: Label { (result == label) == label.is_written_as(bytes) }

  label = Label {
    name: bytes.load_le32(0),
    checksum: bytes.load_le32(4),
    place: try Place.of(bytes.load_le64(8)),
  }

  if label.seal() == bytes.load_le64(16) { label } else { none }
}

pub fn Label.seal(self) -> u64 {
  first = splitmix.mix(Kind.block.salt ^ (u64(@name) | (u64(@checksum) << 32)))
  splitmix.mix(first ^ u64(@place))
}

// `place` is the last block's. It's more than `length` if an earlier block was short.
pub data End { name: Name, place: Place, length: Length }

pub spec fn End.is_written_as(self, bytes: [u8]) -> Bool {
  bytes.size == end_size
    and bytes.load_le32(0) == @name
    and bytes.load_le64(4) == @place
    and bytes.load_le64(12) == @length
    and bytes.load_le64(20) == @seal()
}

pub fn End.write(self, edit out: List<u8>) {
  claim (old out).is_prefix_of(out) and @is_written_as(out[old out.size..])

  out.put_le32(@name)
  out.put_le64(u64(@place))
  out.put_le64(u64(@length))
  out.put_le64(@seal())
}

// Returns none unless the bytes are an end.
pub fn End.read(bytes: [u8]) -> End? {
  require bytes.size == end_size
  claim every end: End { (result == end) == end.is_written_as(bytes) }

  end = End {
    name: bytes.load_le32(0),
    place: try Place.of(bytes.load_le64(4)),
    length: try Length.of(bytes.load_le64(12)),
  }

  if end.seal() == bytes.load_le64(20) { end } else { none }
}

fn End.seal(self) -> u64 {
  first = splitmix.mix(Kind.end.salt ^ u64(@name))
  splitmix.mix(splitmix.mix(first ^ u64(@place)) ^ u64(@length))
}
