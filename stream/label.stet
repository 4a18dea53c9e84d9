// Says which feed a frame belongs to, and where in it. A block has a `Label`, and the closing frame
// has an `End`. Either is written as its three fields and then a seal, which other bytes are very
// unlikely to match. Each is little-endian. The end is written in every row, and the lowest bits of
// each copy's seal say which.

import splitmix
import ../code/layout { side }

pub const label_size = 24
pub const end_size = 28

// A feed's name.
pub type Name = u32

// A count of a feed's bytes.
pub type Length = Int where it >= 0

// How far a feed has got, in bytes, if every block before the latest is counted as full. So it
// gives both that block's number and its size. It's 0 before the first block.
pub type Place = Int where it >= 0

// What a frame carries. Each kind has its own marker. Blocks and ends have their own seals too, so
// that one can't pass for the other.
pub table Kind | salt: u64 {
  first_block  | 0xa409_3822_299f_31d0
  block        | 0x243f_6a88_85a3_08d3
  end          | 0x1319_8a2e_0370_7344
}

// `checksum` is the CRC-32C of the feed's bytes that are in this block.
pub data Label { name: Name, checksum: u32, place: Place }

pub spec fn Label.is_written_as(self, bytes: [u8]) -> Bool {
  bytes.size == label_size
    and bytes.load_le32(0) == @name
    and bytes.load_le32(4) == @checksum
    and bytes.load_le64(8) == @place
    and bytes.load_le64(16) == @seal()
}

pub fn Label.write(self, edit out: List<u8>) {
  claim (old out).is_prefix_of(out) and @is_written_as(out[old out.size..])

  out.put_le32(@name)
  out.put_le32(@checksum)
  out.put_le64(u64(@place))
  out.put_le64(@seal())
}

// Returns none unless the bytes are a label.
pub fn Label.read(bytes: [u8]) -> Label? {
  require bytes.size == label_size
  claim every label: Label { (result == label) == label.is_written_as(bytes) }

  label = Label {
    name: bytes.load_le32(0),
    checksum: bytes.load_le32(4),
    place: try Place.of(bytes.load_le64(8)),
  }

  if label.seal() == bytes.load_le64(16) { label } else { none }
}

pub fn Label.seal(self) -> u64 {
  first = splitmix.mix(Kind.block.salt ^ (u64(@name) | (u64(@checksum) << 32)))
  splitmix.mix(first ^ u64(@place))
}

// `place` is the last block's. It's more than `length` if an earlier block was short.
pub data End { name: Name, place: Place, length: Length }

pub type Row = Int where 0 <= it < side

// The copy of the end that's in this row of the closing frame.
pub data EndCopy { end: End, row: Row }

// What the copies of a feed's end begin with. The name alone would often match a stuck fiber.
pub fn end_tag(name: Name) -> u32 { name ^ u32.wrap(Kind.end.salt) }

pub spec fn EndCopy.is_written_as(self, bytes: [u8]) -> Bool {
  bytes.size == end_size
    and bytes.load_le32(0) == end_tag(@end.name)
    and bytes.load_le64(4) == @end.place
    and bytes.load_le64(12) == @end.length
    and bytes.load_le64(20) == @seal()
}

pub fn EndCopy.write(self, edit out: List<u8>) {
  claim (old out).is_prefix_of(out) and @is_written_as(out[old out.size..])

  out.put_le32(end_tag(@end.name))
  out.put_le64(u64(@end.place))
  out.put_le64(u64(@end.length))
  out.put_le64(@seal())
}

// Returns none unless the bytes are a copy of an end.
pub fn EndCopy.read(bytes: [u8]) -> EndCopy? {
  require bytes.size == end_size
  claim every written: EndCopy { (result == written) == written.is_written_as(bytes) }

  name = bytes.load_le32(0) ^ u32.wrap(Kind.end.salt)
  prove every other: Name { (end_tag(other) == bytes.load_le32(0)) == (other == name) } by bits
  end = End {
    name,
    place: try Place.of(bytes.load_le64(4)),
    length: try Length.of(bytes.load_le64(12)),
  }

  seal = bytes.load_le64(20)
  found = EndCopy { end, row: Row(seal % side) }
  if found.seal() == seal { found } else { none }
}

fn EndCopy.seal(self) -> u64 {
  claim result % side == @row

  first = splitmix.mix(Kind.end.salt ^ (u64(@end.name) | (u64(@row) << 32)))
  mixed = splitmix.mix(splitmix.mix(first ^ u64(@end.place)) ^ u64(@end.length))
  mixed - mixed % side + u64(@row)
}
