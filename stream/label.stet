// Says which feed a frame belongs to, and where in it. A label is written as its three fields and
// then a seal, which other bytes are very unlikely to match. Each is little-endian.

import splitmix

pub const label_size = 24

// A feed's name.
pub type Name = u32

// A count of a feed's bytes.
pub type Length = Int where it >= 0

// What a frame carries. Each kind seals its labels differently, so that one can't pass for the
// other.
pub table Kind | salt: u64 {
  block        | 0x243f_6a88_85a3_08d3
  end          | 0x1319_8a2e_0370_7344
}

// `length` counts the feed's bytes up to the last in this frame, so it gives both a block's number
// and its size. `checksum` is the CRC-32C of the feed's bytes that are in this frame.
pub data Label { name: Name, checksum: u32, length: Length }

pub spec fn Label.is_written_as(self, bytes: [u8], kind: Kind) -> Bool {
  bytes.size == label_size
    and bytes.load_le32(0) == @name
    and bytes.load_le32(4) == @checksum
    and bytes.load_le64(8) == @length
    and bytes.load_le64(16) == @seal(kind)
}

pub fn Label.write(self, kind: Kind, edit out: List<u8>) {
  claim (old out).is_prefix_of(out) and @is_written_as(out[old out.size..], kind)

  out.put_le32(@name)
  out.put_le32(@checksum)
  out.put_le64(u64(@length))
  out.put_le64(@seal(kind))
}

// Returns none unless the bytes are a label of this kind.
pub fn Label.read(bytes: [u8], kind: Kind) -> Label? {
  require bytes.size == label_size
  claim every label: Label { (result == label) == label.is_written_as(bytes, kind) }

  label = Label {
    name: bytes.load_le32(0),
    checksum: bytes.load_le32(4),
    length: try Length.of(bytes.load_le64(8)),
  }

  if label.seal(kind) == bytes.load_le64(16) { label } else { none }
}

pub fn Label.seal(self, kind: Kind) -> u64 {
  first = splitmix.mix(kind.salt ^ (u64(@name) | (u64(@checksum) << 32)))
  splitmix.mix(first ^ u64(@length))
}
