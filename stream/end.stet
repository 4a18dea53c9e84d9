// How a feed's end is written and read. lookout.stet says when one counts.
//
// The decoder ignores the closing frame's payload, so each of its 512 rows begins with a copy of
// the end. The code doesn't protect those, but any one is enough. A copy has four little-endian
// fields:
// - a tag, which is the feed's name in a form that can be searched for
// - the last block's place
// - the feed's length
// - a seal, which other bytes are very unlikely to match. Its lowest bits give the copy's row.

import splitmix
import ../code/layout { row_size, side }
import ./format { Kind }
import ./label { Name, Place }

pub const end_size = 28

// A count of a feed's bytes.
pub type Length = Int where it >= 0

// `place` is the last block's. It's more than `length` if an earlier block was short.
pub data End { name: Name, place: Place, length: Length }

pub type Row = Int where 0 <= it < side

// The copy of the end that's in this row of the closing frame.
pub data EndCopy { end: End, row: Row }

// What the copies of a feed's end begin with. The name alone would often match a stuck fiber.
fn end_tag(name: Name) -> u32 { name ^ u32.wrap(Kind.end.salt) }

pub spec fn EndCopy.is_written_as(self, bytes: [u8]) -> Bool {
  bytes.size == end_size
    and bytes.load_le32(0) == end_tag(@end.name)
    and bytes.load_le64(4) == @end.place
    and bytes.load_le64(12) == @end.length
    and bytes.load_le64(20) == @seal()
}

pub fn EndCopy.write(self, edit out: List<u8>) {
  claim (old out).is_prefix_of(out) and @is_written_as(out[old out.size..])

  out.put_le32(end_tag(@end.name))
  out.put_le64(u64(@end.place))
  out.put_le64(u64(@end.length))
  out.put_le64(@seal())
}

// Returns none unless the bytes are a copy of an end.
pub fn EndCopy.read(bytes: [u8]) -> EndCopy? {
  require bytes.size == end_size
  claim every written: EndCopy { (result == written) == written.is_written_as(bytes) }

  name = bytes.load_le32(0) ^ u32.wrap(Kind.end.salt)
  prove every other: Name { (end_tag(other) == bytes.load_le32(0)) == (other == name) } by bits
  end = End {
    name,
    place: try Place.of(bytes.load_le64(4)),
    length: try Length.of(bytes.load_le64(12)),
  }

  seal = bytes.load_le64(20)
  found = EndCopy { end, row: Row(seal % side) }
  if found.seal() == seal { found } else { none }
}

fn EndCopy.seal(self) -> u64 {
  claim result % side == @row

  first = splitmix.mix(Kind.end.salt ^ (u64(@end.name) | (u64(@row) << 32)))
  mixed = splitmix.mix(splitmix.mix(first ^ u64(@end.place)) ^ u64(@end.length))
  mixed - mixed % side + u64(@row)
}

// Puts the end in each row of the code's closing frame.
pub fn write_end(end: End, edit closing_frame: [u8]) {
  require closing_frame.size == layout.frame_size

  for row in 0..side {
    var bytes = List<u8>()
    EndCopy { end, row }.write(edit bytes)
    closing_frame[row * row_size..row * row_size + end_size].copy_from(bytes)
  }
}

// Returns the end, if any row has an undamaged copy.
pub fn read_end(closing_frame: [u8]) -> End? {
  require closing_frame.size == layout.frame_size

  for row in 0..side {
    bytes = closing_frame[row * row_size..row * row_size + end_size]
    if EndCopy.read(bytes) is some(found) { return found.end }
  }

  none
}

// Returns the first undamaged copy of this feed's end, and where it begins, which may be anywhere.
pub fn find_end(bytes: [u8], name: Name) -> (Size, EndCopy)? {
  claim if result is some((at, _)) { at + end_size <= bytes.size }

  var from = 0
  loop {
    decreases bytes.size - from

    at = from + try bytes[from..].find_bytes(end_tag(name).le_bytes())
    if EndCopy.read(try bytes.slice(at, at + end_size)) is some(found) { return (at, found) }
    from = at + 1
  }
}

// How many bytes the end's frame has, from where this row's copy begins.
pub fn bytes_from_copy(row: Row) -> Size { (side - row) * row_size }
