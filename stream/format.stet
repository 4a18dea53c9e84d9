// How a stream is written on the fiber. Each of its frames is a marker and then one of the code's
// frames. There's one for each block, whose payload is as packing.stet says, and then the closing
// frame. The decoder ignores that one's payload, so each of its rows begins with a copy of the
// `End`.

import splitmix
import ../code/layout { row_size, side }
import ./label { End, EndCopy, Kind, Name, Row, end_size, end_tag }

const marker_words = 8

pub const marker_size = 8 * marker_words

pub const frame_size = marker_size + layout.frame_size

// The code doesn't protect a marker, so each of its words may have this many wrong bits. At the
// code's limit, noise hides one marker in 4 billion. Random bytes pass for one word in 3 billion.
const most_wrong_bits = 8

// All kinds begin alike, so that a search tests only one word at most places.
const first_word = splitmix.mix(1)

fn marker_word(kind: Kind, n: Int) -> u64 {
  require 0 <= n < marker_words

  if n == 0 { first_word } else { splitmix.mix(kind.salt +% u64(n)) }
}

pub fn write_marker(kind: Kind, edit out: List<u8>) {
  claim (old out).is_prefix_of(out) and out.size == old out.size + marker_size

  for n in 0..marker_words { out.put_le64(marker_word(kind, n)) }
}

// Returns where the last marker in these bytes begins, and its kind.
pub simd fn find_last_marker(bytes: [u8]) -> (Size, Kind)? {
  claim if result is some((at, _)) { at + marker_size <= bytes.size }

  for at in reverse 0..bytes.size - marker_size + 1 {
    if not is_near(bytes.load_le64(at), first_word) { continue }
    for kind in Kind.all {
      if begins_marker(bytes[at..at + marker_size], kind) { return (at, kind) }
    }
  }

  none
}

// Whether these bytes are a marker, or may be one once the rest of it has come.
pub fn may_be_marker(bytes: [u8]) -> Bool { Kind.all.any(kind => begins_marker(bytes, kind)) }

fn begins_marker(bytes: [u8], kind: Kind) -> Bool {
  for n in 0..min(bytes.size / 8, marker_words) {
    if not is_near(bytes.load_le64(8 * n), marker_word(kind, n)) { return false }
  }

  true
}

inline fn is_near(word: u64, wanted: u64) -> Bool {
  (word ^ wanted).count_ones() <= most_wrong_bits
}

// Puts the end in each row of the code's closing frame.
pub fn write_end(end: End, edit closing_frame: [u8]) {
  require closing_frame.size == layout.frame_size

  for row in 0..side {
    var bytes = List<u8>()
    EndCopy { end, row }.write(edit bytes)
    closing_frame[row * row_size..row * row_size + end_size].copy_from(bytes)
  }
}

// Returns the end, if any row has an undamaged copy.
pub fn read_end(closing_frame: [u8]) -> End? {
  require closing_frame.size == layout.frame_size

  for row in 0..side {
    bytes = closing_frame[row * row_size..row * row_size + end_size]
    if EndCopy.read(bytes) is some(found) { return found.end }
  }

  none
}

// Returns the first undamaged copy of this feed's end, and where it begins, which may be anywhere.
pub fn find_end(bytes: [u8], name: Name) -> (Size, EndCopy)? {
  claim if result is some((at, _)) { at + end_size <= bytes.size }

  var from = 0
  loop {
    decreases bytes.size - from

    at = from + try bytes[from..].find_bytes(end_tag(name).le_bytes())
    if EndCopy.read(try bytes.slice(at, at + end_size)) is some(found) { return (at, found) }
    from = at + 1
  }
}

// How many bytes the end's frame has, from where this row's copy begins.
pub fn bytes_from_copy(row: Row) -> Size { (side - row) * row_size }
