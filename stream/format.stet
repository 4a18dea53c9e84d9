// How a stream is written on the fiber. Each of its frames is a marker and then one of the code's
// frames, and the marker says which of three kinds it is:
// - The feed's first block has its own marker, so that a receiver can tell where a feed starts.
// - Each later block has the usual one. packing.stet says what a block's payload holds.
// - The last frame is the code's closing frame, which carries the feed's end. See end.stet.

import splitmix
import ../code/layout

// A kind's marker is made from its salt. So are the seals of labels and ends, so that one can't
// pass for the other.
pub table Kind | salt: u64 {
  first_block  | 0xa409_3822_299f_31d0
  block        | 0x243f_6a88_85a3_08d3
  end          | 0x1319_8a2e_0370_7344
}

const marker_words = 8

pub const marker_size = 8 * marker_words

pub const frame_size = marker_size + layout.frame_size

// The code doesn't protect a marker, so each of its words may have this many wrong bits. At the
// code's limit, noise hides one marker in 4 billion. Random bytes pass for one word in 3 billion.
const most_wrong_bits = 8

// All kinds begin alike, so that a search tests only one word at most places.
const first_word = splitmix.mix(1)

fn marker_word(kind: Kind, n: Int) -> u64 {
  require 0 <= n < marker_words

  if n == 0 { first_word } else { splitmix.mix(kind.salt +% u64(n)) }
}

pub fn write_marker(kind: Kind, edit out: List<u8>) {
  claim (old out).is_prefix_of(out) and out.size == old out.size + marker_size

  for n in 0..marker_words { out.put_le64(marker_word(kind, n)) }
}

// Returns where the last marker in these bytes begins, and its kind.
pub simd fn find_last_marker(bytes: [u8]) -> (Size, Kind)? {
  claim if result is some((at, _)) { at + marker_size <= bytes.size }

  for at in reverse 0..bytes.size - marker_size + 1 {
    if not is_near(bytes.load_le64(at), first_word) { continue }
    for kind in Kind.all {
      if begins_marker(bytes[at..at + marker_size], kind) { return (at, kind) }
    }
  }

  none
}

// Whether these bytes are a marker, or may be one once the rest of it has come.
pub fn may_be_marker(bytes: [u8]) -> Bool { Kind.all.any(kind => begins_marker(bytes, kind)) }

fn begins_marker(bytes: [u8], kind: Kind) -> Bool {
  for n in 0..min(bytes.size / 8, marker_words) {
    if not is_near(bytes.load_le64(8 * n), marker_word(kind, n)) { return false }
  }

  true
}

inline fn is_near(word: u64, wanted: u64) -> Bool {
  (word ^ wanted).count_ones() <= most_wrong_bits
}
