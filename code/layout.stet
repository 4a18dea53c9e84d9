// How a block is written as bytes. A frame is the block's rows in order, each as 60 bytes of
// payload and then 4 of parity. A row's columns count up from the lowest bit of its first byte.
//
// All zeros and all ones are both codewords, so a stuck fiber would pass every check. To make it
// fail them, a frame's parity is XORed with a mask. The mask is the same for every frame, so that
// a receiver can tune in anywhere.

import ./bch
import ./block { Block, Index, side, words_per_line }

pub const row_size = side / 8
pub const row_payload_size = row_size - bch.parity_bits / 8
pub const frame_size = side * row_size
pub const payload_size = side * row_payload_size

// The parity is the upper half of this word of a row.
const last_word = words_per_line - 1

// What's XORed with the parity of each row.
pub const masks = list_masks()

// A payload or a frame had `actual` bytes.
pub data WrongSize { expected: Size, actual: Size }

WrongSize is Shown {
  fn text(self) -> Text { "expected {@expected} bytes, but was given {@actual}" }
}

// Whether this is what a fiber gives when it's stuck at zeros or at ones.
pub spec fn is_stuck(frame: [u8]) -> Bool {
  (every byte in frame { byte == 0 }) or (every byte in frame { byte == 255 })
}

// Whether this is the block that's read from such a frame.
pub spec fn is_stuck_block(block: Block) -> Bool {
  are_rows_sent_as(block, side, 0) or are_rows_sent_as(block, side, u64.max_value())
}

// Whether each word of the block's first `count` rows is `level` once it's masked.
spec fn are_rows_sent_as(block: Block, count: Int, level: u64) -> Bool {
  every row in 0..min(count, side) {
    every word in 0..words_per_line { block[row][word] ^ mask(row, word) == level }
  }
}

// Whether this block's frame is within `distance` bits of all zeros or of all ones. Most frames are
// ruled out in their first few rows.
pub fn is_nearly_stuck(block: Block, distance: Int) -> Bool {
  claim if is_stuck_block(block) and distance >= 0 { result }

  var ones = 0
  for row in 0..side {
    invariant if are_rows_sent_as(block, side, u64.max_value()) { ones == row * side }

    for word in 0..words_per_line {
      invariant if are_rows_sent_as(block, side, 0) { ones == 0 }
      invariant if are_rows_sent_as(block, side, u64.max_value()) { ones == row * side + 64 * word }

      ones += (block[row][word] ^ mask(row, word)).count_ones()
    }

    zeros = (row + 1) * side - ones
    if ones > distance and zeros > distance { return false }
  }

  true
}

pub simd fn read_frame(frame: [u8], edit block: Block) {
  require frame.size == frame_size
  claim if is_stuck(frame) { is_stuck_block(block) }

  for row in 0..side {
    for word in 0..words_per_line {
      invariant if is_stuck(frame) { are_rows_sent_as(block, row, frame.load_le64(0)) }
      invariant if is_stuck(frame) {
        every n in 0..word { block[row][n] ^ mask(row, n) == frame.load_le64(0) }
      }

      block[row][word] = frame.load_le64(row * row_size + 8 * word) ^ mask(row, word)
    }
  }
}

// Returns the frame with its payload set to zeros.
pub fn parity_only(frame: [u8]) -> List<u8> {
  require frame.size == frame_size
  claim result.size == frame_size

  var cleared = copy frame
  for start in 0..frame_size by row_size { cleared[start..start + row_payload_size].fill(0) }
  cleared
}

// Returns the frame of a block whose bits are all 0.
pub fn blank_frame() -> List<u8> {
  var frame = List.filled(frame_size, u8(0))
  for row in 0..side {
    frame.store_le32(row * row_size + row_payload_size, masks[row])
  }

  frame
}

pub simd fn payload_of(block: Block) -> List<u8> {
  var payload = List.filled(payload_size, u8(0))
  for row in 0..side {
    start = row * row_payload_size
    for word in 0..last_word { payload.store_le64(start + 8 * word, block[row][word]) }
    payload.store_le32(start + 8 * last_word, u32.wrap(block[row][last_word]))
  }

  payload
}

inline fn mask(row: Index, word: Int) -> u64 {
  if word == last_word { u64(masks[row]) << 32 } else { 0 }
}

// Marsaglia's xorshift32, from his own seed. The masks have to have an odd number of ones in all.
// Every block has an even number, so no payload can then make a frame all zeros or all ones.
fn list_masks() -> [u32; side] {
  var listed = [u32(0); side], state: u32 = 2_463_534_242
  for row in 0..side {
    state ^= state <<% 13
    state ^= state >> 17
    state ^= state <<% 5
    listed[row] = state
  }

  listed
}
