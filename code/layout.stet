// How a block is written as bytes. A frame is the block's rows in order, each as 60 bytes of
// payload and then 4 of parity. A row's columns count up from the lowest bit of its first byte.
// Row n's codeword is column n of the previous block, followed by row n of this one.
//
// All zeros is a codeword, so a dark fiber would pass every check. To make it fail them, a frame's
// parity is XORed with a mask. The mask is the same for every frame, so that a receiver can tune in
// anywhere.
//
// The block before a feed's first is the lead-in, which is never sent. See lead_in.stet.

part proofs/layout

import ./bch { Check }

// A block has this many rows, and as many columns.
pub const side = 512

pub const row_size = side / 8
pub const row_payload_size = row_size - bch.parity_bits / 8
pub const frame_size = side * row_size
pub const payload_size = side * row_payload_size

// What's XORed with the parity of each row. These have to have an odd number of ones in all. See
// weight.stet.
pub const masks = list_noise(2_463_534_242)

// A payload or a frame had `actual` bytes.
pub data WrongSize { expected: Size, actual: Size }

WrongSize is Shown {
  fn text(self) -> Text { "expected {@expected} bytes, but was given {@actual}" }
}

// A row's payload is in this many columns, and its parity in the rest.
pub const payload_columns = 8 * row_payload_size

pub spec fn payload_bit(payload: [u8], row: Int, column: Int) -> Bool {
  require payload.size == payload_size, 0 <= row < side, 0 <= column < payload_columns

  has_bit(payload[row * row_payload_size + column / 8], column % 8)
}

pub spec fn frame_bit(frame: [u8], row: Int, column: Int) -> Bool {
  0 <= column < side
    and frame.get(row * row_size + column / 8) is some(byte)
    and has_bit(byte, column % 8)
}

pub spec fn mask_bit(row: Int, column: Int) -> Bool {
  0 <= row < side and has_bit(masks[row], column - payload_columns)
}

// A bit of a frame's block, which is what's left when the mask is taken off.
pub spec fn block_bit(frame: [u8], row: Int, column: Int) -> Bool {
  frame_bit(frame, row, column) != mask_bit(row, column)
}

// What a row of a frame's block adds to its codeword's check.
pub spec fn check_of_row(frame: [u8], row: Int) -> Check {
  bch.check_of(side, side, column => block_bit(frame, row, column))
}

// What a column adds to the check of a codeword of the next block.
pub spec fn check_of_column(frame: [u8], column: Int) -> Check {
  bch.check_of(0, side, row => block_bit(frame, row, column))
}

// Whether each row of the frame begins with its part of the payload, as far as that goes.
pub spec fn carries(frame: [u8], payload: [u8]) -> Bool {
  every n, byte in payload {
    frame.get(n / row_payload_size * row_size + n % row_payload_size) == byte
  }
}

pub spec fn ones_in(bytes: [u8]) -> Int { bytes.sum(byte => byte.count_ones()) }

// How many bits a frame is from all zeros or from all ones, whichever is nearer.
pub spec fn distance_from_stuck(frame: [u8]) -> Int {
  min(ones_in(frame), 8 * frame.size - ones_in(frame))
}

// Whether this is what a fiber gives when it's stuck at zeros or at ones.
pub spec fn is_stuck(frame: [u8]) -> Bool {
  (every byte in frame { byte == 0 }) or (every byte in frame { byte == 255 })
}

pub spec fn without_payload(frame: [u8]) -> [u8] {
  range_list(0, frame.size).map(n => if n % row_size < row_payload_size { u8(0) } else { frame[n] })
}

// Returns the frame with its payload set to zeros.
pub fn parity_only(frame: [u8]) -> List<u8> {
  require frame.size == frame_size
  claim result.size == frame_size and result == without_payload(frame)

  var cleared = copy frame
  for row in 0..side {
    invariant every n in 0..frame_size {
      cleared[n]
        == if n < row * row_size and n % row_size < row_payload_size { 0 } else { frame[n] }
    }

    cleared[row * row_size..row * row_size + row_payload_size].fill(0)
  }

  cleared
}

// Returns the frame of a block whose bits are all 0.
pub fn blank_frame() -> List<u8> {
  claim result.size == frame_size
  claim every row in 0..side {
    every column in 0..side { not block_bit(result, row, column) }
  }

  frame = List.filled_by(frame_size, n => blank_byte(n / row_size, n % row_size))
  prove every row in 0..side {
    every column in 0..side { not block_bit(frame, row, column) }
  } by {
    prove frame[row * row_size + column / 8] == blank_byte(row, column / 8)
  }

  frame
}

fn blank_byte(row: Int, n: Int) -> u8 {
  require 0 <= row < side, 0 <= n < row_size
  claim every k in 0..8 { has_bit(result, k) == mask_bit(row, 8 * n + k) }

  if n < row_payload_size { 0 } else { u8.wrap(masks[row] >> (8 * (n - row_payload_size))) }
}

// A word for each row, from Marsaglia's xorshift32. The seeds that it's given are his own.
pub fn list_noise(seed: u32) -> [u32; side] {
  var listed = [u32(0); side], state = seed
  for row in 0..side {
    state ^= state <<% 13
    state ^= state >> 17
    state ^= state <<% 5
    listed[row] = state
  }

  listed
}
