import random
import ../code/layout
import ../fiber { Fiber }
import ../staircase { Decoder, Encoder, Released, payload_size }

pub data Feed { payloads: List<List<u8>>, frames: List<List<u8>>, closing_frame: List<u8> }

pub fn feed_of(take payloads: List<List<u8>>) -> Feed {
  var encoder = Encoder.new()
  frames = payloads.map(payload => encoder.encode(payload))
  Feed { payloads, frames, closing_frame: encoder.finish() }
}

pub fn random_feed(seed: Int, blocks: Size) -> Feed {
  var rng = random.new(seed)
  feed_of(List.filled_by(blocks, _ => rng.bytes(payload_size)))
}

pub fn blank_block() -> List<u8> { List.filled(layout.frame_size, u8(0)) }

// Turns a block's bits into its frame, or a frame into its block's bits.
pub fn masked(take bytes: List<u8>) -> List<u8> {
  for row, mask in layout.masks {
    bytes.store_le32(64 * row + 60, bytes.load_le32(64 * row + 60) ^ mask)
  }

  bytes
}

pub fn bit_at(frame: [u8], row: Int, column: Int) -> Bool {
  (frame[64 * row + column / 8] >> (column % 8)) & 1 == 1
}

pub fn flip(edit frame: [u8], row: Int, column: Int) {
  frame[64 * row + column / 8] ^= u8(1) << (column % 8)
}

// Flips the bits where these rows and columns cross. Four of each are more than any row or column
// can correct.
pub fn flip_grid(edit frame: [u8], rows: [Int], columns: [Int]) {
  for row in rows {
    for column in columns { flip(edit frame, row, column) }
  }
}

// Sends the frames down a fiber, and returns how many bits of each it flipped.
pub fn add_noise(edit frames: [List<u8>], error_rate: F64, seed: Int) -> List<Int> {
  var fiber = Fiber.new(error_rate, seed), flipped = List<Int>()
  for edit frame in frames { flipped.push(fiber.carry(edit frame)) }
  flipped
}

pub fn push_all(edit decoder: Decoder, frames: [List<u8>]) -> List<Released> {
  frames.filter_map(frame => decoder.push(frame))
}

pub fn decode(frames: [List<u8>], delay: Int) -> List<Released> {
  var decoder = Decoder.new(delay)
  push_all(edit decoder, frames)
}

pub fn flagged_indexes(blocks: [Released]) -> List<Int> {
  blocks.filter(block => block.payload is :flagged(_)).map(block => block.index)
}
