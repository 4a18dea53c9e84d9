// Helpers for the tests of the bare encoder and decoder.

import random
import ../../code/layout
import ../../staircase { Decoder, Encoder, Released, payload_size }

// A row or a column of a block.
pub type Index = Int where 0 <= it < 512

// A drawn delay.
pub type Wait = Int where 1 <= it <= 10

pub data Feed { payloads: List<List<u8>>, frames: List<List<u8>>, closing_frame: List<u8> }

pub fn Feed.with_closing(self) -> List<List<u8>> { @frames + [@closing_frame] }

pub fn feed_of(take payloads: List<List<u8>>) -> Feed {
  var encoder = Encoder.new()
  frames = payloads.map(payload => encoder.encode(payload))
  Feed { payloads, frames, closing_frame: encoder.finish() }
}

pub fn random_feed(seed: Int, blocks: Size) -> Feed {
  var rng = random.new(seed)
  feed_of(List.filled_by(blocks, _ => rng.bytes(payload_size)))
}

pub fn counting_feed(blocks: Size) -> Feed {
  feed_of(List.filled_by(blocks, n => List.filled(payload_size, u8(n + 1))))
}

pub fn steady_feed(blocks: Size, byte: u8) -> Feed {
  feed_of(List.filled_by(blocks, _ => List.filled(payload_size, byte)))
}

pub fn padded(bytes: [u8]) -> List<u8> {
  var payload = copy bytes
  payload.grow_to(payload_size, 0)
  payload
}

pub type Content = random | counting | silence | all_ones | steady(u8)

pub fn feed_with(content: Content, blocks: Size, seed: Int) -> Feed {
  match content {
    :random => random_feed(seed, blocks)
    :counting => counting_feed(blocks)
    :silence => steady_feed(blocks, 0)
    :all_ones => steady_feed(blocks, 255)
    :steady(byte) => steady_feed(blocks, byte)
  }
}

pub fn blank_block() -> List<u8> { List.filled(layout.frame_size, u8(0)) }

// Turns a block's bits into its frame, or a frame into its block's bits.
pub fn masked(take bytes: List<u8>) -> List<u8> {
  for row, mask in layout.masks {
    bytes.store_le32(64 * row + 60, bytes.load_le32(64 * row + 60) ^ mask)
  }

  bytes
}

pub fn bit_at(frame: [u8], row: Int, column: Int) -> Bool {
  (frame[64 * row + column / 8] >> (column % 8)) & 1 == 1
}

pub fn flip(edit frame: [u8], row: Int, column: Int) {
  frame[64 * row + column / 8] ^= u8(1) << (column % 8)
}

// Flips the bits where these rows and columns cross. Four of each are more than any row or column
// can correct.
pub fn flip_grid(edit frame: [u8], rows: [Int], columns: [Int]) {
  for row in rows {
    for column in columns { flip(edit frame, row, column) }
  }
}

pub fn push_all(edit decoder: Decoder, frames: [List<u8>]) -> List<Released> {
  frames.filter_map(frame => decoder.push(frame))
}

pub fn decode(frames: [List<u8>], delay: Int) -> List<Released> {
  var decoder = Decoder.new(delay)
  push_all(edit decoder, frames)
}

// The last frame is the closing one. Every block has to come out once, and in order.
pub fn decode_to_end(frames: [List<u8>], take decoder: Decoder = Decoder.new()) -> List<Released> {
  count = frames.size - 1
  blocks = push_all(edit decoder, frames[..count]) + decoder.finish(frames[count])
  expect blocks.map(block => block.index) == List.filled_by(count, n => n)
  blocks
}

pub fn flagged_indexes(blocks: [Released]) -> List<Int> {
  blocks.filter(block => block.payload is :flagged(_)).map(block => block.index)
}

pub fn are_flagged(blocks: [Released]) -> Bool { blocks.all(block => block.payload is :flagged(_)) }

// Whether there are some blocks, and each is clean and has its own payload.
pub fn are_exact(blocks: [Released], feed: Feed) -> Bool {
  not blocks.is_empty() and blocks.all(block => block.payload == :clean(feed.payloads[block.index]))
}

pub fn clean_but_wrong(blocks: [Released], feed: Feed) -> List<Int> {
  blocks
    .filter(block => block.payload is :clean(bytes) and bytes != feed.payloads[block.index])
    .map(block => block.index)
}
