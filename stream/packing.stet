// How a stream fills a block's payload: with the feed's bytes, padded and scrambled, and then a
// label. The code protects both.
//
// The scrambling depends on the whole label, checksum included. So a recording of a stream shows no
// markers on the fiber, and no two frames are alike enough to be spliced, even during silence.

import crc
import cpu/simd512
import ../code/layout { payload_size }
import ./label { Label, Length, Name, label_size }

// How many of the feed's bytes a full block carries.
pub const block_size = payload_size - label_size

pub data Contents { name: Name, number: Int, bytes: List<u8> }

// Turns a block's bytes into its payload. They're the last of the feed's first `length`.
pub fn pack(edit bytes: List<u8>, name: Name, length: Length) {
  require length >= 1, bytes.size == last_block_size(length)

  label = Label { name, checksum: crc.crc32c(0, bytes), length }
  bytes.grow_to(block_size, 0)
  scramble(edit bytes, label)
  label.write(:block, edit bytes)
}

// Returns none unless the payload has a block's label, and bytes that match it.
pub fn unpack(take payload: List<u8>) -> Contents? {
  require payload.size == payload_size

  label = try Label.read(payload[block_size..], :block)
  if label.length == 0 { return none }
  payload.truncate(block_size)
  scramble(edit payload, label)
  payload.truncate(last_block_size(label.length))
  if crc.crc32c(0, payload) != label.checksum { return none }
  Contents { name: label.name, number: (label.length - 1) / block_size, bytes: payload }
}

fn last_block_size(length: Length) -> Int { (length - 1) % block_size + 1 }

// Doing this again undoes it.
simd fn scramble(edit bytes: [u8], label: Label) {
  require bytes.size == block_size

  simd512.enable()
  seed = u32.wrap(label.seal(:block))
  for n in 0..block_size / 4 {
    bytes.store_le32(4 * n, bytes.load_le32(4 * n) ^ noise(seed, u32(n)))
  }
}

// One round of multiplying is enough here, and is over twice as fast as `splitmix.mix`.
inline fn noise(seed: u32, n: u32) -> u32 {
  state = seed +% n *% 0x9e37_79b9
  mixed = (state ^ (state >> 16)) *% 0x85eb_ca6b
  mixed ^ (mixed >> 16)
}
