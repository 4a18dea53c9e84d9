// How a stream fills a block's payload: with the feed's bytes, padded and scrambled, and then a
// label. The code protects both.
//
// The scrambling depends on the whole label, checksum included. So a recording of a stream shows no
// markers on the fiber, and no two frames are alike enough to be spliced, even during silence.

import crc
import cpu/simd512
import ../code/layout { payload_size }
import ./label { Label, Name, Place, label_size }

// How many of the feed's bytes a full block carries.
pub const block_size = payload_size - label_size

pub data Contents { name: Name, number: Int, bytes: List<u8> }

// Whether this is the payload of the block that has this label and these bytes.
pub spec fn is_packed(payload: [u8], label: Label, bytes: [u8]) -> Bool {
  payload.size == payload_size
    and label.is_written_as(payload[block_size..])
    and label.place >= 1
    and bytes.size == last_block_size(label.place)
    and label.checksum == crc.crc32c_of(0, bytes)
    and every at, byte in bytes { payload[at] == byte ^ noise_at(label, at) }
}

pub spec fn is_payload_for(payload: [u8], contents: Contents) -> Bool {
  Contents { name, number, bytes } = contents
  place = number * block_size + bytes.size
  number >= 0
    and 1 <= bytes.size <= block_size
    and place <= Int.max_value()
    and is_packed(payload, Label { name, checksum: crc.crc32c_of(0, bytes), place }, bytes)
}

// Turns a block's bytes into its payload.
pub fn pack(edit bytes: List<u8>, name: Name, place: Place) {
  require place >= 1, bytes.size == last_block_size(place)
  claim is_packed(bytes, Label { name, checksum: crc.crc32c_of(0, old bytes), place }, old bytes)

  label = Label { name, checksum: crc.crc32c(0, bytes), place }
  bytes.grow_to(block_size, 0)
  scramble(edit bytes, label)
  label.write(edit bytes)
}

// Returns none unless the payload has a block's label, and bytes that match it.
pub fn unpack(take payload: List<u8>) -> Contents? {
  require payload.size == payload_size
  claim if result is some(contents) { is_payload_for(old payload, contents) }

  // It gives back just what was packed.
  claim every label: Label {
    every bytes: List<u8> {
      if is_packed(old payload, label, bytes) {
        result is some(contents)
          and contents.name == label.name
          and contents.bytes == bytes
          and contents.number * block_size + bytes.size == label.place
      }
    }
  }

  label = try Label.read(payload[block_size..])
  if label.place == 0 { return none }
  payload.truncate(block_size)
  scramble(edit payload, label)
  payload.truncate(last_block_size(label.place))
  if crc.crc32c(0, payload) != label.checksum { return none }
  Contents { name: label.name, number: (label.place - 1) / block_size, bytes: payload }
}

fn last_block_size(place: Place) -> Int { (place - 1) % block_size + 1 }

// Doing this again undoes it.
simd fn scramble(edit bytes: [u8], label: Label) {
  require bytes.size == block_size
  claim every at in 0..block_size { bytes[at] == (old bytes)[at] ^ noise_at(label, at) }

  simd512.enable()
  seed = u32.wrap(label.seal())
  for n in 0..block_size / 4 {
    invariant every at in 0..block_size {
      bytes[at] == if at < 4 * n { (old bytes)[at] ^ noise_at(label, at) } else { (old bytes)[at] }
    }

    flip_word(edit bytes, 4 * n, noise(seed, u32(n)))
  }
}

inline fn flip_word(edit bytes: [u8], first: Size, mask: u32) {
  require first + 4 <= bytes.size
  claim every at, byte in old bytes {
    bytes[at] == if first <= at < first + 4 { byte ^ byte_of(mask, at - first) } else { byte }
  }

  word = bytes.load_le32(first)
  bytes.store_le32(first, word ^ mask)
  prove every k in 0..4 {
    byte_of(word ^ mask, k) == byte_of(word, k) ^ byte_of(mask, k)
  } by bits
}

spec fn noise_at(label: Label, at: Int) -> u8 {
  byte_of(noise(u32.wrap(label.seal()), u32.wrap(at / 4)), at.floor_mod(4))
}

// One round of multiplying is enough here, and is over twice as fast as `splitmix.mix`.
inline fn noise(seed: u32, n: u32) -> u32 {
  state = seed +% n *% 0x9e37_79b9
  mixed = (state ^ (state >> 16)) *% 0x85eb_ca6b
  mixed ^ (mixed >> 16)
}
