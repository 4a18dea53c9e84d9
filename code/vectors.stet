// Vectors of 64 bytes. With AVX-512, each step here is one instruction, or none.

part proofs/vectors

import cpu/filters

pub type Bytes = [u8; 64]
pub type Shorts = [u16; 32]
pub type Halves = [u32; 16]
pub type Words = [u64; 8]

// The first or the second of two.
pub type Half = Int where 0 <= it <= 1

pub spec fn bit_in(vector: Words, n: Int) -> Bool {
  0 <= n < 512 and has_bit(vector[n / 64], n % 64)
}

pub spec fn byte_in(vector: Words, n: Int) -> u8 {
  require 0 <= n < 64

  u8.wrap(vector[n / 8] >> (8 * (n % 8)))
}

// These four make a vector from a function of the lane.
pub inline fn bytes(lane: fn(Int) -> u8) -> Bytes {
  var vector = [u8(0); 64]
  for k in 0..64 { vector[k] = lane(k) }
  vector
}

pub inline fn shorts(lane: fn(Int) -> u16) -> Shorts {
  var vector = [u16(0); 32]
  for k in 0..32 { vector[k] = lane(k) }
  vector
}

pub inline fn halves(lane: fn(Int) -> u32) -> Halves {
  var vector = [u32(0); 16]
  for k in 0..16 { vector[k] = lane(k) }
  vector
}

pub inline fn words(lane: fn(Int) -> u64) -> Words {
  var vector = [u64(0); 8]
  for k in 0..8 { vector[k] = lane(k) }
  vector
}

pub inline fn load(source: [u8], at: Int) -> Words {
  require 0 <= at <= source.size - 64

  words(k => source.load_le64(at + 8 * k))
}

pub inline fn xor(a: Words, b: Words) -> Words {
  claim every k in 0..8 { result[k] == a[k] ^ b[k] }
  claim every n in 0..512 { bit_in(result, n) == (bit_in(a, n) != bit_in(b, n)) }

  words(k => a[k] ^ b[k])
}

pub inline fn as_bytes(vector: Words) -> Bytes {
  claim every k in 0..64 { result[k] == byte_in(vector, k) }

  bytes(k => u8.wrap(vector[k / 8] >> (8 * (k % 8))))
}

pub inline fn as_halves(vector: Words) -> Halves {
  halves(k => u32.wrap(vector[k / 2] >> (32 * (k % 2))))
}

pub inline fn halves_as_bytes(vector: Halves) -> Bytes {
  claim every k in 0..64 { result[k] == byte_of(vector[k / 4], k % 4) }

  bytes(k => u8.wrap(vector[k / 4] >> (8 * (k % 4))))
}

// Only the index's low six bits count, as in the instruction that does this for every lane.
pub inline fn look_up(table: Bytes, index: u8) -> u8 { table[index & 63] }

pub inline fn load_shorts(source: [u16], at: Int) -> Shorts {
  require 0 <= at <= source.size - 32

  shorts(k => source[at + k])
}

// Takes the bits under the mask from `a`, and the rest from `b`. Choosing by lane would make it a
// shuffle, and those have to wait for the same unit as carry-less multiplication.
pub inline fn blend(mask: Words, a: Words, b: Words) -> Words {
  words(k => b[k] ^ ((a[k] ^ b[k]) & mask[k]))
}

// Returns a mask of a vector's first bytes.
pub fn first_bytes(count: Int) -> Words {
  load(bytes(k => if k < count { 255 } else { 0 }), 0)
}

// Returns the bits for the first or the last 32 of 64 lanes.
pub inline fn half_of_mask(mask: u64, half: Half) -> u64 {
  claim result < 1 << 32
  claim every k in 0..32 { has_bit(result, k) == has_bit(mask, 32 * half + k) }

  (mask >> (32 * half)) & 0xffff_ffff
}

// Writes the lanes whose bits are set in `mask` from `at` on, and returns where they end. What's
// after them may be overwritten.
pub inline fn append_chosen(lanes: Shorts, mask: u64, edit out: [u16], at: Size) -> Size {
  require at + 32 <= out.size, mask < 1 << 32
  claim result == at + mask.count_ones() and result <= at + 32
  claim out[..result] == (old out)[..at] + chosen_lanes(lanes, mask, 32)

  end = filters.append_selected_u16(lanes, mask, edit out, at)
  proof chosen_are_selected(lanes, mask, 32)
  end
}

// Those of the first `count` lanes whose bits are set in `mask`.
pub spec fn chosen_lanes(lanes: [u16], mask: u64, count: Int) -> [u16] {
  require count <= lanes.size
  claim result.size == range_list(0, max(count, 0)).count(k => has_bit(mask, k))
  claim every lane in result {
    any k in 0..count { has_bit(mask, k) and lanes[k] == lane }
  }

  if count <= 0 { return [] }
  before = chosen_lanes(lanes, mask, count - 1)
  if has_bit(mask, count - 1) { before + [lanes[count - 1]] } else { before }
}

pub spec fn are_below(numbers: [u16], limit: Int) -> Bool {
  every number in numbers { number < limit }
}
