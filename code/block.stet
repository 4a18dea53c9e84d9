// A square of 512 by 512 bits, and its transpose.

import cpu/simd512

pub const side = 512
pub const words_per_line = side / 64

pub type Index = Int where 0 <= it < side

// Bit n of a line is bit n % 64 of word n / 64.
pub type Line = [u64; words_per_line]
pub type Block = [Line; side]

// A band is this many lines, seen as eight squares of 64 by 64 bits that stand side by side.
pub const band_lines = 64

pub const blank_line: Line = [0; words_per_line]

pub fn blank() -> Box<Block> { Box.of([blank_line; side]) }

pub fn has_bit(line: Line, n: Index) -> Bool { (line[n / 64] >> (n % 64)) & 1 == 1 }

pub fn flip_bit(edit line: Line, n: Index) { line[n / 64] ^= u64(1) << (n % 64) }

pub simd fn count_differences(a: Block, b: Block) -> Size {
  simd512.enable()
  var count: u64 = 0
  for n in 0..side {
    for word in 0..words_per_line { count += u64((a[n][word] ^ b[n][word]).count_ones()) }
  }

  Size(count)
}

// Writes each column of the block as a line of `columns`. As a `simd fn`, this would inline its
// helpers and unroll its loops, into more code than the instruction cache holds.
pub fn transpose(block: Block, edit columns: Block) {
  for n in 0..band_lines { transpose_words(block, n, edit columns) }
  for first in 0..side by band_lines { transpose_squares(edit columns[first..first + band_lines]) }
}

// Line n of each of the eight bands makes an 8 by 8 matrix of words. Transposing that moves line n
// of every square to the square's mirror image, and takes three rounds of interleaving.
simd fn transpose_words(block: Block, n: Int, edit columns: Block) {
  require 0 <= n < band_lines

  simd512.enable()
  var group = [blank_line; 8], next = [blank_line; 8]
  for band in 0..8 { group[band] = block[band_lines * band + n] }
  for _ in 0..3 {
    for line in 0..8 {
      for word in 0..8 {
        next[line][word] = group[line / 2 + word % 2 * 4][line % 2 * 4 + word / 2]
      }
    }

    for line in 0..8 { group[line] = next[line] }
  }

  for band in 0..8 { columns[band_lines * band + n] = group[band] }
}

// Transposes each of a band's squares where it stands, one square to a vector lane. That takes six
// rounds of swaps, which are done three at a time on eight lines, so that they stay in registers.
pub simd fn transpose_squares(edit band: [Line]) {
  require band.size == band_lines

  simd512.enable()
  var group = [blank_line; 8]
  for first in 0..8 {
    for n in 0..8 { group[n] = band[first + 8 * n] }
    swap_corners(edit group, 4, 32, 0x0000_0000_ffff_ffff)
    swap_corners(edit group, 2, 16, 0x0000_ffff_0000_ffff)
    swap_corners(edit group, 1, 8, 0x00ff_00ff_00ff_00ff)
    for n in 0..8 { band[first + 8 * n] = group[n] }
  }

  for first in 0..8 {
    for n in 0..8 { group[n] = band[8 * first + n] }
    swap_corners(edit group, 4, 4, 0x0f0f_0f0f_0f0f_0f0f)
    swap_corners(edit group, 2, 2, 0x3333_3333_3333_3333)
    swap_corners(edit group, 1, 1, 0x5555_5555_5555_5555)
    for n in 0..8 { band[8 * first + n] = group[n] }
  }
}

// In each pair of lines that are `distance` apart, swaps the second's bits under the mask with the
// first's bits that are `shift` higher.
inline fn swap_corners(edit group: [Line; 8], distance: Int, shift: Int, mask: u64) {
  require 1 <= distance <= 4, 1 <= shift <= 32

  for pair in 0..4 {
    upper = pair / distance * 2 * distance + pair % distance
    lower = upper + distance
    for word in 0..words_per_line {
      difference = ((group[upper][word] >> shift) ^ group[lower][word]) & mask
      group[upper][word] ^= difference <<% shift
      group[lower][word] ^= difference
    }
  }
}
