// Works out the checks of a whole block. Row n's codeword is column n of the previous block,
// followed by row n of this one.
//
// All 512 codewords are read side by side, one in each bit of a line, so a line's XOR does a step
// for every one of them. Position p of the codewords is then line p of the previous block, and
// position 512 + p is line p of this block's transpose.

import cpu/simd512
import ./bch { Check }
import ./block { Block, Line, band_lines, blank_line, side, words_per_line }
import ./field

pub type Checks = [Check; side]

// `scratch` is only working space, which the caller keeps so that it isn't made for each block.
pub fn compute(previous: Block, current: Block, edit scratch: Block, edit checks: Checks) {
  // Plane n holds bit n of every check.
  var planes = [blank_line; band_lines]
  absorb(previous, edit planes)
  block.transpose(current, edit scratch)
  absorb(scratch, edit planes)

  // Position 0 went in with the locator x^1023, which is 1, but its locator is 0.
  for lowest in [0, 10, 20] { add_line(edit planes[lowest], previous[0]) }

  block.transpose_squares(edit planes)
  for word in 0..words_per_line {
    for n in 0..band_lines { checks[band_lines * word + n] = Check(planes[n][word]) }
  }
}

// Extends the codewords by 512 positions.
simd fn absorb(lines: [Line], edit planes: [Line; band_lines]) {
  simd512.enable()
  absorb_power(lines, 1, edit planes[0..10])
  absorb_power(lines, 3, edit planes[10..20])
  absorb_power(lines, 5, edit planes[20..30])

  var even = planes[30], odd = planes[31]
  for pair in 0..lines.size / 2 {
    add_line(edit even, lines[2 * pair])
    add_line(edit odd, lines[2 * pair + 1])
  }

  planes[30] = even
  planes[31] = odd
}

// Sums a power of the locators by Horner's rule: multiply by x^power, and add the next position.
inline fn absorb_power(lines: [Line], power: Int, edit planes: [Line]) {
  require planes.size == field.bits

  var sum = [blank_line; field.bits]
  for bit in 0..field.bits { sum[bit] = planes[bit] }

  // Eight steps to a pass lets most of the shifts become a renaming of registers.
  for pass in 0..lines.size / 8 {
    for step in 0..8 {
      for _ in 0..power { multiply_by_x(edit sum) }
      add_line(edit sum[0], lines[8 * pass + step])
    }
  }

  for bit in 0..field.bits { planes[bit] = sum[bit] }
}

// The bit that's shifted out stands for x^10, which is x^3 + 1.
inline fn multiply_by_x(edit sum: [Line; field.bits]) {
  var carry = sum[field.bits - 1]
  for bit in reverse 1..field.bits { sum[bit] = sum[bit - 1] }
  sum[0] = carry
  add_line(edit sum[3], carry)
}

inline fn add_line(edit sum: Line, line: Line) {
  for word in 0..words_per_line { sum[word] ^= line[word] }
}
