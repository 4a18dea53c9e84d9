// Reads a frame as it comes off the fiber.

import cpu/simd512
import ./bch { Check }
import ./columns { band_rows }
import ./layout { frame_size, payload_size, row_payload_size, row_size, side }
import ./rows { group_size }
import ./vectors { Halves, as_halves, halves, halves_as_bytes, load }

// What's kept of a frame. Once its parity bits are in the checks, only their count matters.
pub type Received { pub readonly payload: List<u8>, parity_ones: Int }
  claim @payload.size == payload_size and 0 <= @parity_ones <= side * bch.parity_bits

// A row's check, for each value of each five bits of its remainder.
const checks_by_digit = list_checks_by_digit()

// Adds the checks of the frame's rows to `checks`. `column_checks` has what the previous frame's
// columns add to them, and is given what this one's add to the next.
pub simd fn Received.new(
  frame: [u8],
  edit checks: [Check],
  edit column_checks: [Check; side],
) -> Received {
  require frame.size == frame_size, checks.size == side
  claim if layout.is_stuck(frame) { result.is_stuck() }

  simd512.enable()
  var payload = List<u8>(), parity_ones = 0, sums = columns.Sums.new()

  // `Flips.apply` needs room for the parity bits too.
  payload.reserve_exact(frame_size)
  for band in 0..columns.bands {
    invariant sums.added == frame[..band * band_rows * row_size]
    invariant payload.size == band * band_rows * row_payload_size
    invariant 0 <= parity_ones <= band * band_rows * bch.parity_bits
    invariant if layout.is_stuck(frame) {
      are_rows_at(frame[0], band * band_rows, payload, parity_ones)
    }

    for step in 0..band_rows / group_size {
      invariant payload.size == (band * band_rows + step * group_size) * row_payload_size
      invariant 0 <= parity_ones <= (band * band_rows + step * group_size) * bch.parity_bits
      invariant if layout.is_stuck(frame) {
        are_rows_at(frame[0], band * band_rows + step * group_size, payload, parity_ones)
      }

      first = band * band_rows + step * group_size
      group = frame[first * row_size..(first + group_size) * row_size]
      copy_payload(group, edit payload)
      parity_ones += count_parity_ones(group)

      masked = rows.remainders(n => load(group, n * row_size), n => load(group, n * row_size + 32))
      own = checks_of(halves(n => masked[n] ^ layout.masks[first + n]))
      for n in 0..group_size { checks[first + n] ^= own[n] ^ column_checks[first + n] }
    }

    sums.add_band(frame, band)
  }

  sums.write_checks(edit column_checks)
  Received { payload, parity_ones }
}

pub fn Received.into_payload(take self) -> List<u8> { take @payload }

// Sixteen rows of payload make fifteen whole vectors, which are faster to store than the rows.
inline fn copy_payload(group: [u8], edit payload: List<u8>) {
  require group.size == group_size * row_size
  claim payload.size == old payload.size + group_size * row_payload_size
  claim if are_all(group, group[0]) and are_all(old payload, group[0]) {
    are_all(payload, group[0])
  }

  var lines = [[u32(0); 16]; 15]
  for n in 0..15 {
    row = as_halves(load(group, n * row_size))
    next = as_halves(load(group, (n + 1) * row_size))
    lines[n] = halves(k => if n + k < 15 { row[n + k] } else { next[n + k - 15] })
    payload.extend(halves_as_bytes(lines[n]))
  }
}

inline fn count_parity_ones(group: [u8]) -> Int {
  require group.size == group_size * row_size
  claim 0 <= result <= group_size * bch.parity_bits
  claim if are_all(group, 0) { result == 0 }
  claim if are_all(group, 255) { result == group_size * bch.parity_bits }

  var ones = 0
  for n in 0..group_size {
    ones += group.load_le32(n * row_size + row_payload_size).count_ones()
  }

  ones
}

inline fn checks_of(remainders: Halves) -> Halves {
  var checks = [Check(0); 16]
  for digit in 0..7 {
    for n in 0..16 {
      checks[n] ^= checks_by_digit[digit][(remainders[n] >> (5 * digit)) & 31]
    }
  }

  checks
}

pub spec fn Received.is_stuck(self) -> Bool {
  are_rows_at(0, side, @payload, @parity_ones) or are_rows_at(255, side, @payload, @parity_ones)
}

// Whether this is what's kept of `count` rows from a fiber that's stuck at `level`.
spec fn are_rows_at(level: u8, count: Int, payload: [u8], parity_ones: Int) -> Bool {
  are_all(payload, level) and parity_ones == if level == 0 { 0 } else { count * bch.parity_bits }
}

spec fn are_all(bytes: [u8], level: u8) -> Bool {
  every byte in bytes { byte == level }
}

// Returns how many bits the frame was from all zeros or from all ones, whichever is nearer. It
// stops counting once that's over the limit, which for most frames takes only a few rows.
pub fn Received.distance_from_stuck(self, limit: Int) -> Int {
  claim if @is_stuck() { result == 0 }

  var ones = @parity_ones, zeros = side * bch.parity_bits - @parity_ones
  for word in 0..payload_size / 8 {
    if ones > limit and zeros > limit { break }
    count = @payload.load_le64(8 * word).count_ones()
    ones += count
    zeros += 64 - count
  }

  min(ones, zeros)
}

fn list_checks_by_digit() -> [[Check; 32]; 7] {
  var listed = [[Check(0); 32]; 7]
  for bit in 0..bch.parity_bits {
    signature = bch.signature(bch.length - bch.parity_bits + bit)
    for digit in 0..32 {
      if (digit >> (bit % 5)) & 1 == 1 { listed[bit / 5][digit] ^= signature }
    }
  }

  listed
}
