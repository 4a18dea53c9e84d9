// Reads a frame as it comes off the fiber.

part proofs/received

import cpu/simd512
import ./bch { Check }
import ./columns { band_rows }
import ./layout {
  block_bit, carries, check_of_column, check_of_row, frame_size, ones_in, payload_size,
  row_payload_size, row_size, side,
}
import ./polarity
import ./rows { group_size }
import ./vectors { Halves, as_halves, bit_in, halves, halves_as_bytes, load }

// What's kept of a frame. Once its parity bits are in the checks, only their count matters.
pub type Received {
  pub readonly payload: List<u8>,
  parity_ones: Int,

  // Whether it or the frame before is inverted.
  pub readonly is_swapped: Bool,
  pub readonly frame: ProofOnly<List<u8>>,
}
  claim @frame.size == frame_size and @payload.size == payload_size and carries(@frame, @payload)
  claim 0 <= @parity_ones <= side * bch.parity_bits
    and ones_in(@payload) + @parity_ones == ones_in(@frame)

// A row's check, for each value of each five bits of its remainder.
const checks_by_digit = list_checks_by_digit()

// Adds the checks of the frame's rows to `checks`. `column_checks` has what the previous frame's
// columns add to them, and is given what this one's add to the next.
pub simd fn Received.new(
  frame: [u8],
  edit checks: [Check],
  edit column_checks: [Check; side],
) -> Received {
  require frame.size == frame_size, checks.size == side
  claim result.frame == frame
  claim every row in 0..side {
    checks[row] == (old checks)[row] ^ (check_of_row(frame, row) ^ (old column_checks)[row])
  }

  claim every column in 0..side { column_checks[column] == check_of_column(frame, column) }
  claim result.is_swapped == polarity.are_swapped(
    range_list(0, side).map(row => check_of_row(frame, row) ^ (old column_checks)[row])
  )

  simd512.enable()
  var payload = List<u8>(), parity_ones = 0, sums = columns.Sums.new()
  var on_arrival = [Check(0); side]

  // `Flips.apply` needs room for the parity bits too.
  payload.reserve_exact(frame_size)
  for band in 0..columns.bands {
    invariant are_read(frame, band * band_rows, payload, parity_ones)

    for step in 0..band_rows / group_size {
      first = band * band_rows + step * group_size
      group = frame[first * row_size..(first + group_size) * row_size]
      spec (before, ones_before) = (payload, parity_ones)
      copy_payload(group, edit payload)
      parity_ones += count_parity_ones(group)
      proof read_group(frame, first, before, ones_before, payload, parity_ones)

      own = checks_of_group(frame, first)
      for n in 0..group_size {
        invariant are_added(frame, first + n, column_checks, old checks, checks)
        invariant every row in 0..first + n {
          on_arrival[row] == check_of_row(frame, row) ^ column_checks[row]
        }

        on_arrival[first + n] = own[n] ^ column_checks[first + n]
        checks[first + n] ^= on_arrival[first + n]
      }
    }

    sums.add_band(frame, band)
  }

  sums.write_checks(edit column_checks)
  proof payload_and_parity(frame, payload, side)
  Received {
    payload,
    parity_ones,
    is_swapped: polarity.show_swap(on_arrival),
    frame: proof_only(frame),
  }
}

pub fn Received.into_payload(take self) -> List<u8> {
  claim result == @payload

  take @payload
}

// Sixteen rows of payload make fifteen whole vectors, which are faster to store than the rows.
inline fn copy_payload(group: [u8], edit payload: List<u8>) {
  require group.size == group_size * row_size
  claim payload.size == old payload.size + group_size * row_payload_size
  claim payload[..old payload.size] == old payload and carries(group, payload[old payload.size..])

  var lines = [[u32(0); 16]; 15]
  for n in 0..15 {
    lines[n] = payload_line(group, n)
    payload.extend(halves_as_bytes(lines[n]))
  }
}

inline fn payload_line(group: [u8], n: Int) -> Halves {
  require group.size == group_size * row_size, 0 <= n < 15
  claim every k in 0..64 {
    halves_as_bytes(result)[k]
      == group[(64 * n + k) / row_payload_size * row_size + (64 * n + k) % row_payload_size]
  }

  row = as_halves(load(group, n * row_size))
  next = as_halves(load(group, (n + 1) * row_size))
  proof vectors.bytes_of_load(group, n * row_size)
  proof vectors.bytes_of_load(group, (n + 1) * row_size)
  line = halves(k => if n + k < 15 { row[n + k] } else { next[n + k - 15] })
  prove every k in 0..64 {
    halves_as_bytes(line)[k] == group[n * row_size + 4 * n + k + if n + k / 4 < 15 { 0 } else { 4 }]
  } by {
    if n + k / 4 < 15 {
      prove halves_as_bytes(line)[k] == halves_as_bytes(row)[4 * n + k]
    } else {
      prove halves_as_bytes(line)[k] == halves_as_bytes(next)[4 * n + k - 60]
    }
  }

  line
}

inline fn count_parity_ones(group: [u8]) -> Int {
  require group.size == group_size * row_size
  claim result == parity_ones_in(group, group_size) and 0 <= result <= group_size * bch.parity_bits

  var ones = 0
  for n in 0..group_size {
    invariant ones == parity_ones_in(group, n) and 0 <= ones <= n * bch.parity_bits

    proof ones_of_half(group, n * row_size + row_payload_size)
    ones += group.load_le32(n * row_size + row_payload_size).count_ones()
  }

  ones
}

inline fn checks_of_group(frame: [u8], first: Int) -> Halves {
  require frame.size == frame_size, 0 <= first <= side - group_size
  claim every n in 0..group_size { result[n] == check_of_row(frame, first + n) }

  group = frame[first * row_size..(first + group_size) * row_size]
  masked = rows.remainders(n => load(group, n * row_size), n => load(group, n * row_size + 32))
  checks = checks_of(halves(n => masked[n] ^ layout.masks[first + n]))
  prove every n in 0..group_size { checks[n] == check_of_row(frame, first + n) } by {
    vectors.bits_of_load(group, n * row_size)
    rows.take_mask_off(frame, first + n, load(group, n * row_size))
  }

  checks
}

inline fn checks_of(remainders: Halves) -> Halves {
  claim every n in 0..16 { result[n] == bch.check_of_parity(remainders[n]) }

  var checks = [Check(0); 16]
  for digit in 0..7 {
    invariant every k in 0..16 { checks[k] == check_of_digits(remainders[k], digit) }

    for n in 0..16 {
      checks[n] ^= checks_by_digit[digit][(remainders[n] >> (5 * digit)) & 31]
    }
  }

  prove every n in 0..16 { checks[n] == bch.check_of_parity(remainders[n]) } by {
    digits_give_check(remainders[n])
  }

  checks
}

// Returns how many bits the frame was from all zeros or from all ones, whichever is nearer. It
// stops counting once that's over the limit, which for most frames takes only a few rows.
pub fn Received.distance_from_stuck(self, limit: Int) -> Int {
  spec distance = layout.distance_from_stuck(@frame)
  claim if distance <= limit { result == distance } else { result > limit }

  var ones = @parity_ones, zeros = side * bch.parity_bits - @parity_ones
  for word in 0..payload_size / 8 {
    invariant ones == @parity_ones + ones_in(@payload[..8 * word])
    invariant ones + zeros == side * bch.parity_bits + 64 * word and ones >= 0 and zeros >= 0

    proof layout.split_ones(@payload, 8 * word, payload_size)
    proof layout.count_ones_of(@payload[8 * word..payload_size])
    if ones > limit and zeros > limit { break }
    count = @payload.load_le64(8 * word).count_ones()
    proof ones_of_word(@payload, 8 * word)
    ones += count
    zeros += 64 - count
  }

  min(ones, zeros)
}

fn list_checks_by_digit() -> [[Check; 32]; 7] {
  var listed = [[Check(0); 32]; 7]
  for bit in 0..bch.parity_bits {
    signature = bch.signature(bch.length - bch.parity_bits + bit)
    for digit in 0..32 {
      if (digit >> (bit % 5)) & 1 == 1 { listed[bit / 5][digit] ^= signature }
    }
  }

  listed
}
