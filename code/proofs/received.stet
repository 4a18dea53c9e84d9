part of received

// How many of the parity bits are set in the first `count` rows.
spec fn parity_ones_in(frame: [u8], count: Int) -> Int {
  require 0 <= count, count * row_size <= frame.size

  if count == 0 { return 0 }
  parity_ones_in(frame, count - 1) + ones_in(frame[count * row_size - 4..count * row_size])
}

// Whether this is what's kept of a frame's first `count` rows.
spec fn are_read(frame: [u8], count: Int, payload: [u8], parity_ones: Int) -> Bool {
  require 0 <= count, count * row_size <= frame.size

  payload.size == count * row_payload_size
    and carries(frame, payload)
    and parity_ones == parity_ones_in(frame, count)
    and 0 <= parity_ones <= count * bch.parity_bits
}

// Whether just the first `count` rows have had their checks added.
spec fn are_added(
  frame: [u8],
  count: Int,
  column_checks: [Check; side],
  before: [Check],
  after: [Check],
) -> Bool {
  require before.size == side, after.size == side

  every row in 0..side {
    after[row]
      == if row < count {
        before[row] ^ (check_of_row(frame, row) ^ column_checks[row])
      } else {
        before[row]
      }
  }
}

proof fn split_parity_ones(frame: [u8], first: Int, count: Int) {
  require 0 <= first, 0 <= count <= group_size, (first + group_size) * row_size <= frame.size
  decreases count

  spec group = frame[first * row_size..(first + group_size) * row_size]
  claim parity_ones_in(frame, first + count)
    == parity_ones_in(frame, first) + parity_ones_in(group, count)

  if count > 0 { split_parity_ones(frame, first, count - 1) }
}

proof fn read_group(
  frame: [u8],
  first: Int,
  before: [u8],
  ones_before: Int,
  payload: [u8],
  parity_ones: Int,
) {
  require 0 <= first,
    (first + group_size) * row_size <= frame.size,
    are_read(frame, first, before, ones_before)

  spec group = frame[first * row_size..(first + group_size) * row_size]

  require payload.size == before.size + group_size * row_payload_size
  require payload[..before.size] == before, carries(group, payload[before.size..])
  require parity_ones == ones_before + parity_ones_in(group, group_size),
    0 <= parity_ones - ones_before <= group_size * bch.parity_bits

  claim are_read(frame, first + group_size, payload, parity_ones)

  split_parity_ones(frame, first, group_size)
}

proof fn payload_and_parity(frame: [u8], payload: [u8], count: Int) {
  require frame.size == frame_size,
    payload.size == payload_size,
    carries(frame, payload),
    0 <= count <= side
  decreases count
  claim ones_in(payload[..count * row_payload_size]) + parity_ones_in(frame, count)
    == ones_in(frame[..count * row_size])

  if count > 0 {
    row = count - 1
    payload_and_parity(frame, payload, row)
    prove payload[row * row_payload_size..count * row_payload_size]
      == frame[row * row_size..count * row_size - 4]
  }
}

proof fn ones_of_bytes(word: u64) {
  claim word.count_ones()
    == byte_of(word, 0).count_ones()
      + byte_of(word, 1).count_ones()
      + byte_of(word, 2).count_ones()
      + byte_of(word, 3).count_ones()
      + byte_of(word, 4).count_ones()
      + byte_of(word, 5).count_ones()
      + byte_of(word, 6).count_ones()
      + byte_of(word, 7).count_ones() by bits
}

proof fn ones_of_word(bytes: [u8], at: Int) {
  require 0 <= at <= bytes.size - 8
  claim bytes.load_le64(at).count_ones() == ones_in(bytes[at..at + 8])

  word = bytes.load_le64(at)
  ones_of_bytes(word)
}

proof fn ones_of_half(bytes: [u8], at: Int) {
  require 0 <= at <= bytes.size - 4
  claim bytes.load_le32(at).count_ones() == ones_in(bytes[at..at + 4])

  word = u64(bytes.load_le32(at))
  ones_of_bytes(word)
}

// The check of a remainder's first `count` digits.
spec fn check_of_digits(remainder: u32, count: Int) -> Check {
  require 0 <= count <= 7

  if count == 0 { return 0 }
  check_of_digits(remainder, count - 1)
    ^ checks_by_digit[count - 1][(remainder >> (5 * (count - 1))) & 31]
}

proof fn digits_give_check(remainder: u32) {
  claim check_of_digits(remainder, 7) == bch.check_of_parity(remainder) by bits
}
