part of layout

pub proof fn count_ones_of(bytes: [u8]) {
  decreases bytes.size
  claim 0 <= ones_in(bytes) <= 8 * bytes.size
  claim (ones_in(bytes) == 0) == every byte in bytes { byte == 0 }
  claim (ones_in(bytes) == 8 * bytes.size) == every byte in bytes { byte == 255 }

  last = bytes.size - 1
  if last >= 0 { count_ones_of(bytes[..last]) }
}

pub proof fn split_ones(bytes: [u8], middle: Int, end: Int) {
  require 0 <= middle <= end <= bytes.size
  claim ones_in(bytes[..end]) == ones_in(bytes[..middle]) + ones_in(bytes[middle..end])
}

pub proof fn stuck_is_no_distance(frame: [u8]) {
  claim is_stuck(frame) == (distance_from_stuck(frame) <= 0)

  count_ones_of(frame)
}

pub proof fn carried_bits(frame: [u8], payload: [u8]) {
  require payload.size == payload_size, carries(frame, payload)
  claim every row in 0..side {
    every column in 0..payload_columns {
      payload_bit(payload, row, column) == block_bit(frame, row, column)
    }
  }
}
