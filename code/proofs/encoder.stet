part of encoder

// Whether these are a frame's first `count` rows, each with the check that its parity cancels.
spec fn are_written(frame: [u8], count: Int, payload: [u8], parities: [u32; side]) -> Bool {
  require 0 <= count <= side, payload.size == payload_size

  frame.size == count * row_size
    and (every n in 0..count * row_payload_size {
      frame[n / row_payload_size * row_size + n % row_payload_size] == payload[n]
    })
    and every row in 0..count {
      check_of_row(frame, row) == bch.check_of_parity(parities[row])
    }
}

proof fn row_is_padded(group: [u8], n: Int) {
  require group.size == group_size * row_payload_size, 0 <= n < group_size
  claim every k in 0..row_payload_size {
    halves_as_bytes(as_halves(padded_row(group, n)))[k] == group[n * row_payload_size + k]
  }

  if n == group_size - 1 {
    early = load(group, n * row_payload_size - 4)
    vectors.bytes_of_load(group, n * row_payload_size - 4)
    prove every k in 0..row_payload_size {
      halves_as_bytes(as_halves(rotate(early)))[k] == halves_as_bytes(as_halves(early))[k + 4]
    }
  }
}

proof fn bit_of_half(word: u64, half: Int, n: Int, k: Int, change: u32) {
  require 0 <= half < 2, 0 <= n < 4, 0 <= k < 8
  claim has_bit(byte_of(u32.wrap(word >> (32 * half)) ^ change, n), k)
    == (has_bit(word, 32 * half + 8 * n + k) != has_bit(change, 8 * n + k)) by bits
}

proof fn line_has_bit(padded: Words, line: Halves, change: u32, n: Int) {
  require 0 <= n < side
  require every k in 0..16 {
    line[k] == if k == 15 { as_halves(padded)[k] ^ change } else { as_halves(padded)[k] }
  }

  claim has_bit(byte_of(line[n / 32], n / 8 % 4), n % 8)
    == (bit_in(padded, n) != has_bit(change, n - 480))

  if n < 480 { bit_of_half(padded[n / 64], n / 32 % 2, n / 8 % 4, n % 8, 0) }
}

proof fn cancel_padding(own: bch.Check, wanted: bch.Check, mask: bch.Check) {
  claim (own ^ (own ^ wanted ^ mask)) ^ mask == wanted by bits
}

// Changing a row's parity by its remainder makes its check 0, whatever that parity was before.
proof fn row_has_check(frame: [u8], row: Int, padded: Words, parity: u32, change: u32) {
  require 0 <= row < side

  spec own = rows.check_of_bits(padded)

  require change == bch.parity_for(own) ^ parity ^ layout.masks[row]
  require every n in 0..side {
    frame_bit(frame, row, n) == (bit_in(padded, n) != has_bit(change, n - 480))
  }

  claim check_of_row(frame, row) == bch.check_of_parity(parity)

  bch.checks_add(
    side,
    side,
    n => bit_in(padded, n),
    n => has_bit(change, n - 480),
    n => frame_bit(frame, row, n),
  )
  bch.checks_add(
    side,
    side,
    n => frame_bit(frame, row, n),
    n => layout.mask_bit(row, n),
    n => block_bit(frame, row, n),
  )
  bch.check_of_parity_in_row(change, n => has_bit(change, n - 480))
  bch.check_of_parity_in_row(layout.masks[row], n => layout.mask_bit(row, n))
  bch.checks_of_parities_add(bch.parity_for(own), parity)
  bch.checks_of_parities_add(bch.parity_for(own) ^ parity, layout.masks[row])
  bch.parity_cancels(own)
  cancel_padding(own, bch.check_of_parity(parity), bch.check_of_parity(layout.masks[row]))
}

proof fn write_row(
  before: [u8],
  frame: [u8],
  row: Int,
  payload: [u8],
  parities: [u32; side],
  padded: Words,
  line: Halves,
  change: u32,
) {
  require 0 <= row < side, payload.size == payload_size, are_written(before, row, payload, parities)
  require change == bch.parity_for(rows.check_of_bits(padded)) ^ parities[row] ^ layout.masks[row]
  require every k in 0..16 {
    line[k] == if k == 15 { as_halves(padded)[k] ^ change } else { as_halves(padded)[k] }
  }

  require every k in 0..row_payload_size {
    halves_as_bytes(as_halves(padded))[k] == payload[row * row_payload_size + k]
  }

  require frame == before + halves_as_bytes(line)
  claim are_written(frame, row + 1, payload, parities)

  prove every n in 0..side {
    frame_bit(frame, row, n) == (bit_in(padded, n) != has_bit(change, n - 480))
  } by {
    prove frame[row * row_size + n / 8] == byte_of(line[n / 32], n / 8 % 4)
    line_has_bit(padded, line, change, n)
  }

  row_has_check(frame, row, padded, parities[row], change)
  prove every earlier in 0..row {
    check_of_row(frame, earlier) == check_of_row(before, earlier)
  } by {
    bch.same_check(
      side,
      side,
      n => block_bit(frame, earlier, n),
      n => block_bit(before, earlier, n),
    )
  }

  prove every n in row * row_payload_size..(row + 1) * row_payload_size {
    frame[n / row_payload_size * row_size + n % row_payload_size] == payload[n]
  } by {
    k = n - row * row_payload_size
    prove halves_as_bytes(line)[k] == halves_as_bytes(as_halves(padded))[k]
  }
}

proof fn whole_frame(frame: [u8], payload: [u8], parities: [u32; side], previous: [u8]) {
  require payload.size == payload_size, are_written(frame, side, payload, parities)
  require every row in 0..side {
    parities[row] == bch.parity_for(check_of_column(previous, row))
  }

  claim is_frame_for(frame, payload, previous)

  prove every row in 0..side { check_on_arrival(previous, frame, row) == 0 } by {
    bch.parity_cancels(check_of_column(previous, row))
    prove check_of_row(frame, row) == check_of_column(previous, row)
  }
}
