// The sending end.

part proofs/encoder

import cpu/simd512
import ./bch
import ./blocks { check_on_arrival }
import ./columns { band_rows }
import ./layout {
  block_bit, carries, check_of_column, check_of_row, frame_bit, frame_size, payload_size,
  row_payload_size, row_size, side,
}
import ./lead_in
import ./rows { group_size }
import ./vectors { Halves, Words, as_halves, bit_in, halves, halves_as_bytes, load, words }
import ./weight

const parity_lane = halves(k => if k == 15 { u32.max_value() } else { 0 })

// This is all that the next block needs from the last: what its columns add to each row's parity.
pub type Encoder { parities: [u32; side], last_frame: ProofOnly<List<u8>> }
  claim every row in 0..side {
    @parities[row] == bch.parity_for(check_of_column(@last_frame, row))
  }
  claim weight.is_even(@last_frame)

// At the start of a feed, it's the lead-in's.
pub spec fn last_frame_of(encoder: Encoder) -> [u8] { encoder.last_frame }

// Whether a frame has this payload, and each of its rows makes a codeword with a column of the one
// before. That puts each bit in one codeword of its own frame, and one of the next.
pub spec fn is_frame_for(frame: [u8], payload: [u8], previous: [u8]) -> Bool {
  frame.size == frame_size
    and payload.size == payload_size
    and carries(frame, payload)
    and blocks.are_linked(previous, frame)
}

pub fn Encoder.new() -> Encoder {
  claim result.last_frame == lead_in.frame()

  proof weight.lead_in_is_even()
  Encoder { parities: lead_in.columns.parities, last_frame: proof_only(lead_in.frame()) }
}

// Returns the frame to send for the feed's next `payload_size` bytes.
pub fn Encoder.encode(edit self, payload: [u8]) -> List<u8> fails layout.WrongSize {
  claim fails == (payload.size != payload_size)
  claim if fails { identical(self, old self) } else { result.size == layout.frame_size }
  claim if succeeds {
    is_frame_for(result, payload, old @last_frame) and @last_frame == result
  }

  // No payload makes a frame that a stuck fiber could have given.
  claim if succeeds { not layout.is_stuck(result) }

  if payload.size != payload_size {
    fail layout.WrongSize { expected: payload_size, actual: payload.size }
  }

  @frame_of(payload)
}

// Ends the feed, and returns its closing frame, whose parity protects the columns of the last
// block. Its payload is all zeros. The encoder is then ready for a new feed.
pub fn Encoder.finish(edit self) -> List<u8> {
  claim is_frame_for(result, repeated_byte(0, payload_size), old @last_frame)
    and @last_frame == lead_in.frame()

  closing_frame = @frame_of(List.filled(payload_size, u8(0)))
  self = Encoder.new()
  closing_frame
}

// Reads the payload once, and writes the frame once.
simd fn Encoder.frame_of(edit self, payload: [u8]) -> List<u8> {
  require payload.size == payload_size
  claim is_frame_for(result, payload, old @last_frame) and @last_frame == result
  claim not layout.is_stuck(result)

  simd512.enable()
  var frame = List<u8>(), sums = columns.Sums.new()
  frame.reserve_exact(frame_size)
  for band in 0..columns.bands {
    invariant are_written(frame, band * band_rows, payload, @parities) and sums.added == frame

    for step in 0..band_rows / group_size {
      write_group(payload, band * band_rows + step * group_size, @parities, edit frame)
    }

    sums.add_band(frame, band)
  }

  proof whole_frame(frame, payload, @parities, @last_frame)
  proof weight.next_is_even(@last_frame, frame)
  sums.write_parities(edit @parities)
  @last_frame = proof_only(frame)
  frame
}

inline fn write_group(payload: [u8], first: Int, parities: [u32; side], edit frame: List<u8>) {
  require payload.size == payload_size, 0 <= first <= side - group_size
  proved require are_written(frame, first, payload, parities)
  claim are_written(frame, first + group_size, payload, parities)
    and (old frame).is_prefix_of(frame)

  group = payload[first * row_payload_size..(first + group_size) * row_payload_size]
  remainders = rows.remainders(n => padded_row(group, n), n => straddle(group, n))
  changes = halves(n => remainders[n] ^ parities[first + n] ^ layout.masks[first + n])
  var lines = [[u32(0); 16]; group_size]
  for n in 0..group_size {
    invariant are_written(frame, first + n, payload, parities) and (old frame).is_prefix_of(frame)

    spec before = frame
    lines[n] = with_parity_changed(as_halves(padded_row(group, n)), changes[n])
    frame.extend(halves_as_bytes(lines[n]))
    proof row_is_padded(group, n)
    proof write_row(
      before,
      frame,
      first + n,
      payload,
      parities,
      padded_row(group, n),
      lines[n],
      changes[n],
    )
  }
}

inline fn with_parity_changed(row: Halves, change: u32) -> Halves {
  claim every k in 0..16 {
    result[k] == if k == 15 { row[k] ^ change } else { row[k] }
  }

  changes = halves(_ => change)
  halves(k => row[k] ^ (changes[k] & parity_lane[k]))
}

// Returns a row of a group's payload, with whichever four bytes are cheapest in place of its
// parity. They're also in its remainder, so they cancel out.
inline fn padded_row(group: [u8], n: Int) -> Words {
  if n < group_size - 1 { return load(group, n * row_payload_size) }
  rotate(load(group, n * row_payload_size - 4))
}

// Moves a vector's first four bytes to its end.
inline fn rotate(vector: Words) -> Words {
  claim every k in 0..16 { as_halves(result)[k] == as_halves(vector)[(k + 1) % 16] }

  early = as_halves(vector)
  rotated = halves(k => early[(k + 1) % 16])
  words(k => u64(rotated[2 * k]) | (u64(rotated[2 * k + 1]) << 32))
}

inline fn straddle(group: [u8], n: Int) -> Words {
  (row, next) = (padded_row(group, n), padded_row(group, n + 1))
  words(k => if k < 4 { row[k + 4] } else { next[k - 4] })
}
