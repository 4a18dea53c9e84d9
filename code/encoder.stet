// The sending end.

import cpu/simd512
import ./columns { band_rows }
import ./layout { frame_size, payload_size, row_payload_size, side }
import ./rows { group_size }
import ./vectors { Words, as_halves, halves, halves_as_bytes, load, words }

const parity_lane = halves(k => if k == 15 { u32.max_value() } else { 0 })

// This is all that the next block needs from the last: what its columns add to each row's parity.
pub type Encoder { parities: [u32; side] }

pub fn Encoder.new() -> Encoder { Encoder { parities: [0; side] } }

// Returns the frame to send for the feed's next `payload_size` bytes.
pub fn Encoder.encode(edit self, payload: [u8]) -> List<u8> fails layout.WrongSize {
  claim fails == (payload.size != payload_size)
  claim if fails { identical(self, old self) } else { result.size == layout.frame_size }

  if payload.size != payload_size {
    fail layout.WrongSize { expected: payload_size, actual: payload.size }
  }

  @frame_of(payload)
}

// Ends the feed, and returns its closing frame, whose parity protects the columns of the last
// block. Its payload is all zeros. The encoder is then ready for a new feed.
pub fn Encoder.finish(edit self) -> List<u8> {
  closing_frame = @frame_of(List.filled(payload_size, u8(0)))
  self = Encoder.new()
  closing_frame
}

// Reads the payload once, and writes the frame once.
simd fn Encoder.frame_of(edit self, payload: [u8]) -> List<u8> {
  require payload.size == payload_size

  simd512.enable()
  var frame = List<u8>(), sums = columns.Sums.new(), lines = [[u32(0); 16]; group_size]
  frame.reserve_exact(frame_size)
  for band in 0..columns.bands {
    invariant frame.size == band * band_rows * layout.row_size and sums.added == frame

    for step in 0..band_rows / group_size {
      invariant frame.size == (band * band_rows + step * group_size) * layout.row_size
      invariant sums.added.is_prefix_of(frame)

      first = band * band_rows + step * group_size
      group = payload[first * row_payload_size..(first + group_size) * row_payload_size]
      remainders = rows.remainders(n => padded_row(group, n), n => straddle(group, n))
      changes = halves(n => remainders[n] ^ @parities[first + n] ^ layout.masks[first + n])
      for n in 0..group_size {
        row = as_halves(padded_row(group, n))
        change = halves(_ => changes[n])
        lines[n] = halves(k => row[k] ^ (change[k] & parity_lane[k]))
        frame.extend(halves_as_bytes(lines[n]))
      }
    }

    sums.add_band(frame, band)
  }

  sums.write_parities(edit @parities)
  frame
}

// Returns a row of a group's payload, with whichever four bytes are cheapest in place of its
// parity. They're also in its remainder, so they cancel out.
inline fn padded_row(group: [u8], n: Int) -> Words {
  if n < group_size - 1 { return load(group, n * row_payload_size) }
  early = as_halves(load(group, n * row_payload_size - 4))
  rotated = halves(k => early[(k + 1) % 16])
  words(k => u64(rotated[2 * k]) | (u64(rotated[2 * k + 1]) << 32))
}

inline fn straddle(group: [u8], n: Int) -> Words {
  (row, next) = (padded_row(group, n), padded_row(group, n + 1))
  words(k => if k < 4 { row[k + 4] } else { next[k - 4] })
}
