import crc
import ../../code/layout
import ../../plain/codec { lead_in }
import ../../staircase { Encoder, WrongSize, payload_size }
import ../helpers/feeds { bit_at, feed_of, padded, random_feed }

fn polynomial_product(factors: [Int]) -> Int {
  var product = 1
  for factor in factors {
    var sum = 0
    for bit in 0..factor.bit_width() {
      if (factor >> bit) & 1 == 1 { sum ^= product << bit }
    }

    product = sum
  }

  product
}

// The code's generator, as a textbook gives it, so that it shares nothing with the package:
// (x^10 + x^3 + 1)(x^10 + x^3 + x^2 + x + 1)(x^10 + x^8 + x^3 + x^2 + 1).
const generator = polynomial_product([0o2011, 0o2017, 0o2415])

fn is_codeword(previous: [u8], frame: [u8], row: Int) -> Bool {
  var remainder = 0, ones = [0, 0]
  for position in 0..1024 {
    bit = if position < 512 {
      bit_at(previous, position, row)
    } else {
      bit_at(frame, row, position - 512)
    }

    ones[if position == 0 { 1 } else { position % 2 }] += Int(bit)
    if position > 0 { remainder = (remainder << 1) | Int(bit) }
    if remainder >= 1 << 30 { remainder ^= generator }
  }

  remainder == 0 and ones.all(count => count % 2 == 0)
}

// A blank block has no parity of its own, so its frame is just the mask.
fn mask() -> List<u8> { layout.blank_frame() }

fn unmasked(frame: [u8]) -> List<u8> {
  var bytes = mask()
  for n, byte in frame { bytes[n] ^= byte }
  bytes
}

test "the mask is the output of xorshift32, in each row's parity" {
  rows = mask().chunks(64).map(row => copy row)
  expect rows.all(row => row[..60].all(byte => byte == 0))
  expect [0, 1, 511].map(n => rows[n].load_le32(60)) == [0x2b1f_4d63, 0x94da_cb7a, 0x37e0_e086]
}

test "every frame has an odd number of ones, so none is all zeros or all ones" (seed: u8) {
  feed = random_feed(seed, 3)
  for frame in feed.with_closing() { expect frame.sum(byte => byte.count_ones()) % 2 == 1 }
}

test "each row makes a codeword with a column of the block before" {
  feed = random_feed(1, 3)
  frames = [lead_in] + feed.with_closing().map(unmasked)
  for n in 1..frames.size {
    for row in 0..512 { expect is_codeword(frames[n - 1], frames[n], row) }
  }
}

test "each row of a frame begins with 60 bytes of the payload" {
  feed = random_feed(2, 2)
  for n, frame in feed.frames {
    expect frame.size == 32_768
    expect frame.chunks(64).map(row => copy row[..60]).join([]) == feed.payloads[n]
  }
}

test "a payload of the wrong size is refused, and the feed goes on as if it hadn't been offered" {
  feed = random_feed(3, 2)
  var encoder = Encoder.new()
  _ = encoder.encode(feed.payloads[0])
  size = each(0, payload_size - 1, payload_size + 1)
  expect encoder.encode(List.filled(size, u8(1))) fails WrongSize { expected: 30_720, .. }
  expect encoder.encode(feed.payloads[1]) == feed.frames[1]
}

test "a known feed's frames have the bytes that other versions send" {
  feed = feed_of(List.filled_by(3, n => padded("Points: {n}")))
  bytes = feed.frames.flatten() + feed.closing_frame
  expect bytes.size == 131_072 and crc.crc32c(0, bytes) == 0xe69a_c7ed
}
