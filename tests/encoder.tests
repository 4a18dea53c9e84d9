import ../staircase { Encoder, WrongSize, frame_size, payload_size }
import ./helpers { bit_at, random_feed }

fn polynomial_product(factors: [Int]) -> Int {
  var product = 1
  for factor in factors {
    var sum = 0
    for bit in 0..factor.bit_width() {
      if (factor >> bit) & 1 == 1 { sum ^= product << bit }
    }

    product = sum
  }

  product
}

// The code's generator, as a textbook gives it, so that it shares nothing with the package:
// (x^10 + x^3 + 1)(x^10 + x^3 + x^2 + x + 1)(x^10 + x^8 + x^3 + x^2 + 1).
const generator = polynomial_product([0o2011, 0o2017, 0o2415])

fn is_codeword(previous: [u8], frame: [u8], row: Int) -> Bool {
  var remainder = 0, ones = [0, 0]
  for position in 0..1024 {
    bit = if position < 512 {
      bit_at(previous, position, row)
    } else {
      bit_at(frame, row, position - 512)
    }

    ones[position % 2] += Int(bit)
    if position > 0 { remainder = (remainder << 1) | Int(bit) }
    if remainder >= 1 << 30 { remainder ^= generator }
  }

  remainder == 0 and ones.all(count => count % 2 == 0)
}

test "each row makes a codeword with a column of the block before" {
  feed = random_feed(1, 3)
  frames = [List.filled(frame_size, u8(0))] + feed.frames + [feed.closing_frame]
  for n in 1..frames.size {
    for row in 0..512 { expect is_codeword(frames[n - 1], frames[n], row) }
  }
}

test "each row of a frame begins with 60 bytes of the payload" {
  feed = random_feed(2, 2)
  for n, frame in feed.frames {
    expect frame.size == 32_768
    expect frame.chunks(64).map(row => copy row[..60]).join([]) == feed.payloads[n]
  }
}

test "a payload of the wrong size is refused, and the feed goes on as if it hadn't been offered" {
  feed = random_feed(3, 2)
  var encoder = Encoder.new()
  _ = encoder.encode(feed.payloads[0])
  size = each(0, payload_size - 1, payload_size + 1)
  expect encoder.encode(List.filled(size, u8(1))) fails WrongSize { expected: 30_720, .. }
  expect encoder.encode(feed.payloads[1]) == feed.frames[1]
}
