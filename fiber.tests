import ./plain/comparison { fibers_agree }

fn carried(error_rate: ErrorRate, seed: Int, size: Size) -> List<u8> {
  var fiber = Fiber.new(error_rate, seed), bytes = List.filled(size, u8(0))
  flipped = fiber.carry(edit bytes)
  expect flipped == bytes.sum(byte => byte.count_ones())
  bytes
}

test "the ends of the range flip nothing and everything" {
  expect carried(0.0, 1, 3) == [0, 0, 0]
  expect carried(1e-320, 1, 3) == [0, 0, 0]
  expect carried(1.0, 1, 3) == [255, 255, 255]
  expect carried(1.0, 1, 0) == []
}

test "each bit is flipped at the given rate, including the first and the last" {
  var fiber = Fiber.new(0.25, seed: 1), flips = [0; 16]
  for _ in 0..10_000 {
    var bytes = [u8(0); 2]
    _ = fiber.carry(edit bytes)
    for bit in 0..16 { flips[bit] += (bytes[bit / 8] >> (bit % 8)) & 1 }
  }

  // The standard deviation is 43.
  expect flips.all(count => 2330 <= count <= 2670)
}

test "a seed repeats its errors" {
  expect carried(0.01, 1, 1000) == carried(0.01, 1, 1000)
  expect carried(0.01, 1, 1000) != carried(0.01, 2, 1000)
}

test "any fiber counts the bits that it flips" (error_rate: ErrorRate, seed: Int, size: u8) {
  _ = carried(error_rate, seed, size)
}

test "any calls get the plain fiber's errors" (seed: Int, calls: [(ErrorRate, u8); 6]) {
  expect fibers_agree(seed, calls.map(((error_rate, size)) => (error_rate, Size(size))))
}

test "whole frames get the plain fiber's errors, down to rates that are too low to estimate" {
  error_rate: ErrorRate = each(1.0, 0.5, 0.0046, 0.0001, 2.7e-6, 2.6e-6, 1e-300)
  size = if error_rate < 0.0001 { 2_000_000 } else { 32_768 }
  expect fibers_agree(1, [(error_rate, size), (0.5, 1), (error_rate, size), (0.5, 100)])
}
