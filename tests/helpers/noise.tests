import ../../fiber { Fiber }

pub table Noise | error_rate: F64 {
  quiet         | 0.0
  faint         | 0.00001
  slight        | 0.0001
  light         | 0.001
  usual         | 0.003
  heavy         | 0.0046
  too_heavy     | 0.0055
  hopeless      | 0.02
}

// From none up to the code's limit. Most tests draw one of these.
pub const correctable_noise: List<Noise> = [:quiet, :faint, :light, :usual, :heavy]

pub type CorrectableNoise = Noise where correctable_noise.has(it)

// Sends the frames down a fiber, and returns how many bits of each it flipped.
pub fn add_noise(edit frames: [List<u8>], error_rate: F64, seed: Int) -> List<Int> {
  var fiber = Fiber.new(error_rate, seed), flipped = List<Int>()
  for edit frame in frames { flipped.push(fiber.carry(edit frame)) }
  flipped
}

pub fn with_noise(take bytes: List<u8>, error_rate: F64, seed: Int = 1) -> List<u8> {
  var fiber = Fiber.new(error_rate, seed)
  _ = fiber.carry(edit bytes)
  bytes
}
