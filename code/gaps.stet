// Turns random numbers into the gaps between a simulated fiber's errors.
//
// A gap is a logarithm, rounded down. An estimate of the logarithm nearly always rounds to the same
// number, so the exact one is only needed when the estimate is close to a whole number.

import masks

pub const batch_size = 64

pub type Draws = [u64; batch_size]

// An estimate of h halvings is off by no more than this times h + 1.
pub const estimate_error = 7e-7

// This also covers the roundings that turn an estimate into a gap.
const tolerance = F32(estimate_error + 3e-7)

const log_of_half = 0.5.ln()

// log2(1.5 + x), interpolated at Chebyshev's points for x from -0.5 to 0.5. The highest is first.
const coefficients: [F32; 8] = [
  0.0144403525, -0.025110141, 0.0376104643, -0.070594554, 0.142508024, -0.320631878, 0.96179654,
  0.584962759,
]

// `halving` is how many bits it takes to halve the chance of having had no error.
pub type Gaps { log_of_survival: F64, halving: F32 }

pub fn Gaps.new(error_rate: F64) -> Gaps {
  log_of_survival = (-error_rate).log1p()
  Gaps { log_of_survival, halving: F32(log_of_half / log_of_survival) }
}

// Returns a draw's gap, before it's rounded down.
pub fn Gaps.exact(self, draw: u64) -> F64 {
  (1.0 - F64(draw >> 11) / F64(1 << 53)).ln() / @log_of_survival
}

// A gap is at most 53 halvings, so a batch of them then adds up to less than 2^30.
pub fn Gaps.can_estimate(self) -> Bool { @halving < F32(1 << 18) }

// Flips a bit for each draw after the first `used`, until one would be past the end of the bytes.
// Moves `next_bit` past the last, and returns how many there were.
pub inline fn Gaps.flip_batch(
  self,
  draws: Draws,
  used: Size,
  edit bytes: [u8],
  edit next_bit: Int,
) -> Int {
  require @can_estimate(), used < batch_size, 0 <= next_bit < 8 * bytes.size

  errors = place_errors(@round_down(draws), i32(used))
  bits_left = i32(min(8 * bytes.size - next_bit, 1 << 30))
  stop = masks.bitmask_x64(k => errors[k] < bits_left).count_ones()
  if stop == used { return 0 }

  var offsets = [u32(0); batch_size], bits = [u32(0); batch_size]
  first_bit = u32(next_bit % 8)
  for k in 0..batch_size {
    // This wraps only for a draw that was used, which is skipped.
    bit = first_bit +% u32.wrap(errors[k])
    offsets[k] = bit / 8
    bits[k] = u32(1) << (bit % 8)
  }

  edit rest = bytes[next_bit / 8..]
  if used == 0 and stop == batch_size {
    // With a fixed count, this is unrolled.
    for k in 0..batch_size { rest[offsets[k]] ^= u8.wrap(bits[k]) }
  } else {
    for k in used..stop { rest[offsets[k]] ^= u8.wrap(bits[k]) }
  }

  next_bit += Size(errors[stop - 1]) + 1
  stop - used
}

type Gap = i32 where 0 <= it < 1 << 24

inline fn Gaps.round_down(self, draws: Draws) -> [Gap; batch_size] {
  var least = [Gap(0); batch_size], most = [Gap(0); batch_size]
  margin = @halving * tolerance
  for k in 0..batch_size {
    halvings = estimate_halvings(draws[k])
    least[k] = nearest_possible(halvings.mul_add(@halving - margin, -margin))
    most[k] = nearest_possible(halvings.mul_add(@halving + margin, margin))
  }

  var unsure = masks.bitmask_x64(k => least[k] != most[k])
  while unsure != 0 {
    k = masks.first_set_bit(unsure)
    unsure = masks.clear_first_set_bit(unsure)
    least[k] = Gap(@exact(draws[k]).to_int() else panic("a gap that can be estimated is finite"))
  }

  least
}

inline fn nearest_possible(bound: F32) -> Gap { Gap(bound.to_int_clamped(0, (1 << 24) - 1)) }

// Returns how many bits come before each error, or -1 for the first `used`.
inline fn place_errors(gaps: [Gap; batch_size], used: i32) -> [i32; batch_size] {
  var errors = [i32(0); batch_size], last: i32 = -1
  for part in 0..batch_size / 16 {
    var sums = [i32(0); 16]
    for k in 0..16 {
      sums[k] = if i32(16 * part + k) < used { 0 } else { gaps[16 * part + k] + 1 }
    }

    add_earlier(edit sums, 1)
    add_earlier(edit sums, 2)
    add_earlier(edit sums, 4)
    add_earlier(edit sums, 8)
    for k in 0..16 { errors[16 * part + k] = last + sums[k] }
    last += sums[15]
  }

  errors
}

inline fn add_earlier(edit sums: [i32; 16], distance: Int) {
  var earlier = [i32(0); 16]
  for k in 0..16 {
    earlier[k] = if k < distance { 0 } else { sums[k - distance] }
  }

  for k in 0..16 { sums[k] += earlier[k] }
}

// Estimates -log2(1 - u), where u is the draw's top 53 bits as a fraction.
pub inline fn estimate_halvings(draw: u64) -> F32 {
  high = F32(i32(u32.wrap(~draw >> 32) >> 1))
  low = F32(i32(u32.wrap(~draw >> 11) & 0x3f_ffff) + 1)
  float_bits = high.mul_add(F32(1 << 22), low).bits()
  exponent = i32(float_bits >> 23) - 127
  x = F32.from_bits((float_bits & 0x7f_ffff) | F32(1).bits()) - 1.5

  var log_of_mantissa = coefficients[0]
  for n in 1..coefficients.size {
    log_of_mantissa = log_of_mantissa.mul_add(x, coefficients[n])
  }

  F32(53 - exponent) - log_of_mantissa
}
