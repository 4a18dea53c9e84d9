// Compares the codec with the plain one on long feeds, at many delays and sweep limits, and
// the fiber on 100 million errors.

import random
import ../code/gaps { Gaps }
import ../plain/comparison { Broadcast, Comparison, Event, fibers_agree }

fn draw_event(edit rng: random.Rng) -> Event {
  byte = u8(rng.below(256))
  match rng.below(150) {
    0 => :steady(0)
    1 => :steady(byte)
    2 => :stuck(byte < 128)
    3 => :garbled
    4 => :dropped
    5..=7 => :burst(byte)
    8 => :inverted
    else => :ordinary
  }
}

fn compare_codecs() {
  var rng = random.new(1)
  for seed, (delay, max_sweeps) in [(6, 8), (1, 8), (2, 1), (6, 2), (4, 1000), (40, 50)] {
    var comparison = Comparison.new(delay, max_sweeps, seed)
    for error_rate in [0.0, 0.0001, 0.003, 0.0046, 0.0049, 0.0055, 0.02] {
      events = List.filled_by(100, _ => draw_event(edit rng))
      comparison.send(Broadcast { events, error_rate, is_abandoned: rng.chance(0.3) })
    }
  }
}

data BadEstimate { draw: u64 }
data DifferentErrors { error_rate: F64 }

// The first pass reaches every float that the estimate's polynomial can be given.
fn compare_logarithms() {
  var rng = random.new(1)
  in_halvings = Gaps(0.5)
  for shift in 0..64 {
    step = if shift == 0 { 1 } else { 1021 }
    for high in 0..1 << 25 by step {
      draw = ~(((u64(high) << 39) | (rng.next() >> 25)) >> shift)
      exact = in_halvings.exact(draw)
      error = (F64(gaps.estimate_halvings(draw)) - exact).abs()
      if error > gaps.estimate_error * (exact + 1.0) { fail BadEstimate { draw } }
    }
  }
}

fn main() {
  compare_codecs()
  compare_logarithms()
  for seed, error_rate in [0.00002, 0.0001, 0.003, 0.0046] {
    if not fibers_agree(seed, List.filled(50_000, (error_rate, 32_768))) {
      fail DifferentErrors { error_rate }
    }
  }
}
