// Compares the codec with the plain one on long feeds, at many delays and sweep limits.

import random
import ../plain/comparison { Broadcast, Comparison, Event }

fn draw_event(edit rng: random.Rng) -> Event {
  byte = u8(rng.below(256))
  match rng.below(150) {
    0 => :steady(0)
    1 => :steady(byte)
    2 => :stuck(byte < 128)
    3 => :garbled
    4 => :dropped
    5..=7 => :burst(byte)
    else => :ordinary
  }
}

fn main() {
  var rng = random.new(1)
  for seed, (delay, max_sweeps) in [(6, 8), (1, 8), (2, 1), (6, 2), (4, 1000), (40, 50)] {
    var comparison = Comparison.new(delay, max_sweeps, seed)
    for error_rate in [0.0, 0.0001, 0.003, 0.0046, 0.0049, 0.0055, 0.02] {
      events = List.filled_by(100, _ => draw_event(edit rng))
      comparison.send(Broadcast { events, error_rate, is_abandoned: rng.chance(0.3) })
    }
  }
}
