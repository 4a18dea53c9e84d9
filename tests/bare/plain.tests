import ../../plain/comparison { Broadcast, Comparison, Event }
import ../helpers/noise { Noise }

const compared_noise: List<Noise> = [:quiet, :slight, :usual, :heavy, :too_heavy]

type ComparedNoise = Noise where compared_noise.has(it)
type Small = Int where 1 <= it <= 8

test "any feed gives the plain codec's frames, blocks and statistics" (
  events: [Event; 6],
  noise: ComparedNoise,
  is_abandoned: Bool,
  delay: Small,
  max_sweeps: Small,
  seed: u8,
) {
  var comparison = Comparison.new(delay, max_sweeps, seed)
  comparison.send(Broadcast { events: events.list(), error_rate: noise.error_rate, is_abandoned })
}

test "a feed whose polarity is swapped gives the plain codec's answers" {
  var comparison = Comparison.new(delay: 2, max_sweeps: 8, seed: 1)
  events: List<Event> = [:ordinary, :inverted, :inverted, :ordinary, :ordinary, :inverted]
  comparison.send(Broadcast { events, error_rate: each(compared_noise).error_rate })
}

test "a longer feed at the default delay, and the one after it, give the plain codec's answers" {
  var comparison = Comparison.new(delay: 6, max_sweeps: 8, seed: 1)
  error_rate = each(compared_noise).error_rate
  comparison.send(Broadcast { events: List.filled(12, Event.ordinary), error_rate })
  comparison.send(Broadcast { events: [:ordinary, :ordinary], error_rate })
}
