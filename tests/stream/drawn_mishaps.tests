// Mishaps of drawn kinds, places and lengths.

import random
import ../../stream { Receiver, Report, block_size, frame_size }
import ../helpers/noise { with_noise }
import ../helpers/streams { at, outcome_of, random_bytes, reports_of, spliced, stream_of }

const blocks = 24

type Harm = dropped | added | repeated | stuck(u8) | inverted | replaced | filled_with_markers

// A place or a size, in frames and then bytes.
type Frames = Int where 0 <= it <= 16
type Offset = Int where 0 <= it < frame_size
data Mishap { harm: Harm, place: (Frames, Offset), size: (Frames, Offset) }

type Mishaps = List<Mishap> where it.size <= 4
type ShortDelay = Int where 1 <= it <= 8

// Returns the stretch of the stream that it touched.
fn Mishap.befall(self, edit stream: List<u8>) -> (Int, Int) {
  from = min(at(@place.0) + @place.1, stream.size)
  size = min(at(@size.0) + @size.1, stream.size - from)
  stretch = copy stream[from..from + size]
  instead: List<u8> = match @harm {
    :dropped => []
    :added => random_bytes(size, seed: 2) + stretch
    :repeated => stretch + stretch
    :stuck(byte) => List.filled(size, byte)
    :inverted => stretch.map(byte => ~byte)
    :replaced => copy stream_of(random_bytes(size, seed: 3), name: 8).last_items(size)
    :filled_with_markers => {
      unit = copy stream_of([0])[..100]
      List.filled_by(size, n => unit[n % 100])
    }
  }

  stream = spliced(stream, from, from + size, instead)
  match @harm {
    :added => (from, from)
    :repeated => (from + size, from + size)
    :dropped | :stuck(_) | :inverted | :replaced | :filled_with_markers => (from, from + size)
  }
}

fn feed_for(is_silent: Bool) -> List<u8> {
  if is_silent {
    List.filled(blocks * block_size, u8(0))
  } else {
    random_bytes(blocks * block_size)
  }
}

fn expect_small_cost(mishap: Mishap, is_silent: Bool, error_rate: F64) {
  feed = feed_for(is_silent)
  var stream = stream_of(feed)
  (from, to) = mishap.befall(edit stream)
  outcome = outcome_of(reports_of(with_noise(stream, error_rate)), feed)
  (first, last) = (from / frame_size, max(to - 1, from) / frame_size)
  expect outcome.has_ended or last >= blocks

  // Without an end, the last blocks are still held.
  released = if outcome.has_ended { blocks } else { first - 6 }
  for number in 0..released {
    if first - 4 <= number <= last + 8 or outcome.clean.has(number) { continue }

    // Noise in the closing frame's parity now and then leaves one of the last block's columns.
    expect error_rate > 0.0 and number == blocks - 1
    expect outcome.alarms.last() is some(:flagged(its))
      and (its.unresolved_rows, its.unresolved_columns) == (0, 1)
  }
}

test "a mishap costs at most 4 blocks before it and 8 after" (mishap: Mishap, is_silent: Bool) {
  set_time_limit(120s)
  for error_rate in [0.0, 0.003] { expect_small_cost(mishap, is_silent, error_rate) }
}

test "noise can flag the last block too, as it does for the bare calls" {
  expect_small_cost(Mishap { harm: :dropped, place: (0, 0), size: (13, 29_205) }, false, 0.003)
}

test "whatever befalls a stream, trouble isn't silent and the cuts don't matter" (
  mishaps: Mishaps,
  delay: ShortDelay,
  is_silent: Bool,
  seed: Int,
) {
  set_time_limit(120s)
  feed = feed_for(is_silent)
  var stream = stream_of(feed), rng = random.new(seed)
  for mishap in mishaps { _ = mishap.befall(edit stream) }

  var receiver = Receiver.new(7, delay), reports = List<Report>()
  var given = 0, quiet_since = at(delay)
  while given < stream.size {
    piece = stream[given..].first_items(1 + rng.below(3000))
    brought = receiver.push(piece)
    if not brought.is_empty() { quiet_since = max(quiet_since, given) }
    reports += brought
    given += piece.size
    expect given - quiet_since < 2 * frame_size or reports.last() is some(:end(_))
  }

  expect reports == reports_of(stream, Receiver.new(7, delay))
  _ = outcome_of(reports + receiver.abandon(), feed)
}
