// The mishaps that a stream has to recover from, most with no noise and with the usual noise.

import random
import ../../stream { Alarm, Receiver, Report, block_size, frame_size }
import ../helpers/noise { with_noise }
import ../helpers/steps { flushed_blocks, send_steps }
import ../helpers/streams {
  Gist, Outcome, ShortDelay, at, clean_run, gists_of, outcome_of, quiet_feed, random_bytes,
  reports_in_any_pieces, reports_of, spliced, stream_of, usual_length,
}

// Blocks `first` to `last`.
type Span = (Int, Int)

fn heard(bytes: [u8]) -> List<u8> { with_noise(bytes, each(0.0, 0.003)) }

fn receive(bytes: [u8], feed: [u8], name: u32 = 7) -> Outcome {
  var receiver = Receiver.new(name)
  outcome_of(receiver.push(heard(bytes)), feed)
}

fn expect_clean(outcome: Outcome, spans: [Span]) {
  for (first, last) in spans {
    for number in first..=last { expect outcome.clean.has(number) }
  }
}

fn expect_recovery(outcome: Outcome, spans: [Span]) {
  expect_clean(outcome, spans)
  expect outcome.has_ended
}

test "a receiver tunes in at any byte, even to a feed that holds a recording" {
  var feed = random_bytes(usual_length)
  if each(false, true) {
    recording = stream_of(feed)
    for n in 0..40 {
      feed[n * block_size..][..block_size].copy_from(recording[at(n)..][..block_size])
    }
  }

  expect_recovery(receive(stream_of(feed)[at(7) + each(1, 12_345)..], feed), [(16, 40)])
}

type Slip = byte_dropped | byte_added | stretch_dropped | frame_dropped | frame_repeated

test "a slip costs a few blocks, during silence too" {
  feed = each(random_bytes(usual_length), List.filled(usual_length, u8(0)))
  stream = stream_of(feed)
  (slip, place) = (each(Slip.all), at(15) + 99)
  outcome = receive(
    match slip {
      :byte_dropped => spliced(stream, place, place + 1)
      :byte_added => spliced(stream, place, place, [0])
      :stretch_dropped => spliced(stream, place, place + 5000)
      :frame_dropped => spliced(stream, at(15), at(16))
      :frame_repeated => spliced(stream, at(16), at(15))
    },
    feed,
  )
  expect_recovery(outcome, [(0, 10), (24, 40)])
  expect not outcome.alarms.is_empty()
  if slip is :frame_dropped { expect not outcome.clean.has(15) }
}

test "frames that are stuck, random or inverted are missed, with an alarm for each" {
  feed = random_bytes(usual_length)
  stream = stream_of(feed)
  instead = each(
    List.filled(at(10), u8(0)),
    List.filled(at(10), u8(255)),
    random_bytes(at(10), seed: 2),
    stream[at(15)..at(25)].map(byte => ~byte),
  )
  outcome = receive(spliced(stream, at(15), at(25), instead), feed)
  expect_recovery(outcome, [(0, 10), (33, 40)])
  expect not outcome.clean.any(number => 15 <= number <= 24)
  expect outcome.alarms.count(alarm => alarm is :no_frames) == 10
  expect outcome.alarms.any(alarm => alarm is :flagged(its) and its.unresolved_columns > 0)
}

test "another feed is named, and its end doesn't count" {
  feed = random_bytes(usual_length)
  other = stream_of(random_bytes(each(usual_length, 1, 0), seed: 2), name: 8)
  outcome = receive(spliced(stream_of(feed), at(15), at(15), other), feed)
  expect_recovery(outcome, [(0, 10), (24, 40)])
  expect outcome.alarms.has(:other_feed(8))
}

test "the wrong feed brings only alarms" {
  feed = random_bytes(usual_length)
  outcome = receive(stream_of(feed), feed, name: 9)
  expect outcome == Outcome { alarms: List.filled(36, Alarm.other_feed(7)) }
}

test "a replay doesn't come out twice" {
  feed = random_bytes(usual_length)
  stream = stream_of(feed)
  outcome = receive(spliced(stream, at(25), at(25), stream[..at(13)]), feed)
  expect_recovery(outcome, [(0, 20), (34, 40)])
  expect outcome.alarms.has(:turn_passed)
}

test "alarms keep coming through a long outage" {
  set_time_limit(120s)
  feed = random_bytes(usual_length)
  bytes = heard(spliced(stream_of(feed), at(15), at(15), List.filled(at(1000), u8(0))))
  var receiver = Receiver.new(7)
  early = receiver.push(bytes[..at(1015)])
  expect outcome_of(early, feed).alarms.size >= 994
  expect_recovery(outcome_of(early + receiver.push(bytes[at(1015)..]), feed), [(0, 10), (24, 40)])
}

test "slips of part of a byte raise alarms" {
  feed = random_bytes(usual_length)
  var stream = stream_of(feed)
  bits = each(1, 4, 7)
  for n in at(15) + 99..stream.size - 1 {
    stream[n] = (stream[n] >> bits) | (stream[n + 1] <<% (8 - bits))
  }

  outcome = receive(stream, feed)
  expect_clean(outcome, [(0, 10)])
  expect outcome.clean.size + outcome.alarms.size == 36 and outcome.clean.all(number => number < 15)
  expect not outcome.has_ended
}

test "a flushed feed recovers from mishaps, and its short blocks are counted as missed" {
  sent = send_steps(flushed_blocks(41, each(1, 640)), is_silent: each(false, true))
  (stream, place) = (sent.stream, at(15) + 99)
  bytes = each(
    spliced(stream, place, place + 1),
    spliced(stream, at(15), at(16)),
    spliced(stream, at(15), at(16), List.filled(at(1), u8(0))),
    spliced(stream, at(15), at(16), stream[..at(13)]),
  )
  outcome = sent.outcome_of(reports_of(heard(bytes)))
  expect_recovery(outcome, [(0, 10), (24, 40)])
  expect not outcome.clean.has(15) and not outcome.alarms.is_empty()
}

test "a receiver that tunes in to a flushed feed gets its numbers and its whole length" {
  sent = send_steps(flushed_blocks(20, 640) + [:give(21 * block_size)])
  expect_recovery(sent.outcome_of(reports_of(heard(sent.stream[at(7) + 12_345..]))), [(16, 40)])
}

// README.md warns of this.
test "a sender that restarts under the same name is spliced in" {
  (zeros, ones) = (quiet_feed(), List.filled(306_960, u8(1)))
  reports = reports_in_any_pieces(stream_of(zeros)[..at(4)] + stream_of(ones))
  alarms: List<Gist> = [:flagged, :turn_passed, :turn_passed, :turn_passed]
  expect gists_of(reports) == clean_run(0, 2) + alarms + clean_run(3, 9) + [:end(306_960)]
  _ = outcome_of(reports, zeros[..3 * block_size] + ones[3 * block_size..])
}

// README.md warns of this.
test "a link that fills the time between frames loses every block" {
  bytes = stream_of(quiet_feed()).chunks(frame_size).map(frame => concat([frame, [0; 100]]))
  alarms = List.filled_by(20, n => if n % 2 == 0 { Gist.flagged } else { Gist.no_frames })
  expect gists_of(reports_in_any_pieces(bytes.flatten())) == alarms + [:end(306_960)]
}

// The rest of these draw their mishaps' kinds, places and lengths, in a feed of this many blocks.
const drawn_blocks = 24

type Harm = dropped | added | repeated | stuck(u8) | inverted | replaced | filled_with_markers

// A place or a size, in frames and then bytes.
type Frames = Int where 0 <= it <= 16
type Offset = Int where 0 <= it < frame_size
data Mishap { harm: Harm, place: (Frames, Offset), size: (Frames, Offset) }

type Mishaps = List<Mishap> where it.size <= 4

// Returns the stretch of the stream that it touched.
fn Mishap.befall(self, edit stream: List<u8>) -> (Int, Int) {
  from = min(at(@place.0) + @place.1, stream.size)
  size = min(at(@size.0) + @size.1, stream.size - from)
  stretch = copy stream[from..from + size]
  instead: List<u8> = match @harm {
    :dropped => []
    :added => random_bytes(size, seed: 2) + stretch
    :repeated => stretch + stretch
    :stuck(byte) => List.filled(size, byte)
    :inverted => stretch.map(byte => ~byte)
    :replaced => copy stream_of(random_bytes(size, seed: 3), name: 8).last_items(size)
    :filled_with_markers => {
      unit = copy stream_of([0])[..100]
      List.filled_by(size, n => unit[n % 100])
    }
  }

  stream = spliced(stream, from, from + size, instead)
  match @harm {
    :added => (from, from)
    :repeated => (from + size, from + size)
    :dropped | :stuck(_) | :inverted | :replaced | :filled_with_markers => (from, from + size)
  }
}

fn feed_for(is_silent: Bool) -> List<u8> {
  if is_silent {
    List.filled(drawn_blocks * block_size, u8(0))
  } else {
    random_bytes(drawn_blocks * block_size)
  }
}

fn expect_small_cost(mishap: Mishap, is_silent: Bool, error_rate: F64) {
  feed = feed_for(is_silent)
  var stream = stream_of(feed)
  (from, to) = mishap.befall(edit stream)
  outcome = outcome_of(reports_of(with_noise(stream, error_rate)), feed)
  (first, last) = (from / frame_size, max(to - 1, from) / frame_size)
  expect outcome.has_ended or last >= drawn_blocks

  // Without an end, the last blocks are still held.
  released = if outcome.has_ended { drawn_blocks } else { first - 6 }
  for number in 0..released {
    if first - 4 <= number <= last + 8 or outcome.clean.has(number) { continue }

    // Noise in the closing frame's parity now and then leaves one of the last block's columns.
    expect error_rate > 0.0 and number == drawn_blocks - 1
    expect outcome.alarms.last() is some(:flagged(its))
      and (its.unresolved_rows, its.unresolved_columns) == (0, 1)
  }
}

test "a mishap costs at most 4 blocks before it and 8 after" (mishap: Mishap, is_silent: Bool) {
  set_time_limit(120s)
  for error_rate in [0.0, 0.003] { expect_small_cost(mishap, is_silent, error_rate) }
}

test "noise in the end's frame can flag a stream's last block, far from any mishap" {
  expect_small_cost(Mishap { harm: :dropped, place: (0, 0), size: (13, 29_205) }, false, 0.003)
}

test "whatever befalls a stream, trouble isn't silent and the cuts don't matter" (
  mishaps: Mishaps,
  delay: ShortDelay,
  is_silent: Bool,
  seed: Int,
) {
  set_time_limit(120s)
  feed = feed_for(is_silent)
  var stream = stream_of(feed), rng = random.new(seed)
  for mishap in mishaps { _ = mishap.befall(edit stream) }

  var receiver = Receiver.new(7, delay), reports = List<Report>()
  var given = 0, quiet_since = at(delay)
  while given < stream.size {
    piece = stream[given..].first_items(1 + rng.below(3000))
    brought = receiver.push(piece)
    if not brought.is_empty() { quiet_since = max(quiet_since, given) }
    reports += brought
    given += piece.size
    expect given - quiet_since < 2 * frame_size or reports.last() is some(:end(_))
  }

  expect reports == reports_of(stream, Receiver.new(7, delay))
  _ = outcome_of(reports + receiver.abandon(), feed)
}
