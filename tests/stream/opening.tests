// A receiver that's on before the sender, and hears something else first.

import ../../stream { Receiver, Report, block_size, frame_size }
import ../helpers/noise { CorrectableNoise, with_noise }
import ../helpers/streams {
  Distance, Gist, ShortDelay, at, clean_run, gists_of, outcome_of, quiet_feed, random_bytes,
  reports_in_any_pieces, reports_of, stream_of, whole,
}

fn other_stream(blocks: Size) -> List<u8> {
  stream_of(random_bytes(blocks * block_size, seed: 2), name: 8)
}

fn from_first_block(reports: [Report]) -> [Report] {
  reports[reports.find_where(report => report is not :alarm(_)) else reports.size..]
}

test "a stream comes out whole and on time after darkness, noise or another feed" {
  earlier = each(
    List.filled(1, u8(0)),
    List.filled(3_283_205, u8(0)),
    random_bytes(50_000),
    other_stream(10),
    copy other_stream(10)[..114_912],
  )
  feed = quiet_feed()
  bytes = with_noise(earlier + stream_of(feed), each(0.0, 0.003))

  due = earlier.size + at(7)
  var receiver = Receiver.new(7)
  alarms = receiver.push(bytes[..due - 1])
  expect from_first_block(alarms).is_empty()
  first = receiver.push(bytes[due - 1..due])
  expect first is [:block(_)]
  rest = first + receiver.push(bytes[due..])
  expect outcome_of(rest, feed) == whole(10)
  expect reports_of(bytes, piece_size: 1316) == alarms + rest
}

test "a feed of one block comes out whole after one stray byte" {
  reports = reports_of(concat([[0], stream_of("hello")]))
  expect outcome_of(from_first_block(reports), "hello") == whole(1)
}

type Earlier = stuck(u8, Distance) | noise(Distance) | other_feed(Distance, Distance)
type History = List<Earlier> where it.size <= 3
type Blocks = Int where 0 <= it <= 8

fn Earlier.bytes(self) -> List<u8> {
  match self {
    :stuck(byte, size) => List.filled(size.bytes(), byte)
    :noise(size) => random_bytes(size.bytes())
    :other_feed(from, size) => copy other_stream(3)[from.bytes()..].first_items(size.bytes())
  }
}

// Returns the clean blocks that each frame's last byte brings, and expects no others.
fn timeline(stream: [u8], take receiver: Receiver) -> List<List<Report>> {
  var blocks = List<List<Report>>(), has_ended = false
  for frame in stream.chunks(frame_size) {
    reports = receiver.push(frame[..frame_size - 1])
    expect not reports.any(report => report is :block(_))
    last = receiver.push(frame[frame_size - 1..])
    blocks.push(last.filter(report => report is :block(_)))
    has_ended |= (reports + last).last() is some(:end(_))
  }

  expect has_ended
  blocks
}

test "whatever came first, a stream gives the same clean blocks at the same bytes" (
  history: History,
  blocks: Blocks,
  delay: ShortDelay,
  noise: CorrectableNoise,
) {
  set_time_limit(120s)
  stream = with_noise(stream_of(random_bytes(blocks * block_size)), noise.error_rate)
  var receiver = Receiver.new(7, delay)
  _ = receiver.push(with_noise(history.flat_map(earlier => earlier.bytes()), noise.error_rate))
  expect timeline(stream, receiver) == timeline(stream, Receiver.new(7, delay))
}

test "a stream comes out whole after another feed that broke off in or near a marker" {
  set_time_limit(120s)
  (other, stream) = (other_stream(2), stream_of("hello"))
  for frame in 0..3 {
    for cut in max(at(frame) - 70, 0)..at(frame) + 70 {
      var receiver = Receiver.new(7, delay: 1)
      reports = receiver.push(other[..cut]) + receiver.push(stream)
      expect outcome_of(from_first_block(reports), "hello") == whole(1)
    }
  }
}

// README.md warns of this.
test "if the first marker is wiped out, a stray byte before it costs the first blocks" {
  var stream = stream_of(quiet_feed())
  stream[..64].fill(0)
  start: List<Gist> = [:no_frames, :no_frames, :flagged, :block(2, 2)]
  expect gists_of(reports_in_any_pieces(concat([[0], stream])))
    == start + clean_run(3, 9) + [:end(306_960)]
}
