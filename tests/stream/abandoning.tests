// Giving up on a stream whose end hasn't come.

import ../../stream { Receiver, Report, Sender, frame_size }
import ../helpers/noise { with_noise }
import ../helpers/streams {
  at, gists_of, outcome_of, quiet_feed, random_bytes, stream_of, unresolved_in, usual_length,
}

test "a feed that breaks off is abandoned, with no end" {
  feed = random_bytes(usual_length)
  (bytes, break_off) = (with_noise(stream_of(feed), each(0.0, 0.003)), at(30) + frame_size / 2)
  var receiver = Receiver.new(7)
  outcome = outcome_of(receiver.push(bytes[..break_off]) + receiver.abandon(), feed)
  for number in 0..=25 { expect outcome.clean.has(number) }
  expect outcome.clean.all(number => number < 30) and not outcome.has_ended
  expect outcome.clean.size + outcome.alarms.size == 30
  expect receiver.push(bytes[break_off..]).is_empty() and receiver.abandon().is_empty()
}

// Expects the bytes to bring no report, however they're cut, and returns what abandoning gives.
fn abandoned_after(bytes: [u8]) -> List<Report> {
  var receiver = Receiver.new(7)
  for piece in bytes.chunks(each(1, 1316, 1 << 40)) { expect receiver.push(piece).is_empty() }
  receiver.abandon()
}

test "abandoning gives what's held of an earlier feed first, and then the feed's own blocks" {
  (other, own) = (stream_of(quiet_feed(), name: 8), stream_of(quiet_feed()))
  expect gists_of(abandoned_after(other[..at(4)] + own[..at(2)]))
    == [:other_feed(8), :other_feed(8), :other_feed(8), :flagged, :block(0, 0), :flagged]
}

// README.md warns of this.
test "abandoning loses the last block, even one that was flushed and arrived undamaged" {
  var sender = Sender.new(7)
  bytes = sender.send("hello") + sender.flush() + sender.send("world") + sender.flush()
  reports = abandoned_after(bytes)
  expect gists_of(reports) == [:block(0, 0), :flagged]
  expect reports[0] is :block(block) and block.bytes == "hello".bytes
  expect unresolved_in(reports[1]) == (0, 512)
}
