// Helpers for the tests of streams.

import random
import ../../stream { Alarm, Receiver, Report, Sender, block_size, frame_size }

// Its blocks are 0 to 40.
pub const usual_length = 40 * block_size + 1000

pub fn random_bytes(size: Size, seed: Int = 1) -> List<u8> {
  var rng = random.new(seed)
  rng.bytes(size)
}

// Ten blocks of zeros, so the end's frame is frame 10.
pub fn quiet_feed() -> List<u8> { List.filled(306_960, u8(0)) }

pub fn stream_of(feed: [u8], name: u32 = 7, piece_size: Size = 1 << 40) -> List<u8> {
  var sender = Sender.new(name), out = List<u8>()
  for piece in feed.chunks(piece_size) { out += sender.send(piece) }
  out + sender.finish()
}

// Where this frame begins.
pub fn at(frame: Int) -> Int { frame * frame_size }

// A drawn delay.
pub type ShortDelay = Int where 1 <= it <= 8

type Frames = Int where 0 <= it <= 3
type Margin = Int where -130 <= it <= 130
type Offset = Int where 0 <= it < frame_size

// A drawn number of bytes. Most of what can go wrong is within a marker or two of a frame's edge.
pub type Distance = near_edge(Frames, Margin) | anywhere(Frames, Offset)

pub fn Distance.bytes(self) -> Size {
  match self {
    :near_edge(frames, margin) => (at(frames) + margin).abs()
    :anywhere(frames, offset) => at(frames) + offset
  }
}

pub fn spliced(stream: [u8], from: Int, to: Int, instead: [u8] = []) -> List<u8> {
  concat([stream[..from], instead, stream[to..]])
}

pub fn reports_of(
  bytes: [u8],
  take receiver: Receiver = Receiver.new(7),
  piece_size: Size = 1 << 40,
) -> List<Report> {
  var reports = List<Report>()
  for piece in bytes.chunks(piece_size) { reports += receiver.push(piece) }
  reports
}

// For a sound link. Expects block n's report with the last byte of frame n + delay, and all the
// rest with the stream's last byte. A delay of 6 is left to the receiver's default.
pub fn reports_on_time(stream: [u8], delay: Int) -> List<Report> {
  var receiver = if delay == 6 { Receiver.new(7) } else { Receiver.new(7, delay) }
  var reports = List<Report>()
  last = stream.size / frame_size - 1
  for n, frame in stream.chunks(frame_size).list() {
    expect receiver.push(frame[..frame_size - 1]).is_empty()
    reports += receiver.push(frame[frame_size - 1..])
    expect reports.size == if n == last { last + 1 } else { max(n + 1 - delay, 0) }
  }

  reports
}

// What came out, with just the numbers of the clean blocks.
pub data Outcome { clean: List<Int> = [], alarms: List<Alarm> = [], has_ended: Bool = false }

// For a feed that was never flushed.
pub fn outcome_of(reports: [Report], feed: [u8]) -> Outcome {
  outcome_for_blocks(reports, feed.chunks(block_size).map(block => copy block))
}

// Also expects each block to have the right bytes and count of missed blocks, and any end to come
// last, with the right length.
pub fn outcome_for_blocks(reports: [Report], blocks: [List<u8>]) -> Outcome {
  var outcome = Outcome {}
  for report in reports {
    expect not outcome.has_ended
    match report {
      :block(block) => {
        expect block.missed >= 0 and not block.bytes.is_empty()
        expect block.number == (outcome.clean.last() else -1) + 1 + block.missed
        expect block.bytes == blocks[block.number]
        outcome.clean.push(block.number)
      }
      :alarm(alarm) => outcome.alarms.push(alarm)
      :end(length) => {
        expect length == blocks.sum(block => block.size)
        outcome.has_ended = true
      }
    }
  }

  outcome
}

// The outcome of a sound link.
pub fn whole(blocks: Size) -> Outcome {
  Outcome { clean: List.filled_by(blocks, n => n), has_ended: true }
}

// A report without its bytes or statistics. A block has its number, and then how many were missed.
pub type Gist = block(Int, Int) | flagged | no_frames | other_feed(u32) | turn_passed | end(Int)

pub fn gists_of(reports: [Report]) -> List<Gist> {
  reports.map(report => match report {
    :block(block) => Gist.block(block.number, block.missed)
    :alarm(:flagged(_)) => :flagged
    :alarm(:no_frames) => :no_frames
    :alarm(:other_feed(name)) => :other_feed(name)
    :alarm(:turn_passed) => :turn_passed
    :end(length) => :end(length)
  })
}

// Blocks `first` to `last`, with none missed.
pub fn clean_run(first: Int, last: Int) -> List<Gist> {
  List.filled_by(last + 1 - first, n => Gist.block(first + n, 0))
}

// The reports, which have to be the same however the bytes are cut.
pub fn reports_in_any_pieces(bytes: [u8]) -> List<Report> {
  reports = reports_of(bytes)
  for size in [1, 1316] { expect reports_of(bytes, piece_size: size) == reports }
  reports
}

// How many rows and columns were unresolved, if this is the alarm for a flagged block.
pub fn unresolved_in(report: Report) -> (Int, Int)? {
  :alarm(:flagged(statistics)) = report else return none
  (statistics.unresolved_rows, statistics.unresolved_columns)
}
