// Feeds that are flushed, on a sound link.

import ../../stream { Receiver, block_size, frame_size }
import ../helpers/noise { with_noise }
import ../helpers/steps { Step, flushed_blocks, send_steps }
import ../helpers/streams {
  random_bytes, reports_of, reports_on_time, stream_of, usual_length, whole,
}

// A few bytes more or less than some whole blocks, or any number up to a block.
type Blocks = Int where 0 <= it <= 2
type Margin = Int where -2 <= it <= 2
type Part = Int where 0 <= it <= block_size
type Drawn = near(Blocks, Margin) | part(Part) | flush
type DrawnSteps = List<Drawn> where it.size <= 12

fn Drawn.step(self) -> Step {
  match self {
    :near(blocks, margin) => :give(max(blocks * block_size + margin, 0))
    :part(size) => :give(size)
    :flush => :flush
  }
}

// `frames` has a count for each step, and then one for the finish.
fn expect_feed(steps: [Step], frames: [Int], sizes: [Int], length: Int) {
  sent = send_steps(steps)
  expect sent.frames == frames
  expect sent.blocks.map(block => block.size) == sizes and sizes.sum() == length
  expect sent.outcome_of(reports_of(sent.stream)) == whole(sizes.size)
}

test "a flush sends the waiting bytes as a short block" {
  expect_feed([:give(1000), :flush, :give(500), :flush], [0, 1, 0, 1, 1], [1000, 500], 1500)
}

test "the byte after a flush begins a new block" {
  expect_feed(
    [:give(block_size + 10), :flush, :give(block_size - 1), :give(1), :give(5)],
    [1, 1, 0, 1, 0, 2],
    [block_size, 10, block_size, 5],
    61_407,
  )
}

test "a flush does nothing if no bytes are waiting" {
  expect_feed(
    [:flush, :give(block_size), :flush, :give(1), :flush, :flush],
    [0, 1, 0, 0, 1, 0, 1],
    [block_size, 1],
    30_697,
  )
  expect_feed([:flush, :flush, :flush], [0, 0, 0, 1], [], 0)
}

test "short blocks come out after the usual delay in frames, however the stream is cut" {
  sent = send_steps(flushed_blocks(40, 640))
  expect sent.stream.size == 41 * frame_size
  expect sent.blocks.map(block => block.size) == List.filled(40, 640)

  delay = each(1, 6)
  reports = reports_on_time(sent.stream, delay)
  expect sent.outcome_of(reports) == whole(40) and reports.last() == :end(25_600)
  expect reports_of(sent.stream, Receiver.new(7, delay), each(1, 1316, 1 << 40)) == reports
}

test "2,000 blocks of one silent byte come through noise" {
  set_time_limit(120s)
  sent = send_steps(flushed_blocks(2000, 1), is_silent: true)
  reports = reports_of(with_noise(sent.stream, 0.003))
  _ = sent.outcome_of(reports)
  for n in 0..=1998 {
    expect reports[n] is :block(block) and block.number == n and block.bytes == [0]
  }
}

test "a flush just before the finish changes nothing" {
  sizes = List.filled(40, block_size) + [1000]
  expect_feed([:give(usual_length)], [40, 2], sizes, 1_228_840)
  expect_feed([:give(usual_length), :flush], [40, 1, 1], sizes, 1_228_840)
  expect send_steps([:give(usual_length), :flush]).stream == stream_of(random_bytes(usual_length))
}

test "a feed comes out whole, wherever it's flushed" (drawn: DrawnSteps, is_silent: Bool) {
  sent = send_steps(drawn.map(step => step.step()), is_silent)
  expect sent.outcome_of(reports_of(sent.stream)) == whole(sent.blocks.size)
}
