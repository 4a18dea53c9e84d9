// Helpers for the tests of flushed feeds.

import ../../stream { Report, Sender, block_size, frame_size }
import ./streams { Outcome, outcome_for_blocks, random_bytes }

pub type Step = give(Size) | flush

pub fn flushed_blocks(count: Size, size: Size) -> List<Step> {
  List.filled_by(2 * count, n => if n % 2 == 0 { Step.give(size) } else { Step.flush })
}

// `frames` counts those that each step returned, and then the finish. `blocks` has what each block
// should hold, which is worked out from the steps alone.
pub data Sent { stream: List<u8>, frames: List<Int>, blocks: List<List<u8>> }

// Also expects a frame for every byte that has been given, whenever a flush returns.
pub fn send_steps(steps: [Step], is_silent: Bool = false) -> Sent {
  length = steps.sum(step => if step is :give(size) { size } else { 0 })
  feed = if is_silent { List.filled(length, u8(0)) } else { random_bytes(length) }
  var sender = Sender.new(7), sent = Sent { stream: [], frames: [], blocks: [] }
  var flushed = 0, given = 0
  for step in steps {
    match step {
      :give(size) => {
        sent.add_frames(sender.send(feed[given..given + size]))
        given += size
        expect sent.stream.size / frame_size == sent.blocks.size + (given - flushed) / block_size
      }
      :flush => {
        sent.add_frames(sender.flush())
        sent.add_blocks(feed[flushed..given])
        flushed = given
        expect sent.stream.size / frame_size == sent.blocks.size
      }
    }
  }

  sent.add_frames(sender.finish())
  sent.add_blocks(feed[flushed..])
  sent
}

pub fn Sent.outcome_of(self, reports: [Report]) -> Outcome { outcome_for_blocks(reports, @blocks) }

fn Sent.add_frames(edit self, bytes: [u8]) {
  expect bytes.size % frame_size == 0
  @frames.push(bytes.size / frame_size)
  @stream.extend(bytes)
}

fn Sent.add_blocks(edit self, bytes: [u8]) {
  for block in bytes.chunks(block_size) { @blocks.push(copy block) }
}
