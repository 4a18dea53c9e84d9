// Gives each frame a turn, which comes `delay` frames later. Its block is decoded in the meantime.
//
// The decoder starts again at any feed's first block, which nothing before it has a bearing on. It
// then gives up all the blocks that it holds, but they still wait for their turns. So after the
// first `delay` frames, one block leaves the queue for each frame that joins it.

import ../code/decoder { Decoder, Delay, SweepLimit }
import ../code/layout { payload_size }
import ../code/report as code
import ./framer { Frame }
import ./report { Alarm }

// `cause` is what was seen to be wrong with the block's frame as it arrived, if anything.
pub data Decoded { block: code.Released, cause: Alarm? }

pub spec fn Decoded.is_whole(self) -> Bool { @block.bytes().size == payload_size }

// `block` is none while the decoder has it.
data Turn { block: code.Released?, cause: Alarm? }

spec fn Turn.is_ready(self) -> Bool { @block is some(block) and block.bytes().size == payload_size }

pub type Queue {
  // Oldest first.
  turns: Deque<Turn>,
  decoder: Decoder,

  // The decoder's block n belongs in `turns[offset + n]`.
  offset: Int,
}
  claim @turns.size == @offset + @decoder.arrived() and @turns.size <= @decoder.delay
  claim @offset + @decoder.released >= 0
  claim every n in 0..@offset + @decoder.released { @turns[n].is_ready() }

pub spec fn Queue.size(self) -> Int { @turns.size }

// How many more frames can join before a block has to leave.
pub spec fn Queue.room(self) -> Int { @decoder.delay - @turns.size }

pub fn Queue.new(delay: Delay, max_sweeps: SweepLimit) -> Queue {
  claim result.size() == 0 and result.room() == delay

  Queue { turns: Deque(), decoder: Decoder.new(delay, max_sweeps), offset: 0 }
}

// Adds a frame, and returns the block whose turn has come, if the queue was full.
pub fn Queue.push(edit self, frame: Frame, cause: Alarm?) -> Decoded? {
  claim (result is none) == ((old self).room() > 0) and @room() == max((old self).room() - 1, 0)
  claim if result is some(decoded) { decoded.is_whole() }

  if frame.marker == :first_block { @empty_decoder(closing_frame: none) }
  spec (before, ready) = (@turns, @offset + @decoder.released)
  @turns.push_back(Turn { block: none, cause })
  prove every n in 0..ready { @turns[n].is_ready() } by { prove identical(@turns[n], before[n]) }
  released = @decoder.push(frame.bytes) catch _ {
    prove false  // So this panic is never reached.
    panic("the framer cuts whole frames")
  }

  if take released is some(block) {
    prove @offset + block.index == ready and block.bytes().size == payload_size
    @turns[@offset + block.index].block = block
  }

  if @turns.size <= @decoder.delay { return none }
  @offset -= 1
  spec full = @turns
  prove full[0].is_ready()
  oldest = @turns.remove(0)
  prove every n in 0..@offset + @decoder.released { @turns[n].is_ready() } by {
    prove identical(@turns[n], full[n + 1])
  }

  oldest.into_decoded()
}

// Returns all the blocks, in their turns. Without a closing frame, the last is flagged.
pub fn Queue.drain(edit self, closing_frame: Frame?) -> List<Decoded> {
  claim @size() == 0 and result.size == (old self).size()
  claim every decoded in result { decoded.is_whole() }

  @empty_decoder(closing_frame)
  @offset = 0
  var blocks = List<Decoded>()
  spec waiting = @turns
  turns = replace(edit @turns, Deque()).into_list()
  prove every n, turn in turns { turn.is_ready() } by { prove identical(turn, waiting[n]) }
  for turn in take turns { blocks.push(turn.into_decoded()) }
  blocks
}

fn Queue.empty_decoder(edit self, closing_frame: Frame?) {
  claim @decoder.is_fresh() and @size() == (old self).size() and @room() == (old self).room()

  blocks = if closing_frame is some(frame) {
    @decoder.finish(frame.bytes) catch _ {
      prove false  // So this panic is never reached.
      panic("the framer cuts whole frames")
    }
  } else {
    @decoder.abandon()
  }

  spec ready = @offset + old @decoder.released
  for done, block in take blocks {
    invariant every n in 0..ready + done { @turns[n].is_ready() }

    @turns[@offset + block.index].block = block
  }

  @offset = @turns.size
}

fn Turn.into_decoded(take self) -> Decoded {
  proved require @is_ready()
  claim result.is_whole()

  block = take @block else {
    prove false  // So this panic is never reached.
    panic("a block leaves the decoder before its turn comes")
  }

  Decoded { block, cause: @cause }
}
