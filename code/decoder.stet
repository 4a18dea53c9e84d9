// The receiving end.

import ./history { History, are_flawless }
import ./layout { frame_size, side }
import ./report { Released }
import ./window { Window }

// How many later frames arrive before a block is released. It takes one to check its columns.
pub type Delay = Int where it >= 1

// The most sweeps of the window that one frame can cause. They stop sooner once they no longer
// help. Rows that are left over wait for the next frame.
pub type SweepLimit = Int where it >= 1

// A wrong correction can make one sweep a step back, so progress is judged over this many.
const sweeps_per_round = 8

pub type Decoder {
  pub readonly delay: Delay,
  pub readonly max_sweeps: SweepLimit,

  // How many blocks have been released so far.
  pub readonly released: Int,
  window: Window,

  // The last feed that was finished or abandoned.
  ended: ProofOnly<History>,
}
  claim not @window.is_closed and @released == @window.history.gone.size
  claim @window.history.is_followed(@released)
  claim if are_flawless(@ended.frames) { @ended.is_uncorrected() }

pub fn Decoder.new(delay: Delay = 6, max_sweeps: SweepLimit = 8) -> Decoder {
  claim result.is_fresh() and result.delay == delay and result.max_sweeps == max_sweeps

  Decoder {
    delay,
    max_sweeps,
    released: 0,
    window: Window.new(),
    ended: proof_only(History { frames: [], gone: [] }),
  }
}

// Takes the next frame off the fiber, and returns the block that arrived `delay` frames before it.
// For the first `delay` frames, that's none.
pub fn Decoder.push(edit self, frame: [u8]) -> Released? fails layout.WrongSize {
  claim terminates
  claim fails == (frame.size != frame_size)
  claim if fails { identical(self, old self) } else { @arrived() == (old self).arrived() + 1 }
  claim @delay == old @delay and @max_sweeps == old @max_sweeps
  claim if succeeds { (result is not none) == ((old self).held() >= @delay) }
  claim if succeeds {
    if result is some(block) {
      block.index == old @released and @released == block.index + 1
    } else {
      @released == old @released
    }
  }

  // The block is this feed's next, as its bits stood. See `Departure.explains` for when it's clean.
  claim if succeeds {
    @window.history.frames == (old self).window.history.frames + [frame]
  }

  claim if succeeds and result is some(block) { @window.history.explains([block]) }

  // What's been released is never revised.
  claim (old self).window.history.gone.is_prefix_of(@window.history.gone)

  // No frame stalls the feed, even if there's no limit to speak of.
  claim Window.sweep.calls.size <= min(old @max_sweeps, 8 * side * ((old self).held() + 1) + 16)

  check_size(frame)
  @window.admit(frame)
  settle(edit @window, @max_sweeps)
  if @window.size() <= @delay { return none }
  block = @window.release(@released)
  @released += 1
  block
}

// Ends the feed with the frame from `Encoder.finish`, and returns all the blocks that are still
// held. The decoder is then ready for a new feed.
pub fn Decoder.finish(edit self, closing_frame: [u8]) -> List<Released> fails layout.WrongSize {
  claim terminates
  claim fails == (closing_frame.size != frame_size)
  claim if fails { identical(self, old self) }
  claim @delay == old @delay and @max_sweeps == old @max_sweeps
  claim if succeeds {
    @is_fresh() and are_numbered(result, old @released, (old self).arrived())
  }

  spec before = (old self).window.history
  claim if succeeds {
    @ended.frames == before.frames + [layout.without_payload(closing_frame)]
      and @ended.follows(before, result)
      and @ended.is_followed(before.frames.size)
  }

  check_size(closing_frame)
  @window.admit_closing(closing_frame)
  blocks = drain(edit @window, @released, @max_sweeps, unreleased: 1)
  self = Decoder { ..Decoder.new(@delay, @max_sweeps), ended: @window.history }
  blocks
}

// Ends a feed that broke off with no closing frame, and returns all the blocks that are still held.
// The last is always flagged, since its columns can't be checked. The decoder is then ready for a
// new feed.
pub fn Decoder.abandon(edit self) -> List<Released> {
  claim terminates
  claim @is_fresh() and are_numbered(result, old @released, (old self).arrived())
  claim @delay == old @delay and @max_sweeps == old @max_sweeps
  claim if result.last() is some(block) { block.payload is :flagged(_) }

  spec before = (old self).window.history
  claim @ended.frames == before.frames
    and @ended.follows(before, result)
    and @ended.is_followed(before.frames.size - 1)

  blocks = drain(edit @window, @released, @max_sweeps, unreleased: 0)
  self = Decoder { ..Decoder.new(@delay, @max_sweeps), ended: @window.history }
  blocks
}

// Releases all but the newest `unreleased` blocks, starting with the one whose index is `first`.
fn drain(
  edit window: Window,
  first: Int,
  max_sweeps: SweepLimit,
  unreleased: Size,
) -> List<Released> {
  require unreleased <= window.size()
  proved require first == window.history.gone.size and window.history.is_followed(first)

  spec before = (old window).history
  claim are_numbered(result, first, before.frames.size - unreleased)
  claim window.history.frames == before.frames and window.history.follows(before, result)
  claim window.history.is_followed(before.frames.size - 1)
  claim if unreleased == 0 and result.last() is some(block) { block.payload is :flagged(_) }

  var blocks = List<Released>(), index = first
  count = window.size() - unreleased
  for done in 0..count {
    // The history has gained just these blocks.
    invariant window.history.frames == before.frames and window.history.follows(before, blocks)
    invariant blocks.size == done and index == first + done
    invariant if window.size() == 0 and blocks.last() is some(block) {
      block.payload is :flagged(_)
    }

    settle(edit window, max_sweeps)
    blocks.push(window.release(index))
    index += 1
  }

  blocks
}

// Sweeps until no row is touched, the limit is reached, or a round leaves no fewer checks
// unresolved than the one before. A row and a column can undo each other's corrections forever.
fn settle(edit window: Window, max_sweeps: SweepLimit) {
  claim window.history == (old window).history and window.is_closed == (old window).is_closed

  // However high the limit is, the work is in proportion to the rows that are held.
  claim Window.sweep.calls.size <= min(max_sweeps, 8 * side * (old window).size() + 16)

  rows = side * window.size()
  var fewest_unresolved = rows + 1
  for done in 0..max_sweeps {
    invariant Window.sweep.calls.size == done
    invariant fewest_unresolved >= 0 and done <= sweeps_per_round * (rows + 2 - fewest_unresolved)

    if done > 0 and done % sweeps_per_round == 0 {
      unresolved = window.unresolved_checks()
      if unresolved >= fewest_unresolved { return }
      fewest_unresolved = unresolved
    }

    if not window.sweep() { return }
  }
}

fn check_size(frame: [u8]) {
  if frame.size != frame_size {
    fail layout.WrongSize { expected: frame_size, actual: frame.size }
  }
}

// How many blocks are waiting to be released.
pub spec fn Decoder.held(self) -> Int { @window.size() }

// How many frames of this feed have been pushed.
pub spec fn Decoder.arrived(self) -> Int { @released + @held() }

pub spec fn Decoder.is_fresh(self) -> Bool { @released == 0 and @held() == 0 }

// These two aren't methods, which would make `History` part of the package's interface.
pub spec fn history_of(decoder: Decoder) -> History { decoder.window.history }

pub spec fn last_feed_of(decoder: Decoder) -> History { decoder.ended }

// Whether these are blocks `first..end` of a feed, once each and in order.
pub spec fn are_numbered(blocks: [Released], first: Int, end: Int) -> Bool {
  blocks.size == end - first and every n, block in blocks { block.index == first + n }
}
