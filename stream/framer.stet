// Cuts a fiber's bytes into frames.
//
// Each frame is expected straight after the last. Only if its marker isn't there does the framer
// search, so a feed's own bytes can't mislead it on a sound link. If the search finds nothing, it
// stays in step and cuts a frame anyway. The marker may be all that's damaged, and if not, that
// frame keeps the decoder's blocks coming out on time.

import ./format { Kind, find_last_marker, frame_size, marker_size, may_be_marker }

// A frame is `opening` until its marker has been read. Until then, the given number of earlier
// bytes are kept before it, in case some were dropped and it has already begun.
type Stage = opening(Size) | marked(Kind) | unmarked

// A marker that was cut short can pass for a whole one, with the first bytes of the next. That one
// is only found once its frame has come, so a marked frame can have a few later bytes behind it.
pub type Framer { pub readonly held: List<u8>, stage: Stage }
  claim match @stage {
    :opening(start) => start <= frame_size and start <= @held.size <= start + marker_size
    :marked(_) => marker_size <= @held.size < frame_size + marker_size
    :unmarked => marker_size <= @held.size <= frame_size
  }

// What's known of a frame's marker. It's `missing` as soon as the bytes in its place rule it out.
pub type Marker = awaited | missing | found(Kind)

// One of the code's frames, and the marker that came before it, if any did.
pub data Frame { marker: Kind?, bytes: [u8] } where bytes.size == frame_size - marker_size

pub fn Framer.new() -> Framer {
  claim result.wanted() == frame_size and not result.can_open()

  Framer { held: [], stage: :opening(0) }
}

// The most bytes that it can take to have a whole frame.
pub spec fn Framer.wanted(self) -> Int {
  max(frame_size - @held.size + if @stage is :opening(start) { start } else { 0 }, 0)
}

// Whether the marker's bytes have all come, and haven't been read yet.
pub spec fn Framer.can_open(self) -> Bool {
  @stage is :opening(start) and @held.size == start + marker_size
}

// Takes bytes up to the end of the marker, or once that has been read, to the end of the frame.
// Returns how many it took, which are the last in `held`.
pub inline fn Framer.fill(edit self, bytes: [u8]) -> Size {
  claim result <= bytes.size and @wanted() == (old self).wanted() - result
  claim result == bytes.size or @can_open() or @wanted() == 0

  size = if @stage is :opening(start) { start + marker_size } else { frame_size }
  piece = bytes.first_items(max(size - @held.size, 0))
  @held.extend(piece)
  piece.size
}

// Reads the marker if its bytes have all come, and returns whether it did. That decides where the
// frame begins, so the bytes before it are dropped.
pub inline fn Framer.open(edit self) -> Bool {
  claim result == (old self).can_open() and @wanted() <= (old self).wanted()
  claim if result { @stage is not :opening(_) } else { identical(self, old self) }

  :opening(start) = @stage else return false
  if @held.size < start + marker_size { return false }

  // The search starts at the expected place, and stops short of where the last frame began.
  @stage = lock_on(edit @held, from: max(start + 1 - frame_size, 0)) else {
    @held.remove_range(0, start)
    :unmarked
  }

  true
}

pub inline fn Framer.marker(self) -> Marker {
  match @stage {
    :opening(start) => if may_be_marker(@held[start..]) { :awaited } else { :missing }
    :marked(kind) => :found(kind)
    :unmarked => :missing
  }
}

// Returns the frame, once it's whole.
pub fn Framer.frame(self) -> Frame? {
  claim (result is not none) == (@wanted() == 0)

  if @stage is :opening(_) or @held.size < frame_size { return none }
  marker: Kind? = if @stage is :marked(kind) { kind } else { none }
  Frame { marker, bytes: @held[marker_size..frame_size] }
}

// Goes on from a whole frame to the next.
pub fn Framer.advance(edit self) {
  require @frame() is not none
  claim 0 < @wanted() <= frame_size and not @can_open()

  if @stage is :marked(_) {
    @stage = :opening(frame_size)
    return
  }

  // This search can't wait for more bytes, since one added byte leaves only one more to come.
  @stage = lock_on(edit @held, from: 1) else {
    @held.remove_range(0, frame_size - (marker_size - 1))
    :opening(marker_size - 1)
  }
}

// If there's a marker from this place on, drops all that's before the last one.
fn lock_on(edit held: List<u8>, from: Size) -> Stage? {
  require from <= held.size

  (at, kind) = try find_last_marker(held[from..])
  held.remove_range(0, from + at)
  :marked(kind)
}
