// Decides when the feed ends. All the rules for that are here, and end.stet has the end's format.
//
// An end can be found in two ways:
// - In step. The framer cuts a frame, and one of its rows begins with a copy of the end. That's the
//   closing frame, so it protects the last block.
// - Out of step. A search finds a copy wherever a slip has left it. The copy says how much of its
//   frame is still to come, and the end is due when that has. There's no closing frame, so the last
//   block is flagged.
//
// A block's own bytes could be made to look like an end. So a frame with a block's marker is never
// read as one, and nothing is searched until a marker is missing or is an end's. From then on, all
// that comes is searched, since even a frame with a block's marker may hold the rest of an end. The
// search stops when a later block is clean.
//
// An end counts if it has the feed's name and covers every clean block. Any other is passed over,
// and raises an alarm if it was in step.

import ../code/decoder { Delay }
import ./end { End, Length, bytes_from_copy, end_size, find_end, read_end }
import ./follower { Follower }
import ./format { frame_size }
import ./framer { Frame, Framer }
import ./label { Name }
import ./report { Alarm, Report, are_for_blocks, has_end }
import ./tally { Tally }

// An end that the search found, and how many bytes will have been heard when its frame is over.
data Sighting { end: End, due: i128 }

pub type Lookout {
  name: Name,
  delay: Delay,

  // How many of the fiber's bytes have come, and how many had at the last search.
  heard: Length,
  searched: Length,

  // How many had come at the last doubt, unless a later block has been clean.
  doubted: Length?,

  // The ends that haven't been taken yet, and the last that was seen, whose other copies add
  // nothing.
  pub readonly sightings: List<Sighting>,
  latest: End?,
}
  claim @searched <= @heard

pub fn Lookout.new(name: Name, delay: Delay) -> Lookout {
  Lookout { name, delay, heard: 0, searched: 0, doubted: none, sightings: [], latest: none }
}

// The framer has just taken `count` more bytes.
pub inline fn Lookout.watch(edit self, framer: Framer, count: Size) {
  @heard = @heard.checked_add(count) else panic("a fiber gives under 2^63 bytes")
  if framer.marker() is :missing | :found(:end) { @doubted = @heard }
  if @doubted is not none { @search(framer.held) }
}

fn Lookout.search(edit self, bytes: [u8]) {
  // A copy may have begun just before the last search.
  var rest = bytes.last_items(min(@heard - @searched, bytes.size) + end_size - 1)
  @searched = @heard
  while find_end(rest, @name) is some((at, found)) {
    decreases rest.size

    if @latest != found.end {
      @latest = found.end
      due = i128(@heard) - (rest.size - at) + bytes_from_copy(found.row)
      @sightings.push(Sighting { end: found.end, due })
    }

    rest = rest[at + end_size..]
  }
}

// Gives the follower any frame that has just become whole, and any ends that are due, until one of
// them ends the feed. They go in the order of their last bytes, so it doesn't matter how the
// fiber's bytes were cut into pieces.
pub fn Lookout.deliver(edit self, frame: Frame?, edit follower: Follower) -> List<Report> {
  require not follower.is_over

  spec before = old follower
  claim are_for_blocks(result, before.next(), follower.next())
  claim follower.is_over == has_end(result)
  claim follower.is_over or follower.has_taken(frame is not none, before, result)

  var reports = List<Report>(), waiting = frame
  loop {
    decreases @sightings.size + Int(waiting is not none)
    invariant are_for_blocks(reports, before.next(), follower.next())
    invariant not follower.is_over and not has_end(reports)
    invariant follower.has_taken(frame is not none and waiting is none, before, reports)
    invariant frame is not none or waiting is none

    if @take_due(is_frame_waiting: waiting is not none) is some(end) {
      if @try_to_end(end, closing_frame: none, edit follower) is some(last) {
        return reports + last
      }
    } else if waiting.take() is some(whole) {
      reports = @take_frame(whole, edit follower)
      if follower.is_over { return reports }
    } else {
      return reports
    }
  }
}

// Takes the first end that's due. One that's due with a frame's last byte lets that frame go first,
// since it may be the same end, in step.
fn Lookout.take_due(edit self, is_frame_waiting: Bool) -> End? {
  claim @sightings.size == old @sightings.size - Int(result is not none)

  first = try @sightings.find_min_by(sighting => sighting.due)
  due = @sightings[first].due
  if due > @heard or (due == @heard and is_frame_waiting) { return none }
  @sightings.remove(first).end
}

// Ends the feed if the frame has an end that counts, and otherwise passes it on.
fn Lookout.take_frame(edit self, frame: Frame, edit follower: Follower) -> List<Report> {
  require not follower.is_over

  spec before = old follower
  claim are_for_blocks(result, before.next(), follower.next())
  claim follower.is_over == has_end(result) and @sightings.size == old @sightings.size
  claim follower.is_over or follower.has_taken(true, before, result)

  var cause: Alarm? = if frame.marker is none { :no_frames } else { none }
  if frame.marker is none | some(:end) and read_end(frame.bytes) is some(end) {
    if @try_to_end(end, closing_frame: frame, edit follower) is some(last) { return last }
    cause = if end.name == @name { :turn_passed } else { :other_feed(end.name) }
  }

  reports = follower.push(frame, cause)

  // A block that has just come out was `delay` frames behind the fiber.
  if reports is [:block(_)] and @doubted is some(at) and (@heard - at) / frame_size > @delay {
    @doubted = none
  }

  reports
}

// Ends the feed and returns its last reports, if this end counts. That depends on which of the
// queued blocks turn out to be clean, so it's tried on a copy.
fn Lookout.try_to_end(
  self,
  end: End,
  closing_frame: Frame?,
  edit follower: Follower,
) -> List<Report>? {
  claim if result is some(reports) {
    are_for_blocks(reports, (old follower).next(), follower.next())
      and has_end(reports)
      and follower.is_over
  } else {
    identical(follower, old follower)
  }

  if end.name != @name { return none }
  var closed = follower
  reports = closed.close(closing_frame)
  if not covers(end, closed.tally) { return none }
  follower = closed
  reports + [:end(end.length)]
}

// Whether a feed with this end could have had all the clean blocks. If blocks can be short, a feed
// with more of them may have fewer bytes, so neither test implies the other.
fn covers(end: End, tally: Tally) -> Bool {
  tally.place <= end.place and tally.clean_bytes <= end.length
}
