// Looks for the feed's end wherever a slip may have left it, so that it doesn't rest on the framer
// finding the end's frame. Any one copy says how much of that frame is still to come.
//
// It doesn't search a sound link, where a block's own bytes could be made to look like an end. Once
// a marker is missing, it searches all that comes, since even a frame with a block's marker may
// then hold the rest of an end. It stops when a later block is clean.

import ../code/decoder { Delay }
import ./end { End, Length, bytes_from_copy, end_size, find_end }
import ./format { frame_size }
import ./framer { Framer }
import ./label { Name }

// An end, and how many bytes will have been heard when its frame is over.
data Sighting { end: End, due: i128 }

pub type Lookout {
  name: Name,
  delay: Delay,

  // How many of the fiber's bytes have come, and how many had at the last search.
  heard: Length,
  searched: Length,

  // How many had come at the last doubt, unless a later block has been clean.
  doubted: Length?,

  // The ends that haven't been taken yet, and the last that was seen, whose other copies add
  // nothing.
  pub readonly sightings: List<Sighting>,
  latest: End?,
}
  claim @searched <= @heard

pub fn Lookout.new(name: Name, delay: Delay) -> Lookout {
  Lookout { name, delay, heard: 0, searched: 0, doubted: none, sightings: [], latest: none }
}

// The framer has just taken `count` more bytes.
pub inline fn Lookout.watch(edit self, framer: Framer, count: Size) {
  @heard = @heard.checked_add(count) else panic("a fiber gives under 2^63 bytes")
  if framer.marker() is :missing | :found(:end) { @doubted = @heard }
  if @doubted is not none { @search(framer.held) }
}

// A block that has just come out was `delay` frames behind the fiber.
pub fn Lookout.note_clean_block(edit self) {
  if @doubted is some(at) and (@heard - at) / frame_size > @delay { @doubted = none }
}

fn Lookout.search(edit self, bytes: [u8]) {
  // A copy may have begun just before the last search.
  var rest = bytes.last_items(min(@heard - @searched, bytes.size) + end_size - 1)
  @searched = @heard
  while find_end(rest, @name) is some((at, found)) {
    decreases rest.size

    if @latest != found.end {
      @latest = found.end
      due = i128(@heard) - (rest.size - at) + bytes_from_copy(found.row)
      @sightings.push(Sighting { end: found.end, due })
    }

    rest = rest[at + end_size..]
  }
}

// Takes the end that was due first, if that was at least this many bytes ago.
pub fn Lookout.take_due(edit self, bytes_ago: Size) -> End? {
  claim if result is not none { @sightings.size < old @sightings.size }

  first = try @sightings.find_min_by(sighting => sighting.due)
  if @sightings[first].due > @heard - bytes_ago { return none }
  @sightings.remove(first).end
}
