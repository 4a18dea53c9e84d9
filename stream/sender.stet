// The sending end of a stream.

import ../code/encoder { Encoder }
import ../code/layout { carries }
import ./end { End, Length, write_end }
import ./format { frame_size, marker_size, write_marker }
import ./label { Name, Place }
import ./packing { Contents, block_size, is_payload_for, pack }

// It's unique so that it can't be used once it has finished, which would send a number twice.
pub unique type Sender {
  name: Name,

  // How many bytes it has been given, and those that haven't been sent yet.
  length: Length,
  waiting: List<u8>,

  // The place of the last block that was sent.
  place: Place,
  encoder: Encoder,
}
  claim @waiting.size < block_size

// The next block's number.
pub spec fn Sender.next(self) -> Int { @place.ceil_div(block_size) }

// Whether this frame holds the payload of the block with this name, number and bytes.
pub spec fn has_block(frame: [u8], name: Name, number: Int, bytes: [u8]) -> Bool {
  frame.size == frame_size and any payload: List<u8> {
    carries(frame[marker_size..], payload)
      and is_payload_for(payload, Contents { name, number, bytes })
  }
}

// Whether these frames hold these bytes as full blocks, numbered from `first`.
pub spec fn have_blocks(frames: [u8], name: Name, first: Int, bytes: [u8]) -> Bool {
  count = bytes.size / block_size
  bytes.size == count * block_size and frames.size == count * frame_size and every n in 0..count {
    has_block(
      frames[n * frame_size..(n + 1) * frame_size],
      name,
      first + n,
      bytes[n * block_size..(n + 1) * block_size],
    )
  }
}

pub fn Sender.new(name: Name) -> Sender {
  claim result.name == name
    and result.length == 0
    and result.waiting.is_empty()
    and result.next() == 0

  Sender { name, length: 0, waiting: [], place: 0, encoder: Encoder.new() }
}

// Takes the feed's next bytes, and returns the frame of each block that they fill.
pub fn Sender.send(edit self, bytes: [u8]) -> List<u8> {
  claim terminates
  claim @length == old @length + bytes.size and @name == old @name

  // Every byte is either in one of these frames or still waiting.
  spec unsent = old @waiting + bytes
  spec first = (old self).next()
  spec count = unsent.size / block_size
  claim result.size == count * frame_size and @next() == first + count
  claim have_blocks(result, @name, first, unsent[..count * block_size])
  claim @waiting == unsent[count * block_size..]

  var out = List<u8>(), rest = bytes
  while not rest.is_empty() {
    decreases rest.size
    invariant first <= @next()
      and (@next() - first) * block_size <= unsent.size
      and @waiting + rest == unsent[(@next() - first) * block_size..]
    invariant have_blocks(out, @name, first, unsent[..(@next() - first) * block_size])

    piece = rest.first_items(block_size - @waiting.size)
    rest = rest[piece.size..]
    @waiting.extend(piece)
    @length = @length.checked_add(piece.size) else panic("a feed has under 2^63 bytes")
    if @waiting.size == block_size {
      write_block(edit @waiting, @name, edit @place, edit @encoder, edit out)
    }
  }

  out
}

// Returns a frame that carries the waiting bytes as a short block, or nothing if there are none.
// The feed's next byte begins a new block.
pub fn Sender.flush(edit self) -> List<u8> {
  claim terminates
  claim @waiting.is_empty() and @length == old @length and @name == old @name
  claim if (old @waiting).is_empty() {
    result.is_empty() and identical(self, old self)
  } else {
    has_block(result, @name, (old self).next(), old @waiting) and @next() == (old self).next() + 1
  }

  var out = List<u8>()
  if not @waiting.is_empty() {
    write_block(edit @waiting, @name, edit @place, edit @encoder, edit out)
  }

  out
}

// Returns the frame of any block that's partly filled, and then the one that ends the feed.
pub fn Sender.finish(take self) -> List<u8> {
  claim terminates
  claim result.size == if (old @waiting).is_empty() { frame_size } else { 2 * frame_size }
  claim (old @waiting).is_empty()
    or has_block(result[..frame_size], old @name, (old self).next(), old @waiting)

  var out = @flush(), closing_frame = @encoder.finish()
  write_end(End { name: @name, place: @place, length: @length }, edit closing_frame)
  write_marker(:end, edit out)
  out.extend(closing_frame)
  out
}

// Sends the block that follows `place`, and moves that on. Leaves `block` empty.
fn write_block(
  edit block: List<u8>,
  name: Name,
  edit place: Place,
  edit encoder: Encoder,
  edit out: List<u8>,
) {
  require 1 <= block.size <= block_size
  claim block.is_empty() and out.size == old out.size + frame_size
  claim (old out).is_prefix_of(out)
  claim has_block(out[old out.size..], name, (old place).ceil_div(block_size), old block)
  claim place.ceil_div(block_size) == (old place).ceil_div(block_size) + 1

  number = i128(place.ceil_div(block_size))
  place = Place.of(number * block_size + block.size) else panic("a feed's place is under 2^63")
  pack(edit block, name, place)
  frame = encoder.encode(block) catch _ {
    prove false  // So this panic is never reached.
    panic("a packed block is a whole payload")
  }

  block.clear()
  write_marker(if number == 0 { :first_block } else { :block }, edit out)
  out.extend(frame)
}
