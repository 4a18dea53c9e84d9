// The sending end of a stream.

import ../code/encoder { Encoder }
import ./format { frame_size, write_end, write_marker }
import ./label { End, Length, Name, Place }
import ./packing { block_size, pack }

// It's unique so that it can't be used once it has finished, which would send a number twice.
pub unique type Sender {
  name: Name,

  // How many bytes it has been given, and those that haven't been sent yet.
  length: Length,
  waiting: List<u8>,

  // The place of the last block that was sent.
  place: Place,
  encoder: Encoder,
}
  claim @waiting.size < block_size

pub fn Sender.new(name: Name) -> Sender {
  Sender { name, length: 0, waiting: [], place: 0, encoder: Encoder.new() }
}

// Takes the feed's next bytes, and returns the frame of each block that they fill.
pub fn Sender.send(edit self, bytes: [u8]) -> List<u8> {
  claim terminates
  claim @length == old @length + bytes.size and @name == old @name
  claim result.size == (old @waiting.size + bytes.size) / block_size * frame_size
  claim @waiting.size == (old @waiting.size + bytes.size) % block_size

  var out = List<u8>(), rest = bytes
  while not rest.is_empty() {
    decreases rest.size

    piece = rest.first_items(block_size - @waiting.size)
    rest = rest[piece.size..]
    @waiting.extend(piece)
    @length = @length.checked_add(piece.size) else panic("a feed has under 2^63 bytes")
    if @waiting.size == block_size {
      write_block(edit @waiting, @name, edit @place, edit @encoder, edit out)
    }
  }

  out
}

// Returns a frame that carries the waiting bytes as a short block, or nothing if there are none.
// The feed's next byte begins a new block.
pub fn Sender.flush(edit self) -> List<u8> {
  claim terminates
  claim @waiting.is_empty() and @length == old @length and @name == old @name
  claim if (old @waiting).is_empty() {
    result.is_empty() and identical(self, old self)
  } else {
    result.size == frame_size
  }

  var out = List<u8>()
  if not @waiting.is_empty() {
    write_block(edit @waiting, @name, edit @place, edit @encoder, edit out)
  }

  out
}

// Returns the frame of any block that's partly filled, and then the one that ends the feed.
pub fn Sender.finish(take self) -> List<u8> {
  claim terminates
  claim result.size == if (old @waiting).is_empty() { frame_size } else { 2 * frame_size }

  var out = @flush(), closing_frame = @encoder.finish()
  write_end(End { name: @name, place: @place, length: @length }, edit closing_frame)
  write_marker(:end, edit out)
  out.extend(closing_frame)
  out
}

// Sends the block that follows `place`, and moves that on. Leaves `block` empty.
fn write_block(
  edit block: List<u8>,
  name: Name,
  edit place: Place,
  edit encoder: Encoder,
  edit out: List<u8>,
) {
  require 1 <= block.size <= block_size
  claim block.is_empty() and out.size == old out.size + frame_size

  number = i128(place.ceil_div(block_size))
  place = Place.of(number * block_size + block.size) else panic("a feed's place is under 2^63")
  pack(edit block, name, place)
  frame = encoder.encode(block) catch _ {
    prove false  // So this panic is never reached.
    panic("a packed block is a whole payload")
  }

  block.clear()
  write_marker(:block, edit out)
  out.extend(frame)
}
