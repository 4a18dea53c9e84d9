// The sending end of a stream.

import ../code/encoder { Encoder }
import ./format { frame_size, write_end, write_marker }
import ./label { End, Length, Name }
import ./packing { block_size, pack }

// It's unique so that it can't be used once it has finished, which would send a number twice.
pub unique type Sender {
  name: Name,

  // How many bytes it has been given, and those that haven't filled a block yet.
  length: Length,
  waiting: List<u8>,
  encoder: Encoder,
}
  claim @waiting.size == @length % block_size

pub fn Sender.new(name: Name) -> Sender {
  Sender { name, length: 0, waiting: [], encoder: Encoder.new() }
}

// Takes the feed's next bytes, and returns the frame of each block that they fill.
pub fn Sender.send(edit self, bytes: [u8]) -> List<u8> {
  claim terminates
  claim @length == old @length + bytes.size and @name == old @name
  claim result.size == (@length / block_size - old @length / block_size) * frame_size

  var out = List<u8>(), rest = bytes
  while not rest.is_empty() {
    decreases rest.size

    piece = rest.first_items(block_size - @waiting.size)
    rest = rest[piece.size..]
    @waiting.extend(piece)
    @length = @length.checked_add(piece.size) else panic("a feed has under 2^63 bytes")
    if @waiting.size == block_size {
      write_block(edit @waiting, @name, @length, edit @encoder, edit out)
    }
  }

  out
}

// Returns the frame of any block that's partly filled, and then the one that ends the feed.
pub fn Sender.finish(take self) -> List<u8> {
  claim terminates
  claim result.size == if old @length % block_size == 0 { frame_size } else { 2 * frame_size }

  var out = List<u8>()
  if not @waiting.is_empty() {
    write_block(edit @waiting, @name, @length, edit @encoder, edit out)
  }

  var closing_frame = @encoder.finish()
  write_end(End { name: @name, place: @length, length: @length }, edit closing_frame)
  write_marker(:end, edit out)
  out.extend(closing_frame)
  out
}

// Leaves `block` empty.
fn write_block(
  edit block: List<u8>,
  name: Name,
  length: Length,
  edit encoder: Encoder,
  edit out: List<u8>,
) {
  require length >= 1, block.size == (length - 1) % block_size + 1
  claim block.is_empty() and out.size == old out.size + frame_size

  pack(edit block, name, length)
  frame = encoder.encode(block) catch _ {
    prove false  // So this panic is never reached.
    panic("a packed block is a whole payload")
  }

  block.clear()
  write_marker(:block, edit out)
  out.extend(frame)
}
