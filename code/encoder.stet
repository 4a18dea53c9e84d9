// The sending end.

import ./bch
import ./block { Block, side }
import ./checks
import ./layout { payload_size }

// `previous` is the last block that was sent, and is blank before the first. The other two are
// working space.
pub type Encoder { previous: Box<Block>, current: Box<Block>, scratch: Box<Block> }

pub fn Encoder.new() -> Encoder {
  Encoder { previous: block.blank(), current: block.blank(), scratch: block.blank() }
}

// Returns the frame to send for the feed's next `payload_size` bytes.
pub fn Encoder.encode(edit self, payload: [u8]) -> List<u8> fails layout.WrongSize {
  claim fails == (payload.size != payload_size)
  claim if fails { identical(self, old self) } else { result.size == layout.frame_size }

  if payload.size != payload_size {
    fail layout.WrongSize { expected: payload_size, actual: payload.size }
  }

  layout.read_payload(payload, edit @current.value)
  @complete_block()
}

// Ends the feed, and returns its closing frame, whose parity protects the columns of the last
// block. Its payload is all zeros. The encoder is then ready for a new feed.
pub fn Encoder.finish(edit self) -> List<u8> {
  @current = block.blank()
  closing_frame = @complete_block()
  @previous = block.blank()
  closing_frame
}

// Adds the parity to the current block, and returns its frame.
fn Encoder.complete_block(edit self) -> List<u8> {
  var row_checks = [bch.Check(0); side]
  checks.compute(@previous.value, @current.value, edit @scratch.value, edit row_checks)
  for row in 0..side {
    layout.set_parity(edit @current.value[row], bch.parity_for(row_checks[row]))
  }

  swap(edit @previous, edit @current)
  layout.frame_of(@previous.value)
}
