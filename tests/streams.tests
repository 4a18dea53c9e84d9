// Helpers for the tests of streams.

import random
import ../stream { Sender, block_size }

// Its blocks are 0 to 40.
pub const usual_length = 40 * block_size + 1000

pub fn random_bytes(size: Size, seed: Int = 1) -> List<u8> {
  var rng = random.new(seed)
  rng.bytes(size)
}

pub fn stream_of(feed: [u8], name: u32 = 7, piece_size: Size = 1 << 40) -> List<u8> {
  var sender = Sender.new(name), out = List<u8>()
  for piece in feed.chunks(piece_size) { out += sender.send(piece) }
  out + sender.finish()
}
