import random
import ../staircase { Encoder, payload_size }

pub data Feed { payloads: List<List<u8>>, frames: List<List<u8>> }

pub fn random_feed(seed: Int, blocks: Size) -> Feed {
  var rng = random.new(seed), encoder = Encoder.new()
  payloads = List.filled_by(blocks, _ => rng.bytes(payload_size))
  Feed { payloads, frames: payloads.map(payload => encoder.encode(payload)) }
}

pub fn bit_at(frame: [u8], row: Int, column: Int) -> Bool {
  (frame[64 * row + column / 8] >> (column % 8)) & 1 == 1
}
