// A song competition's final goes down a noisy fiber, which drops out once. Each block begins with
// a caption, which is printed as it arrived and as it left the decoder.

import random
import ../fiber { Fiber }
import ../staircase { Decoder, Encoder, Released, payload_size }

const captions: List<Text> = [
  "Good evening, Europe!",
  "Song 1: Paper Lanterns",
  "Song 2: North of Nowhere",
  "Song 3: Tin Heart Tango",
  "Song 4: Salt and Neon",
  "Song 5: The Last Ferry",
  "Song 6: Glitter Weather",
  "Song 7: Mother Tongue",
  "Song 8: Ninety Violins",
  "The lines are open",
  "The juries have voted",
  "Twelve points go to...",
  "The Last Ferry wins!",
  "Good night!",
]

const caption_size = 28
const usual_error_rate = 0.003
const dropout_block = 6

// Random bytes stand in for the sound and pictures.
fn payload_with(caption: Str, edit rng: random.Rng) -> List<u8> {
  concat([caption.pad_end(caption_size), rng.bytes(payload_size - caption_size)])
}

fn caption_of(bytes: [u8]) -> Text {
  bytes[..caption_size].map(byte => if byte is ' '..='~' { byte } else { '?' }).utf8_lossy()
}

fn print_block(block: Released, arrived: [Text]) {
  statistics = block.statistics
  unresolved = statistics.unresolved_rows + statistics.unresolved_columns
  (caption, verdict) = match block.payload {
    :clean(bytes) => (caption_of(bytes), "clean, {statistics.corrected_bits} bits corrected")
    :flagged(bytes) =>
      (caption_of(bytes), "FLAGGED, {unresolved.with_noun("check", "checks")} unresolved")
  }

  Console.print("{block.index.zero_pad(2)}  {arrived[block.index]}  {caption}  {verdict}")
}

fn main() {
  var encoder = Encoder.new(), fiber = Fiber.new(usual_error_rate, seed: 2027)
  var decoder = Decoder.new(), rng = random.new(1), arrived = List<Text>()
  Console.print("    {"Off the fiber".pad_end(caption_size)}  Out of the decoder")
  for n, caption in captions {
    var frame = encoder.encode(payload_with(caption, edit rng))
    fiber.error_rate = if n == dropout_block { 0.1 } else { usual_error_rate }
    _ = fiber.carry(edit frame)
    arrived.push(caption_of(frame))
    if decoder.push(frame) is some(block) { print_block(block, arrived) }
  }

  var closing_frame = encoder.finish()
  _ = fiber.carry(edit closing_frame)
  for block in decoder.finish(closing_frame) { print_block(block, arrived) }
}
