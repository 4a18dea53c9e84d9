import random
import ../plain/codec as plain

test "the sums of a frame's columns match a plain version" (seed: u8) {
  var rng = random.new(seed), checks = [Check(7); side], parities = [u32(7); side]
  bits = rng.bytes(layout.frame_size)
  mask = layout.blank_frame()
  sums = Sums.of(List.filled_by(bits.size, n => bits[n] ^ mask[n]))
  sums.write_checks(edit checks)
  sums.write_parities(edit parities)
  expect checks.list() == plain.checks_of(bits, List.filled(bits.size, u8(0)))
  expect parities.list() == checks.map(bch.parity_for)
}
