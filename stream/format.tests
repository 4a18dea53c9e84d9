import random

fn marker(kind: Kind) -> List<u8> {
  var bytes = List<u8>()
  write_marker(kind, edit bytes)
  bytes
}

test "the last marker is found, wherever it is" {
  var rng = random.new(1)
  (kind, before, after) = (each(Kind.all), each(0, 1, 999), each(0, 1, 63, 999))
  bytes = marker(each(Kind.all)) + rng.bytes(before) + marker(kind) + rng.bytes(after)
  expect find_last_marker(bytes) == (marker_size + before, kind)
}

test "a marker may have eight wrong bits in each word, but not nine in any" {
  kind = each(Kind.all)
  var bytes = marker(kind)
  for word in 0..8 { bytes[8 * word] ^= 255 }
  expect find_last_marker(bytes) == (0, kind)
  bytes[8 * each(0..8) + 1] ^= 1
  expect find_last_marker(bytes) is none
}

test "stuck, random, inverted and partial bytes hold no marker" {
  var rng = random.new(2)
  whole = marker(each(Kind.all))
  expect find_last_marker(List.filled(999, u8(each(0, 255)))) is none
  expect find_last_marker(rng.bytes(frame_size)) is none
  expect find_last_marker(whole.map(byte => ~byte)) is none
  expect find_last_marker(whole[1..]) is none and find_last_marker([]) is none
}
