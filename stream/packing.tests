import random

fn packed(take bytes: List<u8>, name: Name, number: Int) -> List<u8> {
  place = number * block_size + bytes.size
  pack(edit bytes, name, place)
  bytes
}

fn silence() -> List<u8> { List.filled(block_size, u8(0)) }

test "a block of any size and number is unpacked as it was packed" {
  var rng = random.new(1)
  bytes = rng.bytes(each(1, 2, 1000, block_size - 1, block_size))
  (name, number) = (each(0, 7, u32.max_value()), each(0, 1, 1 << 16, 1 << 32, 1 << 48))
  expect unpack(packed(bytes, name, number)) == Contents { name, number, bytes }
}

test "a payload with a wrong byte isn't unpacked" {
  var payload = packed(silence(), 7, 3)
  payload[each(0, block_size - 1, block_size, payload_size - 1)] ^= 1
  expect unpack(payload) is none
}

test "no label makes an empty block" {
  var payload = silence()
  Label { name: 7, checksum: crc.crc32c(0, []), place: 0 }.write(edit payload)
  expect unpack(payload) is none
}

test "payloads differ in about half their bits if the name, the number or one byte does" {
  var blip = silence()
  blip[9] = 1
  usual = packed(silence(), 7, 3)
  other = each(packed(silence(), 8, 3), packed(silence(), 7, 4), packed(blip, 7, 3))
  differing = List.filled_by(block_size, n => (usual[n] ^ other[n]).count_ones()).sum()
  expect 0.48 < F64(differing) / F64(8 * block_size) < 0.52
}
