pub fn bytes_of(label: Label) -> List<u8> {
  var bytes = List<u8>()
  label.write(edit bytes)
  bytes
}

pub fn flipped(take bytes: List<u8>, bit: Size) -> List<u8> {
  bytes[bit / 8] ^= u8(1) << (bit % 8)
  bytes
}

test "a label with any bit flipped isn't read" {
  bytes = bytes_of(Label { name: 7, checksum: 0, place: 1000 })
  expect Label.read(flipped(bytes, each(0..8 * label_size))) is none
}

test "a stuck fiber gives no label" {
  expect Label.read(List.filled(label_size, u8(each(0, 255)))) is none
}
