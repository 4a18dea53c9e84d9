fn Label.bytes(self) -> List<u8> {
  var bytes = List<u8>()
  @write(edit bytes)
  bytes
}

fn EndCopy.bytes(self) -> List<u8> {
  var bytes = List<u8>()
  @write(edit bytes)
  bytes
}

fn flipped(take bytes: List<u8>, bit: Size) -> List<u8> {
  bytes[bit / 8] ^= u8(1) << (bit % 8)
  bytes
}

test "a label or an end reads back, and only as its own kind" (
  label: Label,
  end: EndCopy,
  more: u32,
) {
  expect Label.read(label.bytes()) == label
  expect EndCopy.read(end.bytes()) == end
  expect EndCopy.read(concat([label.bytes(), more.le_bytes()])) is none
  expect EndCopy.read(concat([more.le_bytes(), label.bytes()])) is none
  expect Label.read(end.bytes().first_items(label_size)) is none
  expect Label.read(end.bytes().last_items(label_size)) is none
}

test "a label with any bit flipped isn't read" {
  bytes = Label { name: 7, checksum: 0, place: 1000 }.bytes()
  expect Label.read(flipped(bytes, each(0..8 * label_size))) is none
}

test "an end with any bit flipped isn't read" {
  bytes = EndCopy { end: End { name: 7, place: 1000, length: 1000 }, row: 5 }.bytes()
  expect EndCopy.read(flipped(bytes, each(0..8 * end_size))) is none
}

test "a stuck fiber gives no label and no end" {
  byte = u8(each(0, 255))
  expect Label.read(List.filled(label_size, byte)) is none
  expect EndCopy.read(List.filled(end_size, byte)) is none
}
