fn written(label: Label, kind: Kind) -> List<u8> {
  var bytes = List<u8>()
  label.write(kind, edit bytes)
  bytes
}

test "a label reads back, and only as its own kind" (label: Label) {
  expect Label.read(written(label, :block), :block) == label
  expect Label.read(written(label, :end), :end) == label
  expect Label.read(written(label, :block), :end) is none
  expect Label.read(written(label, :end), :block) is none
}

test "a label with any bit flipped isn't read" {
  kind = each(Kind.all)
  var bytes = written(Label { name: 7, checksum: 0, length: 1000 }, kind)
  bit = each(0..8 * label_size)
  bytes[bit / 8] ^= u8(1) << (bit % 8)
  expect Label.read(bytes, kind) is none
}

test "a stuck fiber gives no label" {
  expect Label.read(List.filled(label_size, u8(each(0, 255))), each(Kind.all)) is none
}
