import ../fiber { Fiber }
import ./label { Label, bytes_of, flipped, label_size }

fn EndCopy.bytes(self) -> List<u8> {
  var bytes = List<u8>()
  @write(edit bytes)
  bytes
}

test "a label or an end reads back, and only as its own kind" (
  label: Label,
  end: EndCopy,
  more: u32,
) {
  expect Label.read(bytes_of(label)) == label
  expect EndCopy.read(end.bytes()) == end
  expect EndCopy.read(concat([bytes_of(label), more.le_bytes()])) is none
  expect EndCopy.read(concat([more.le_bytes(), bytes_of(label)])) is none
  expect Label.read(end.bytes().first_items(label_size)) is none
  expect Label.read(end.bytes().last_items(label_size)) is none
}

test "an end with any bit flipped isn't read" {
  bytes = EndCopy { end: End { name: 7, place: 1000, length: 1000 }, row: 5 }.bytes()
  expect EndCopy.read(flipped(bytes, each(0..8 * end_size))) is none
}

test "a stuck fiber gives no end" {
  expect EndCopy.read(List.filled(end_size, u8(each(0, 255)))) is none
}

test "the end is read through noise far past the code's limit" (end: End, seed: Int) {
  var frame = layout.blank_frame(), fiber = Fiber.new(0.015, seed)
  expect read_end(frame) is none
  write_end(end, edit frame)
  _ = fiber.carry(edit frame)
  expect read_end(frame) == end
}
