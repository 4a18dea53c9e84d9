import ./format { write_marker }

// A frame's bytes all have its number. The last ends the stream.
fn stream(frames: Size) -> List<u8> {
  var out = List<u8>()
  for n in 0..frames {
    write_marker(if n == frames - 1 { :end } else { :block }, edit out)
    out.grow_by(frame_size - marker_size, u8(n))
  }

  out
}

// `number` is none if the frame's bytes are mixed. `at` is how many bytes had come.
data Cut { marker: Kind?, number: u8?, at: Int }

fn cuts_of(bytes: [u8], piece_size: Size = 1 << 40) -> List<Cut> {
  var framer = Framer.new(), cuts = List<Cut>(), at = 0
  while at < bytes.size {
    at += framer.fill(bytes[at..].first_items(piece_size))
    _ = framer.open()
    frame = framer.frame() else continue
    first = frame.bytes[0]
    number = if frame.bytes.all(byte => byte == first) { some(first) } else { none }
    cuts.push(Cut { marker: frame.marker, number, at })
    framer.advance()
  }

  cuts
}

test "each frame is cut at its last byte" {
  expect cuts_of(stream(2), each(1, 63, 1316, 1 << 40)) == [
    Cut { marker: :block, number: 0, at: frame_size },
    Cut { marker: :end, number: 1, at: 2 * frame_size },
  ]
}

test "frames whose markers are wiped out are cut in step" {
  var bytes = stream(4)
  for n in [0, 1, 3] { bytes[n * frame_size..][..marker_size].fill(0) }
  cuts = cuts_of(bytes)
  expect cuts.map(cut => cut.marker) == [none, none, :block, none]
  expect cuts.map(cut => cut.number) == [0, 1, 2, 3]
}

test "a marker inside a frame is ignored while the next is in its place" {
  var bytes = stream(3), marker = List<u8>()
  write_marker(:end, edit marker)
  bytes[each(marker_size, 999, frame_size - marker_size)..][..marker_size].copy_from(marker)
  expect cuts_of(bytes).map(cut => cut.at) == [frame_size, 2 * frame_size, 3 * frame_size]
}

test "the very next frame is cut on time after a slip" {
  size = each(1, 63, 64, 65, 5000, frame_size - 65, frame_size - 64)
  whole = stream(3)
  (before, after) = (whole[..frame_size + marker_size], whole[frame_size + marker_size..])
  bytes = each(concat([before, after[size..]]), concat([before, List.filled(size, u8(9)), after]))
  cuts = cuts_of(bytes)
  expect cuts.last() == Cut { marker: :end, number: 2, at: bytes.size }
  expect cuts_of(bytes, 7) == cuts
}

test "the first whole frame is cut on time, wherever the framer tunes in" {
  bytes = copy stream(2)[each(1, 2, 63, 64, 65, 12_345, frame_size - 64, frame_size - 1)..]
  expect cuts_of(bytes).last() == Cut { marker: :end, number: 1, at: bytes.size }
}

test "a fiber that repeats a marker makes at most two frames for each frame's worth" {
  unit = copy stream(1)[..each(64, 65, 100, 20_000)]
  bytes = List.filled_by(5 * frame_size, n => unit[n % unit.size])
  expect 5 <= cuts_of(bytes).size <= 10
}

test "a frame that follows a marker that was cut short is found, and the next is cut on time" {
  whole = stream(3)
  bytes = concat([whole[..each(56..=64)], whole[frame_size..]])
  cuts = cuts_of(bytes)
  expect cuts.last_items(2).map(cut => cut.number) == [1, 2] and cuts.last()?.at == bytes.size
  expect cuts_of(bytes, 7) == cuts
}

test "a marker is known to be missing once a word of it is wrong, and is found once it's read" {
  var bytes = stream(2), framer = Framer.new()
  is_damaged = each(false, true)
  if is_damaged { bytes[8..16].fill(0) }
  expect framer.fill(bytes[..15]) == 15 and framer.marker() == :awaited and not framer.open()
  expect framer.fill(bytes[15..]) == marker_size - 15
  expect framer.marker() == if is_damaged { :missing } else { :awaited }
  expect framer.open() and framer.marker() == if is_damaged { :missing } else { :found(:block) }
}
