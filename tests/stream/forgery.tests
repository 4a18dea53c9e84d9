// Works out the worst feed there is: one that undoes the scrambling, so that its frames show false
// markers and ends on the fiber.

import crc
import ../../stream { block_size, frame_size }
import ../../stream/end { End, EndCopy, read_end }
import ../../stream/format { Kind, find_last_marker, marker_size, write_marker }
import ../../stream/packing { pack }
import ../helpers/streams { outcome_of, quiet_feed, reports_of, stream_of, whole }

// Bytes that end with their own checksum all have the same one, and so are scrambled alike.
fn with_own_checksum(bytes: [u8]) -> List<u8> {
  var block = copy bytes[..block_size - 4]
  block.put_le32(crc.crc32c(0, block))
  block
}

fn block_that_shows(wanted: [u8], number: Int) -> List<u8> {
  var payload = with_own_checksum(wanted)
  pack(edit payload, 7, (number + 1) * block_size)
  with_own_checksum(payload)
}

// Row 0 has an end, and every later pair of rows a marker. The parity between those rows
// falls on two of the marker's words, and often leaves both near enough.
fn forgeries(kind: Kind) -> List<u8> {
  var bytes = List<u8>(), marker = List<u8>()
  EndCopy { end: End { name: 7, place: 1 << 40, length: 1 << 40 }, row: 0 }.write(edit bytes)
  write_marker(kind, edit marker)
  for row in 1..500 by 2 {
    bytes.grow_to(60 * row + 30, 0)
    bytes += concat([marker[..30], marker[34..]])
  }

  bytes.grow_to(block_size, 0)
  bytes
}

test "a feed that forges markers and ends comes out whole over a fiber with no errors" {
  wanted = forgeries(each(Kind.all))
  feed = List.filled_by(10, number => block_that_shows(wanted, number)).flatten()
  stream = stream_of(feed)
  for frame in stream[..10 * frame_size].chunks(frame_size) {
    expect find_last_marker(frame[marker_size..]) is not none
    expect read_end(frame[marker_size..]) is not none
  }

  expect outcome_of(reports_of(stream), feed) == whole(10)
}

test "forged ends do no harm once a block has been clean since a mishap" {
  forged = List.filled_by(3, n => block_that_shows(forgeries(:end), 10 + n))
  feed = quiet_feed() + forged.flatten()
  outcome = outcome_of(reports_of(concat([[0], stream_of(feed)])), feed)
  expect outcome.clean == whole(13).clean and outcome.has_ended
}
