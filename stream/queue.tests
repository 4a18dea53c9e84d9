import ../code/encoder { Encoder }
import ./format { Kind }

// Frame n's payload is filled with n, and its cause has that number too. A new feed begins at each
// of `starts`. Returns what each push gave, and then what draining did.
fn turns_of(count: Size, starts: [Int], delay: Delay, is_closed: Bool) -> List<Decoded?> {
  var queue = Queue.new(delay, max_sweeps: 8), encoder = Encoder.new(), turns = List<Decoded?>()
  for n in 0..count {
    marker: Kind = if starts.has(n) { :first_block } else { :block }
    if starts.has(n) { encoder = Encoder.new() }
    bytes = encoder.encode(List.filled(payload_size, u8(n)))
    turns.push(queue.push(Frame { marker, bytes }, cause: :other_feed(u32(n))))
  }

  bytes = encoder.finish()
  closing_frame: Frame? = if is_closed { Frame { marker: :end, bytes } } else { none }
  turns + queue.drain(closing_frame).map(decoded => some(decoded))
}

type Count = Int where 0 <= it <= 10
type ShortDelay = Int where 1 <= it <= 6

test "wherever feeds start and stop, each block leaves in its frame's turn and with its cause" (
  count: Count,
  starts: [Count; 3],
  delay: ShortDelay,
  is_closed: Bool,
) {
  turns = turns_of(count, starts, delay, is_closed)
  wait = min(delay, count)
  expect turns.size == wait + count and turns[..wait].all(turn => turn is none)
  for n, turn in turns[wait..] {
    expect turn is some(decoded)
      and decoded.cause == :other_feed(u32(n))
      and (decoded.block.payload is :clean(bytes) | :flagged(bytes))
      and bytes == List.filled(payload_size, u8(n))
  }
}
