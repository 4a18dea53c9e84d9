# staircase

This package protects a live feed that can't be sent again, such as a broadcast over a long fiber. It adds about 7% more bytes, and uses them to correct a fiber that flips up to about 1 bit in 210. The feed comes out in blocks, in order and after a fixed delay. A block that can't be corrected is flagged.

It uses a staircase code. Each block is 512 by 512 bits, and each of its rows shares a small error-correcting code with a column of the block before. So every bit is protected twice.

## Sending and receiving a feed
Add the package to your Stet project with `stet add PATH broadcast/staircase`, where PATH is this folder. **The first `stet add` can take several minutes.**

Give your bytes to a `Sender`, put what it returns on the fiber, and give whatever arrives to a `Receiver`. This program does that over a simulated fiber, which flips 3 bits in 1,000:

```stet
import broadcast/staircase/fiber { Fiber }
import broadcast/staircase/stream { Receiver, Report, Sender }

fn play(report: Report) {
  match report {
    :block(block) => Console.print("block {block.number}: {block.bytes.size} bytes")
    :alarm(reason) => Console.print("switch to the backup: {reason}")
    :end(length) => Console.print("the end, after {length} bytes")
  }
}

fn main() {
  var sender = Sender.new(7), fiber = Fiber.new(0.003), receiver = Receiver.new(7)
  for n in 0..200 {
    var bytes = sender.send(List.filled(1316, u8(n)))
    _ = fiber.carry(edit bytes)
    for report in receiver.push(bytes) { play(report) }
  }

  for report in receiver.push(sender.finish()) { play(report) }
}
```

It prints:

```text
block 0: 30696 bytes
block 1: 30696 bytes
block 2: 30696 bytes
block 3: 30696 bytes
block 4: 30696 bytes
block 5: 30696 bytes
block 6: 30696 bytes
block 7: 30696 bytes
block 8: 17632 bytes
the end, after 263200 bytes
```

| Call | What it does |
|-|-|
| `Sender.new(name)` | Starts a feed with a 32-bit name. Give each broadcast its own. |
| `sender.send(bytes)` | Takes any number of bytes. For each block of 30,696 (`stream.block_size`) that they fill, it returns a frame of 32,832 (`stream.frame_size`). |
| `sender.flush()` | Returns a frame that carries any waiting bytes as a short block, or nothing if there are none. |
| `sender.finish()` | Flushes, adds a frame that ends the feed, and uses the sender up. |
| `Receiver.new(name, delay: 6, max_sweeps: 8)` | Follows that feed. `delay` is how many frames a block waits, and `max_sweeps` limits the passes of correction for each frame. |
| `receiver.push(bytes)` | Takes bytes in pieces of any size, and returns the reports that they bring. |
| `receiver.abandon()` | Gives up on a feed whose end never came, and returns the reports that are still held. |

| Report | What it means |
|-|-|
| `:block(block)` | This is a clean block, with its `number`, `bytes` and `statistics`. `missed` counts the blocks that were lost since the last clean one, or since the start. |
| `:alarm(:flagged(statistics))` | A block was too damaged to trust. |
| `:alarm(:no_frames)` | A frame's worth of bytes held no frame. |
| `:alarm(:other_feed(name))` | A block or an end was another feed's. |
| `:alarm(:turn_passed)` | A block or an end came after a later block, or an end had fewer bytes than the clean blocks. |
| `:end(length)` | The feed ended, and had this many bytes. Nothing more is reported. |

On a sound link, block n comes out with the last byte of frame n + delay, and the rest come with the end. The receiver may be switched on before the sender, or join partway. It recovers by itself when bytes are dropped, added, repeated, stuck or inverted, and raises alarms in the meantime.

### Flushing a slow feed
At 256 kbit/s, a block takes nearly a second to fill, so a word takes about 6 seconds to come out. Flushing every 20 ms cuts that to 140 ms:

```stet
import broadcast/staircase/stream { Receiver, Sender }

fn main() {
  var sender = Sender.new(7), receiver = Receiver.new(7)
  for n in 0..50 {
    // `send` returns frames too, if a block fills, and those go first.
    frames = sender.send(List.filled(640, u8(n))) + sender.flush()
    for report in receiver.push(frames) {
      if report is :block(block) { Console.print("block {block.number}: {block.bytes.size} bytes") }
    }
  }

  // Blocks 44 to 49 are still in the receiver, waiting for later frames.
  Console.print("{receiver.push(sender.finish()).size} more reports")
}
```

A short block is numbered and reported like any other, with just your bytes.

## The bare encoder and decoder
If your link already delivers whole frames, you can use the code by itself. You then pad the last payload yourself, and frames carry no number or name.

```stet
import broadcast/staircase { Decoder, Encoder, Released, payload_size }
import broadcast/staircase/fiber { Fiber }

fn play(block: Released) {
  match block.payload {
    :clean(bytes) => Console.print("{bytes[0]}: {block.statistics.corrected_bits} bits corrected")
    :flagged(_) => Console.print("block {block.index} may be damaged")
  }
}

fn main() {
  var encoder = Encoder.new(), fiber = Fiber.new(0.004), decoder = Decoder.new(delay: 6)
  for n in 0..10 {
    var frame = encoder.encode(List.filled(payload_size, u8(n)))
    _ = fiber.carry(edit frame)
    if decoder.push(frame) is some(block) { play(block) }
  }

  for block in decoder.finish(encoder.finish()) { play(block) }
}
```

| Call | What it does |
|-|-|
| `encoder.encode(payload)` | Turns 30,720 bytes (`payload_size`) into a frame of 32,768 (`frame_size`). |
| `encoder.finish()` | Returns the closing frame, which protects the last block. |
| `Decoder.new(delay: 6, max_sweeps: 8)` | Takes the same settings as a receiver. |
| `decoder.push(frame)` | Returns the block that arrived `delay` frames earlier, once there is one. |
| `decoder.finish(closing_frame)` | Returns the blocks that are still held. |
| `decoder.abandon()` | Does the same for a feed that broke off, and flags the last block. |

A block has an `index`, a `payload` that's `:clean` or `:flagged`, and `statistics`, which code/report.stet explains. Bytes of the wrong size fail with `WrongSize`. Frames that are stuck, inverted, lost or repeated give flagged blocks, and the decoder then recovers. demo/main.stet shows a dropout.

## Limits
**You can lose blocks in these ways:**
- **A mishap costs the blocks around it.** At the default settings and error rates up to 0.003, a stream ordinarily loses at most 4 before it and 8 after. It's more near the code's limit, where one dark frame flags about 20.
- **A short delay corrects far less.** 62% of blocks were flagged at a delay of 1 and an error rate of 0.001, 24% at 2 and 0.003, and 35% at 3 and 0.0046.
- **A link that fills the time between a stream's frames loses every block.** It must hand over nothing while the fiber is idle.
- **Abandoning a stream loses its last block,** even one that was flushed and arrived undamaged. On a noisy fiber it loses up to about five.
- **The last block has less protection.** One bad byte in the end's frame can lose it. So can noise, which did in 12 feeds of 10,000 at an error rate of 0.003, and in 84 at 0.0046.
- **Blocks that are lost just before the end aren't counted as missed,** and may raise no alarm. Only the end's length shows the loss.
- **If a burst wipes out the marker that begins a stream,** any bytes that came earlier cost its first few blocks.
- **A slip of part of a byte** gives only alarms until the fiber slips back.

**A stream can be fooled in these ways:**
- **A sender that restarts under the same name is spliced in,** as is any other feed with that name. Its blocks come out as yours, and its end ends your feed, unless their turn has passed. If it's ahead of yours, your own blocks raise alarms until they catch up.
- **Errors that fool the code** get through if they also pass a 32-bit checksum, as about one in 4 billion would.
- **A feed can be worked out to show false markers and ends.** After a mishap or earlier bytes, those can keep the receiver out of step, or end the feed early.
- **Slips can lose the end** if they leave every marker in its place, with the rest of the end behind a block's marker and another frame straight after.
- **Nothing stops tampering,** here or with the bare calls.

**A bare block can be clean but wrong in these ways:**
- **A stretch of another feed, or a replay,** is flagged only where it begins and ends.
- **A gap or a replay of an exact multiple of 2,046 frames** (67 MB) may raise no flag if the payloads are padded, steady or silent. Nor may tuning in that far, or a switch to the same place in a nearly identical feed. The block before may then be given another's bytes.
- **Thirty errors in just the right places** can pass for different ones.
- **Payloads can be worked out to hide trouble.** They can hide any lost or repeated frame, a stuck frame with noise on just the right bits, or an inverted frame whose neighbors are both lost or very noisy.

**Time and memory have these limits:**
- **The receiver has no clock.** If the bytes stop, that's for you to notice. During a pause, the last `delay` blocks wait for later frames, and flushing again doesn't bring them out.
- **A short block costs a whole frame on the fiber.** Flushing every 20 ms takes 13.1 Mbit/s.
- **A short block's bytes hold a whole frame's memory.** Keeping 18,000 blocks of 640 bytes took 568 MB.
- **A very large delay takes quadratic time, and far more past the code's limit.** With a delay as long as the feed, 10,000 blocks took 4 seconds and 20,000 took 20, at an error rate of 0.003. At 0.0052, just 2,000 took 22 seconds. Each frame of delay also takes about 40 KB, or up to 160 KB past the limit.

## Speed
These are the best of several runs on one core of a shared Xeon with AVX-512. With AVX2 alone, expect two to three times as long. At the default settings, both ends together need under 2 MB.

`stet build bench/stream.stet -o tmp/stream && tmp/stream 100000` gives the microseconds for each block:

| Fiber's bit error rate | Sending | Receiving | Bare encoding | Bare decoding |
|-|-:|-:|-:|-:|
| 0 | 6.6 | 6.2 | 2.6 | 3.0 |
| 0.003 | 6.6 | 11.8 | 2.6 | 9.0 |
| 0.0046 | 7.2 | 19.0 | 2.7 | 15.2 |

So a stream is received at 13 to 40 Gbit/s. Pieces of 1,316 bytes are about as fast as whole frames, and pieces of 64 bytes take about twice as long.

`stet build bench/main.stet -o tmp/bench && tmp/bench 100000` shows where the code's limit is. No wrong block came out as clean.

| Fiber's bit error rate | Blocks flagged, of 100,000 | Bare decoding, Gbit/s |
|-|-:|-:|
| 0 | 0 | 82 |
| 0.001 | 0 | 44 |
| 0.004 | 0 | 20 |
| 0.0046 | 0 | 16 |
| 0.0048 | 0 | 14 |
| 0.005 | 96,411 | 9 |

bench/three_fibers.stet is the load that the package is tuned for. It sends 6 GB down each of three fibers, in about 9 seconds.

## What's proved
For a stream, these hold for any bytes, cut into any pieces. Its laws are in stream/proved.stet.
- Clean blocks come out in rising order and never twice. Every block before the latest is either clean or counted as missed.
- Nothing is reported after the end, or after the feed is abandoned.
- Until then, once `delay` frames' worth of bytes have come, each further frame's worth brings a report.
- The sender returns a frame as soon as each block is full, which holds the feed's name, the next number and your next bytes. Once a flush returns, every byte that you've given is in a frame.
- A block that's packed into a payload unpacks to the same name, number and bytes. The check on a decoded block passes it only if it wasn't flagged and has the name that's looked for.
- Between calls, the receiver holds at most `delay` blocks, and a frame and a marker of the fiber's bytes.

For the bare calls, these hold however damaged the frames are, at any settings. Their laws are in proved.stet.
- Any payload comes out clean and exact over a fiber with no errors, in a feed that's ended by `finish`.
- Every bit of a block is in one row's codeword and one column's.
- Blocks come out once each and in order, `delay` frames after they went in, or when the feed ends.
- A block holds its frame's payload with the decoder's corrections, and `corrected_bits` counts those exactly.
- The stored checks always match the current bits, and a released block is never revised.
- A block is clean exactly when its rows and columns pass their checks, another frame followed it, its frame doesn't look stuck, and neither frame looks inverted. `Departure.explains` in code/history.stet has the details.
- A frame of all zeros or all ones gives a flagged block. So does one with every bit inverted, if the next frame arrives either intact or inverted.
- Bytes are refused exactly when their size is wrong, and a refusal changes nothing.
- `push` makes at most `max_sweeps` sweeps.

The calls on a sender, a receiver and a decoder always end. Neither they nor the encoder's can panic, unless memory runs out or a count reaches 2^63.

The proofs take the code's table of checks (`bch.signature`) as it is, and trust the compiler and std's claims. They don't rest on the code that locates errors, since each correction is checked before it's made.

## What's only tested
- **Errors are corrected.** A decoder that corrected nothing would pass every proof. The tests check that the code is a BCH code, locate all 179 million patterns of up to three errors in a row, and send gigabytes down noisy fibers. They also compare the codec with a slow one in plain/.
- **The bytes that you receive from a stream are the bytes that you sent.** A receiver that raised only alarms would pass every proof. The proofs don't cover writing the frames' parity, markers and end, finding those again, or handing you each block of the feed that you named.
- **Both kinds of receiver flag trouble and recover.** That covers lost and repeated frames, noise on top of stuck or inverted ones, slips, other feeds, and whatever came before a stream.
- **A stream's alarms and its end are the right ones,** and a slip doesn't lose the end while one of its 512 copies is undamaged.
- **The simulated fiber works,** and so do this page's examples.

NOTES.md has the finer rules, and AGENTS.md is a map of the source.
