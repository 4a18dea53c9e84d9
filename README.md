# staircase

Forward error correction for a live feed that can't be sent again. For 6.7% more bytes, it cleans a fiber that flips up to about 1 bit in 210, and hands each block over after a fixed delay.

The feed is cut into blocks of 512 by 512 bits. Each row, together with a column of the block before, is a BCH codeword that can correct three errors, so every bit is in two codewords. The decoder sweeps a window of recent blocks, and visits a row again only when a correction has touched it.

The bare encoder and decoder work on whole frames. If your fiber hands you bytes, use [a stream](#streams), which also finds the frames, numbers the blocks and names the feed.

## Using it
Add the package with `stet add PATH broadcast/staircase`.

```stet
import broadcast/staircase { Decoder, Encoder, Released, payload_size }
import broadcast/staircase/fiber { Fiber }

fn play(block: Released) {
  match block.payload {
    :clean(bytes) => Console.print("{bytes[0]}: {block.statistics.corrected_bits} bits corrected")
    :flagged(_) => Console.print("block {block.index} may be damaged")
  }
}

fn main() {
  var encoder = Encoder.new(), fiber = Fiber.new(0.004), decoder = Decoder.new(delay: 6)
  for n in 0..10 {
    var frame = encoder.encode(List.filled(payload_size, u8(n)))
    _ = fiber.carry(edit frame)
    if decoder.push(frame) is some(block) { play(block) }
  }

  for block in decoder.finish(encoder.finish()) { play(block) }
}
```

| Call | What it does |
|-|-|
| `encoder.encode(payload)` | Turns 30,720 bytes (`payload_size`) into a frame of 32,768 (`frame_size`). |
| `encoder.finish()` | Returns the closing frame, which protects the last block. |
| `Decoder.new(delay: 6, max_sweeps: 8)` | Sets how many frames a block waits, and the most sweeps for each frame. The decoder needs about 40 KB for each frame of delay. Delays under 6 correct less. |
| `decoder.push(frame)` | Returns the block that arrived `delay` frames earlier, once there is one. |
| `decoder.finish(closing_frame)` | Returns the blocks that are still held. |
| `decoder.abandon()` | Does the same for a feed that broke off, and flags the last block. |
| `fiber.carry(edit bytes)` | Flips bits at random, to simulate a fiber. |

A released block has its `index`, its `payload`, which is `:clean` or `:flagged`, and `statistics`: `corrected_bits`, `unresolved_rows`, `unresolved_columns`, `rejected_corrections` and `rows_decoded`. Bytes of the wrong size fail with `WrongSize`, and change nothing.

With these calls, the caller pads the last payload, and finds where frames begin. code/layout.stet and code/bch.stet describe the format.

**A flag is cautious.** Neighboring blocks share checks, so a frame that's wiped out also flags about two blocks on each side, and more when the fiber is near its limit. One dark frame flags about 7 blocks in all at an error rate of 0.004, and about 20 at 0.0048.

**An outage is flagged.** A frame that's lost to a fiber stuck at zeros or ones gives a flagged block, on time, with or without noise on top, and during silence too. Payloads that really are all zeros or all ones come out clean.

**Swapped polarity is flagged.** A frame that arrives with every bit inverted gives a flagged block, on time, with or without noise on top, and for a receiver that never sees an upright frame too. The decoder doesn't turn such frames back, but recovers when the polarity is put right. Payloads that really are the inverses of others come out clean.

**A lost or repeated frame is flagged.** Wherever a frame isn't the one that was sent after the frame before it, the blocks on both sides of that join are flagged, and the decoder then recovers. That goes for padded, steady and silent payloads too, with or without noise, since the parity changes from frame to frame even if the payloads don't.

**Clean means that every check passed,** and not that the bytes are surely yours. These can still get past as clean:
- **Well-formed frames in the wrong place.** A frame carries no number and doesn't name its feed. So a stretch of another feed, or a replay of this one, is flagged only around the joins.
- **A join that skips or goes back an exact multiple of 2,046 frames,** which is 67 MB. The parity's own pattern comes round in that time, so only the payloads can show such a join. If they're padded, steady or silent, it may raise no flag, and the block before it may be given the bytes of the one that it stands in for. Tuning in that far into such a feed may raise no flag either.
- **A join to the same place in another feed,** or a multiple of 2,046 frames from it, if the two feeds' payloads are nearly alike. Every feed has the same pattern, so this can do the same harm.
- **Payloads that were worked out to cancel that pattern.** They can hide any join, even a repeated frame.
- **Errors that come near other codewords,** which the decoder then completes. Thirty can be enough, with five in each of six rows, in just the right places.
- **Noise that turns a stuck frame into a well-formed one.** That takes payloads that were worked out to bring a frame within a few bits of a stuck one, and then noise on just those bits.
- **An inverted frame that can't be compared with either neighbor,** as when a receiver tunes in at it and the next is lost, or when noise hits nearly all of their codewords. That takes payloads that were worked out to hide it.
- **Tampering.** Anyone can make frames that pass.

demo/main.stet sends a song competition's final down a fiber that drops out. Build it with `stet build demo/main.stet -o tmp/demo`, and run `tmp/demo`.

## Streams
```stet
import broadcast/staircase/fiber { Fiber }
import broadcast/staircase/stream { Receiver, Report, Sender }

fn play(report: Report) {
  match report {
    :block(block) => Console.print("block {block.number}: {block.bytes.size} bytes")
    :alarm(reason) => Console.print("switch to the backup: {reason}")
    :end(length) => Console.print("the end, after {length} bytes")
  }
}

fn main() {
  var sender = Sender.new(7), fiber = Fiber.new(0.003), receiver = Receiver.new(7)
  for n in 0..200 {
    var bytes = sender.send(List.filled(1316, u8(n)))
    _ = fiber.carry(edit bytes)
    for report in receiver.push(bytes) { play(report) }
  }

  for report in receiver.push(sender.finish()) { play(report) }
}
```

| Call | What it does |
|-|-|
| `Sender.new(name)` | Starts a feed with a 32-bit name. Give each broadcast its own. |
| `sender.send(bytes)` | Takes any number of bytes. Returns a frame of 32,832 (`stream.frame_size`) for each block of 30,696 (`stream.block_size`) that they fill. |
| `sender.flush()` | Returns a frame that carries any waiting bytes as a short block, or nothing if there are none. See [flushing](#flushing-a-slow-feed). |
| `sender.finish()` | Returns a frame for any bytes that are left, and one that ends the feed. It uses the sender up. |
| `Receiver.new(name, delay: 6, max_sweeps: 8)` | Follows that feed, from any byte. The settings are the decoder's. |
| `receiver.push(bytes)` | Takes any number of bytes, and returns the reports that they bring. |
| `receiver.abandon()` | Returns the reports that are still held, for a feed whose end never came. |

| Report | What it means |
|-|-|
| `:block(block)` | A clean block, with its `number`, `bytes` and `statistics`. `missed` counts the blocks, short or full, since the last clean one, or since the feed's start. |
| `:alarm(:flagged(statistics))` | A block was too damaged to trust. |
| `:alarm(:no_frames)` | A frame's worth of bytes held no frame. |
| `:alarm(:other_feed(name))` | A block or an end was another feed's. |
| `:alarm(:turn_passed)` | A block or an end came after a later block, or an end had fewer bytes than the clean blocks. |
| `:end(length)` | The feed ended, and had this many bytes. Nothing more is reported. |

How the bytes are cut into pieces changes nothing. On a sound link, heard from its start, block n comes out with the last byte of frame n + delay, and the rest with the stream's last byte. stream/format.stet describes the format.

**The receiver can be on first.** A stream that's heard from its first byte gives the same clean blocks, at the same bytes of the stream, after darkness, noise, or all or part of a feed with another name. The alarms for those earlier bytes come ahead of block 0. This rests on the first frame's marker, which a burst can wipe out. Noise at the code's limit hides about one in 4 billion.

**Trouble is never silent.** After the first `delay` frames' worth of bytes, each frame's worth brings a report. The receiver has no clock, so if the bytes stop coming, that's for you to notice.

**A mishap costs a few blocks.** Bytes may be dropped, added, repeated, stuck, inverted or replaced by another feed's. At the default settings and error rates up to 0.003, that ordinarily costs at most 4 blocks before the frames that it touches, and 8 after. Of 40,000 random mishaps at 0.003, four cost 4 before, and none cost more than that, or more than 3 after. Blocks are scrambled, so silence and recordings of streams fare like any other feed. A slip of part of a byte raises alarms until the fiber slips back.

**A slip doesn't lose the end.** The end's frame has 512 copies of it. Wherever bytes were added or dropped, one undamaged copy is enough. The end is reported once a whole frame's worth of it has come, after the blocks that were held.

**These can still fool a stream:**
- **Another feed with the same name.** Its blocks come out as yours, and its end ends your feed, unless their turn has passed. If it's ahead of yours, your blocks' turns count as passed until they catch up.
- **Errors that fool the code,** if the block also passes its 32-bit checksum, as about one in 4 billion would.
- **A feed that was worked out to undo the scrambling.** Its frames can show false markers and ends. They do no harm on a sound link that's heard from its start, with nothing before it. But after a mishap or earlier bytes, they can keep the receiver out of step, or end the feed early.
- **Slips that happen to leave every marker in its place,** with what's left of the end behind a block's marker, and another frame straight after. That passes for a damaged block, so it raises an alarm, but the end may be lost.
- **Tampering.** Anyone can make a stream that passes.

**Speed.** Build the benchmark with `stet build bench/stream.stet -o tmp/stream`, and run `tmp/stream 100000`. At best, a block takes this many microseconds, beside the bare calls on the same machine:

| Fiber's bit error rate | Sending | Bare encoding | Receiving | Bare decoding | Receiving, Gbit/s |
|-|-:|-:|-:|-:|-:|
| 0 | 4.2 | 1.9 | 4.0 | 2.2 | 62 |
| 0.003 | 4.1 | 1.7 | 7.2 | 5.3 | 34 |
| 0.0046 | 4.1 | 1.8 | 10.5 | 9.5 | 23 |

That's in pieces of a frame, and pieces of 1,316 bytes are about as fast. Each call costs about 10 ns, so pieces under about 100 bytes make receiving at 0.003 less than half as fast as the bare decoder. Searching through an outage takes about 20 microseconds for each frame's worth. A program with both ends stays at about 1 MB through 10 GB of feed, outage or slips. As the end arrives, the receiver briefly holds a second copy of its decoder.

### Flushing a slow feed
At 256 kbit/s, a block takes nearly a second to fill. To send it sooner, flush, at any time and as often as you like. Here each 20 ms of sound is 640 bytes:

```stet
import broadcast/staircase/stream { Receiver, Sender }

fn main() {
  var sender = Sender.new(7), receiver = Receiver.new(7)
  for n in 0..50 {
    // `send` returns frames too, if a block fills, and those go first.
    frames = sender.send(List.filled(640, u8(n))) + sender.flush()
    for report in receiver.push(frames) {
      if report is :block(block) { Console.print("block {block.number}: {block.bytes.size} bytes") }
    }
  }

  // Blocks 44 to 49 are still in the receiver, waiting for later frames.
  Console.print("{receiver.push(sender.finish()).size} more reports")
}
```

The short block takes the next number, and your next byte begins a new block. The receiver reports it like any other, with just your bytes. So in a flushed feed, a block's number doesn't tell you how many bytes came before it.

**A short block costs a whole frame.** Each takes 32,832 bytes on the fiber, and about as long to send and receive as a full one. Flushing every 20 ms takes 13.1 Mbit/s, which is 51 times this feed's own rate. In return, a word comes out within 140 ms at the default delay, where it took about 6 seconds.

**During a pause, the last blocks wait.** The delay is counted in frames, so the last `delay` blocks stay in the receiver until later frames arrive, however long that takes. Flushing again doesn't bring them out, since it sends nothing. Keep giving and flushing bytes, such as silence, or finish the feed.

## How well it does
Build the benchmark with `stet build bench/main.stet -o tmp/bench`. These are from `tmp/bench 100000`, which sends 3 GB down each fiber, on one core of a Xeon with AVX-512. Encoding ran at 150 Gbit/s of payload. Each speed is the best of three runs, since a busy neighbor on a shared machine can nearly halve it. With AVX2 alone, both ends take two to three times as long.

| Fiber's bit error rate | Blocks flagged | Wrong bits that came out | Decoding, Gbit/s |
|-|-:|-:|-:|
| 0 | 0 | 0 | 140 |
| 0.001 | 0 | 0 | 59 |
| 0.004 | 0 | 0 | 38 |
| 0.0046 | 0 | 0 | 25 |
| 0.0048 | 0 | 0 | 25 |
| 0.005 | 96,411 | 71 million | 21 |

No wrong block came out as clean.

bench/three_fibers.stet is the load that the package is tuned for. It sends 6 GB down each of three fibers in about 8 seconds, with 1 MB of memory. At best, a block takes this many microseconds:

| Fiber's bit error rate | Encoding | The simulated fiber | Decoding |
|-|-:|-:|-:|
| 0.0001 | 1.5 | 0.3 | 2.1 |
| 0.003 | 1.5 | 2.1 | 4.8 |
| 0.0046 | 1.6 | 3.0 | 8.1 |

The speeds in both tables are from an earlier version. Decoding a noisy fiber now takes about 8% longer, and one with no errors about 4%.

A large `max_sweeps` costs little, since sweeps stop once they no longer help. A large `delay` costs time, since each sweep looks through every block that's held: at a delay of 10,000, `finish` takes about a second. Past the code's limit, it also takes up to 160 KB for each frame of delay.

## What's proved
For the bare encoder and decoder, these hold for any frames, however damaged, at any delay and sweep limit. The laws about whole feeds are in proved.stet, and `Departure.explains` in code/history.stet says just what a released block holds.
- **Any payload comes out clean and exact over a fiber with no errors,** in a feed that's ended by `finish`.
- **Every bit is in a row's and a column's codeword.** Each frame carries its payload, and each of its rows makes a codeword with a column of the frame before. The closing frame's own bits have only their rows.
- **Blocks come out once each and in order.** Block n is released by the push of frame n + delay, and `finish` or `abandon` releases the rest.
- **Block n holds frame n's payload,** with just the bits flipped that the decoder's corrections come to. `corrected_bits` is how many of the frame's bits those are. This doesn't say that the corrections are the right ones.
- **The stored checks always match the current bits,** for every block that's held, including a closing frame.
- **A released block is never revised.** No correction changes any of its bits, and the next block is checked against them as they left.
- **A block is clean exactly when all of these hold,** whether it comes from `push`, `finish` or `abandon`:
  - All its rows and columns are in codewords as it leaves.
  - Another frame followed it.
  - Its frame doesn't look stuck: it differed from all zeros, and from all ones, in more than twice its `corrected_bits`.
  - Neither its frame nor the next looks inverted: each arrived with at most six rows whose checks are an inverted frame's.
- **`unresolved_rows` and `unresolved_columns` are exact,** except that one or both are 512 if any of those last three conditions fails.
- **A frame of all zeros or all ones gives a flagged block,** and no payload makes `encode` send one.
- **A frame that arrives with every bit inverted gives a flagged block,** whatever the payloads hold and wherever the receiver tuned in, if the next frame arrives inverted or upright. With noise on top, or a lost neighbor, the proof needs one neighboring frame that the receiver was given. Seven of the 512 codewords that the two share must have no other error. About 24 have none at an error rate of 0.003, and about 5 at 0.0046.
- **`encode`, `push` and the decoder's `finish` refuse exactly the wrong sizes,** and a refusal changes nothing.
- **`push`, `finish` and `abandon` always end, and neither the encoder nor the decoder panics,** unless memory runs out or a count reaches 2^63.
- **`push` makes no more than `max_sweeps` sweeps.** However high that is, it makes at most 16, plus 4,096 for each block that's held, counting the new one. That noisy feeds stop within 200 is only tested.

For a stream, these hold for any bytes, cut into any pieces. Its laws are in stream/proved.stet.
- **Clean blocks come out in rising order, never twice, and every block before the latest is either clean or counted as missed.** None is empty. Blocks that are lost after the latest clean one aren't counted.
- **Nothing is reported after the end,** or after the feed is abandoned. Abandoning reports no end.
- **After the first `delay` frames' worth of bytes, any frame's worth brings a report,** unless the feed is over.
- **A block that's packed into a payload unpacks to the same name, number and bytes.**
- **The check on each decoded block passes it only if it wasn't flagged and has the name that's looked for.** It gives the number and bytes that the payload holds.
- **The sender returns a frame as soon as each block is full,** and one more at the end, after one for any partly filled block. Each block's frame holds the feed's name, the next number and the next of your bytes.
- **Once a flush returns, every byte that you've given is in a frame that you've been handed.** It returns one frame if any bytes were waiting, and otherwise returns nothing and changes nothing.
- **The receiver holds at most `delay` blocks between calls,** and a frame and a marker of the fiber's bytes.
- **`send`, `flush`, `finish`, `push` and `abandon` always end, and don't panic,** unless memory runs out or a count reaches 2^63. So a feed can have 280 trillion blocks, short or full.

**It isn't proved that the bytes you receive from a stream are the bytes you sent.** These steps are only tested:
- The sender's frames have the right parity and markers, and its end has the right name, last block and length.
- The receiver finds those frames and the end, and gives them to the decoder.
- The receiver checks each block against the name that you gave it, and hands it to you unchanged.

In all these proofs, a codeword is a word whose bits' signatures cancel, by `bch.signature`. The proofs take that table as it is, so the code's strength isn't proved. They also take on trust std's claims, including those about vector instructions, and that the compiler works constants out rightly.

## What's checked on every call
**A correction cancels its row's check, and names no bit twice.** One that doesn't is dropped, and its row stays unresolved. So nothing that's proved rests on the code that locates errors. On a noisy fiber, this makes decoding about 4% slower.

## What's only tested
- **Errors are corrected.** A decoder that never corrected anything would pass every proof, and flag the blocks that had errors. All 179 million patterns of up to three errors in a row are located, singly and in a batch. The batch locator is given all 2^32 checks, and locates just those patterns. Bursts are drawn in any three rows, including rows that get wrongly corrected. A feed of 600 MB is sent down a noisy fiber.
- **The signatures are those of a BCH code.** Frames are unmasked and divided by the textbook generator polynomial.
- **Which rows are visited, and which corrections are held back.** So are the counts `rows_decoded` and `rejected_corrections`. plain/ has an encoder, a decoder and a fiber that go one bit at a time. Their frames, blocks, statistics and errors are compared with the real ones', with and without AVX-512. slow/every_check.stet, which the gate doesn't run, compares the two locators on every check.
- **An outage with noise on top is flagged, and the decoder recovers.** Outages are drawn with random places, lengths, delays and payloads.
- **Both blocks at a join are flagged, no block near it is clean but wrong, and the decoder recovers.** Joins are drawn with random places, payloads, delays, sweep limits and noise. Every gap from 1 to 2,045 frames is tried in four padded, steady and silent feeds, with no noise and at 0.003. In silence, a join between any two of the 2,046 places leaves at least 16 rows that can't be corrected.
- **An inverted frame is flagged under heavier noise than the proof covers, and the decoder recovers.** Swaps are drawn with random places, lengths, delays, sweep limits and payloads, at error rates up to 0.0046.
- **A stream comes out whole and on time over a sound link, however it's cut.** That includes feeds that are flushed at drawn places, a feed that was worked out to forge markers and ends, one of 2,000 blocks at an error rate of 0.0046, and one of 4.6 GB at 0.003. A receiver that raised only alarms would pass every proof.
- **What came before a stream changes none of its clean blocks.** Stuck bytes, noise and parts of another feed are drawn, and another feed is cut at each byte around its markers.
- **A stream recovers from mishaps, its clean blocks are the sender's, and its end and alarms are the right ones.** Mishaps are drawn with random kinds, places and lengths, singly and several at once. A flushed feed is given a few fixed ones.
- **A slip doesn't lose the end.** Up to three slips are drawn around it, with its marker wiped out or not, and with all its copies or only one. A byte is added or dropped at each of its first 301 places, and the frame before is cut at each of its own.
- **A stream is received at least half as fast as bare frames,** at 0.003, in pieces of a frame or of 1,316 bytes.
- **This page's examples** are built and run by test/readme_examples.sh. slow/as_a_dependency.sh, which the gate doesn't run, also tries them in a project that has added the package.
- **The simulated fiber.** Nothing is proved of it, including that it doesn't panic.
