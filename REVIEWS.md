# Reviews

## 2027-01-08, at f046079
Two small bugs were found. In both, a slip loses a stream's end. No trial gave a panic, or a wrong block as clean, outside the gaps that README.md names.

### What was tried
All of it was run from a caller that isn't committed.
- **40,000 streams with a mishap each:** full, flushed and silent feeds, eight kinds of mishap, mostly near a marker or a frame's edge, at error rates up to 0.003, with delays and sweep limits from 1 to the largest Int. Every block, count of missed blocks and end was right, and the size of the pieces changed nothing. At the default settings, none cost more than 4 blocks before or 4 after.
- **The end:** the last block's frame cut to every length, tuning in at every byte of that frame, a byte added at each of the end's first 300 places, and wiped markers.
- **Feeds that meet:** one after another, a sender that restarts, and a feed that forges markers.
- **30,000 bare feeds,** with bursts and error rates up to 0.006, with and without AVX-512. All 128,337 clean blocks were exact, and so were their `corrected_bits`.
- **Extremes:** 1 GB in one call, the largest name, and the simulated fiber at rates from 0 to 1, on 0 bytes to 200 MB.

### Bugs
For both, a sender named 7 is given 306,960 bytes of 0, which is ten blocks, and finishes. The stream has 361,152 bytes, and the end's frame begins at byte 328,320. It's given to `Receiver.new(7)` with no noise. Random feeds do the same.

NOTES.md says: "An end can be read if any one of its frame's 512 rows has an undamaged copy, once a whole frame's worth of it has come."

1. **One added byte near the start of the end's frame loses the end.**
   - Input: add a 0 before byte 328,330, which is in the end's marker. Adding it before any byte from 3 to 91 of that frame does the same.
   - Right answer: `:end(306960)`, since all 512 copies are undamaged, and a whole frame's worth has come. The end is reported if the byte is added 99 bytes into the frame, or if the marker and the first row are wiped out.
   - What it did: `push` gave blocks 0 to 4, and no alarm or end. Blocks 5 to 8 stayed inside until `abandon`, which gave them and two alarms. If the fiber goes on with zeros, those blocks come out, and then only alarms. A byte that's dropped from the marker, with zeros after the stream, loses the end too.
2. **An end that arrives wholly undamaged is lost, if the frame before is cut to 62 or 63 bytes.**
   - Input: drop bytes 295,551 to 328,319, which leaves 63 bytes of frame 9. The end's frame and its marker are untouched.
   - Right answer: blocks 0 to 7, alarms and `:end(306960)`, as when 64 bytes are left. Every other length that was tried, from 0 to 32,831, gave the end.
   - What it did: `push` gave blocks 0 to 3, and no alarm or end. Blocks 4 to 7 stayed inside until `abandon`. If the fiber goes on with zeros, the end still never comes.

### For the owner to decide
README.md or NOTES.md names each of these gaps, or the rule behind it. Each was seen, and could hurt a user.
- **A sender that restarts under the same name is spliced in.** After 12 frames of one feed, a new feed 7 gave 12 alarms, and then its blocks 11 to 29 came out as the first feed's, with none missed. An empty feed 7 that comes first ends the receiver with `:end(0)`, and the real feed then brings no report at all.
- **A receiver that hears anything before the sender starts loses the first block.** One stray byte is enough, with no noise. It raises alarms, which tell the crew to switch to the backup. A feed of one block is lost whole.
- **A link that fills the time between frames loses everything.** With 100 zero bytes after each frame of a flushed feed, there were only alarms, and then the end. Flushing leaves the fiber idle between frames, so the link must hand over nothing then.
- **A short delay corrects far less,** which matters to anyone who lowers it to cut a flushed feed's wait. README.md says only "less". At a delay of 1, 8% of blocks were lost at an error rate of 0.0005, 61% at 0.001, and all at 0.002. At a delay of 2, 25% were lost at 0.003.
- **The last block is lost on a fiber that otherwise cleans.** Of 10,000 short streams, 11 raised an alarm at 0.003, 30 at 0.004, and 69 at 0.0046.
- **Blocks that are lost just before the end aren't counted.** With the last three blocks' frames dropped, four blocks were lost, with one alarm. If only the end's frame arrives, there's no alarm, and only the end's length shows the loss.
- **A very large delay takes quadratic time.** With a delay above the feed's length, 8,000 frames took 3 s and 32,000 took 96 s. At the default delay, those 32,000 took 1 s.
- **A feed that forges markers can keep the receiver out of step.** After 5,000 bytes were dropped from frame 8, none of blocks 7 to 19 came out. It raised alarms.
- **The bare decoder gives wrong data as clean.** It did for another feed after a join, under the wrong indexes after a dropped frame, for thirty errors in the right places, and with no flag at all for a link that froze on one frame during opening silence.

## 2027-01-08, a second review, at bdeb13e
Two bugs were found, both in the bare decoder. When payloads are mostly padding, or steady, a dropped or repeated frame can make it change a block that arrived undamaged, and release it as clean with no flag anywhere. No stream gave a wrong block, and nothing panicked. The code hasn't changed since the first review, so that one's two bugs are still open.

### What was tried
All of it was run from callers that aren't committed.
- **100,000 bare feeds with ten kinds of payload,** such as padded messages, counters, clicks in silence and steady tones. Frames were dropped, repeated or swapped, or went stuck or inverted partway through. Only the first three gave a wrong block as clean.
- **400,000 bursts that the code should correct,** in feeds of one to four blocks: up to 129 bytes, often across two frames, or three columns. All were corrected.
- **5,000 streams with 44,409 packets lost, doubled or swapped,** at packet sizes from 64 to 65,536 bytes and error rates up to 0.003. Every clean block, count of missed blocks and end was right. The last block aside, none was lost more than 3 frames from a mishap.
- **Settings:** delays from 3 to 100 against sweep limits from 1 to a million, with a dark frame. More of either never did noticeably worse. At the defaults, 2 million blocks at 1 error in 210 all came out clean. Memory at a delay of 2,000 was about as README.md says.
- **As a dependency:** slow/as_a_dependency.sh passes. A caller gave the same results when built plainly, with `--dev`, `--min` or `--no-avx512`, and as JavaScript. It also builds for aarch64 and Wasm, where it wasn't run.

### Bugs
Both use `Encoder.new()` and `Decoder.new()`, with 20 payloads and then the closing frame, and no noise. An error rate of 0.003 gives the same wrong blocks.

1. **A dropped frame raises no flag, and the block before it comes out clean with the lost block's bytes.**
   - Input: payload n is the text `Points: n`, for n from 0 to 19, padded with zeros. All 21 frames differ. Leave out frame 10.
   - Right answer: block 9 is either flagged or holds `Points: 9`, and the gap is flagged. NOTES.md says that when a frame never arrives, "the blocks around the gap are flagged, unless the frames there repeat", and these don't.
   - What it did: all 19 blocks were clean. Block 9, whose frame arrived undamaged, held `Points: 10`, with 18 `corrected_bits`. Leaving out frames 10 to 14 raised no flag either, and block 9 held `Points: 14`.
   - A replay does the same, though README.md says that it's flagged around the joins. Frames 0 to 11 and then 5 to 19 gave no flag, and block 11 held `Points: 4`.
   - It depends on the payloads. With `Song n`, the gap was flagged.
2. **A repeated frame makes up bytes that were never sent, and they come out clean.**
   - Input: every payload is zeros, except that byte 180 of payload 0 is 1. Give frame 7 again in place of frame 8. Those two frames differ.
   - Right answer: blocks 7 and 8 are flagged, or are all zeros. README.md lets a repeated frame get past only "if the encoder could have repeated that frame too", and here it couldn't. README.md does warn of errors "in just the right places", but this takes no errors, and no payloads that were worked out.
   - What it did: no block was flagged. Block 7, whose frame arrived undamaged, had 2 bytes that weren't 0, at 0 and 30,600. Block 8 had 12.
   - It isn't rare. Over each row for that one bit, and each of frames 5 to 23 replaced by the one before, 956 of 9,728 feeds gave made-up bytes as clean. With one random payload sent over and over, like a test tone, 111 of 66,728 did.
   - With the payloads of bug 1, giving frame 9 again in place of frame 10 raised no flag, and block 9 held `Points: 8`.

### For the owner to decide
These were seen too, and the first review doesn't list them.
- **A short block holds a whole frame's memory.** Keeping the `bytes` of an hour's commentary, flushed every 20 ms, took 5.8 GB for 115 MB of feed. README.md gives a short block's cost on the fiber, but not this.
- **Abandoning a stream always loses its last block,** even one that was flushed and arrived undamaged. It loses the last 2 or 3 at an error rate of 0.003, and 3 to 5 at 0.0046. So if a sender dies after a flush, its last words never come out. README.md warns only of the bare decoder's last block.
- **One bad byte in the end's frame can lose the last block,** on a fiber with no other errors. Inverting any one of that frame's 2,048 parity bytes did, and so did inverting 129 bytes anywhere in it. In a block's frame, both were always corrected.
- **A large delay is far slower just past the code's limit.** At a delay of 10,000, a feed of 10,000 blocks took 3 s at an error rate of 0.003, and 307 s at 0.0052. At that rate, a delay of 100 was 11 times slower than the default.
