# Reviews

## 2027-01-08, at f046079
Two small bugs were found. In both, a slip loses a stream's end. No trial gave a panic, or a wrong block as clean, outside the gaps that README.md names.

### What was tried
All of it was run from a caller that isn't committed.
- **40,000 streams with a mishap each:** full, flushed and silent feeds, eight kinds of mishap, mostly near a marker or a frame's edge, at error rates up to 0.003, with delays and sweep limits from 1 to the largest Int. Every block, count of missed blocks and end was right, and the size of the pieces changed nothing. At the default settings, none cost more than 4 blocks before or 4 after.
- **The end:** the last block's frame cut to every length, tuning in at every byte of that frame, a byte added at each of the end's first 300 places, and wiped markers.
- **Feeds that meet:** one after another, a sender that restarts, and a feed that forges markers.
- **30,000 bare feeds,** with bursts and error rates up to 0.006, with and without AVX-512. All 128,337 clean blocks were exact, and so were their `corrected_bits`.
- **Extremes:** 1 GB in one call, the largest name, and the simulated fiber at rates from 0 to 1, on 0 bytes to 200 MB.

### Bugs
For both, a sender named 7 is given 306,960 bytes of 0, which is ten blocks, and finishes. The stream has 361,152 bytes, and the end's frame begins at byte 328,320. It's given to `Receiver.new(7)` with no noise. Random feeds do the same.

NOTES.md says: "An end can be read if any one of its frame's 512 rows has an undamaged copy, once a whole frame's worth of it has come."

1. **One added byte near the start of the end's frame loses the end.**
   - Input: add a 0 before byte 328,330, which is in the end's marker. Adding it before any byte from 3 to 91 of that frame does the same.
   - Right answer: `:end(306960)`, since all 512 copies are undamaged, and a whole frame's worth has come. The end is reported if the byte is added 99 bytes into the frame, or if the marker and the first row are wiped out.
   - What it did: `push` gave blocks 0 to 4, and no alarm or end. Blocks 5 to 8 stayed inside until `abandon`, which gave them and two alarms. If the fiber goes on with zeros, those blocks come out, and then only alarms. A byte that's dropped from the marker, with zeros after the stream, loses the end too.
2. **An end that arrives wholly undamaged is lost, if the frame before is cut to 62 or 63 bytes.**
   - Input: drop bytes 295,551 to 328,319, which leaves 63 bytes of frame 9. The end's frame and its marker are untouched.
   - Right answer: blocks 0 to 7, alarms and `:end(306960)`, as when 64 bytes are left. Every other length that was tried, from 0 to 32,831, gave the end.
   - What it did: `push` gave blocks 0 to 3, and no alarm or end. Blocks 4 to 7 stayed inside until `abandon`. If the fiber goes on with zeros, the end still never comes.

### For the owner to decide
README.md or NOTES.md names each of these gaps, or the rule behind it. Each was seen, and could hurt a user.
- **A sender that restarts under the same name is spliced in.** After 12 frames of one feed, a new feed 7 gave 12 alarms, and then its blocks 11 to 29 came out as the first feed's, with none missed. An empty feed 7 that comes first ends the receiver with `:end(0)`, and the real feed then brings no report at all.
- **A receiver that hears anything before the sender starts loses the first block.** One stray byte is enough, with no noise. It raises alarms, which tell the crew to switch to the backup. A feed of one block is lost whole.
- **A link that fills the time between frames loses everything.** With 100 zero bytes after each frame of a flushed feed, there were only alarms, and then the end. Flushing leaves the fiber idle between frames, so the link must hand over nothing then.
- **A short delay corrects far less,** which matters to anyone who lowers it to cut a flushed feed's wait. README.md says only "less". At a delay of 1, 8% of blocks were lost at an error rate of 0.0005, 61% at 0.001, and all at 0.002. At a delay of 2, 25% were lost at 0.003.
- **The last block is lost on a fiber that otherwise cleans.** Of 10,000 short streams, 11 raised an alarm at 0.003, 30 at 0.004, and 69 at 0.0046.
- **Blocks that are lost just before the end aren't counted.** With the last three blocks' frames dropped, four blocks were lost, with one alarm. If only the end's frame arrives, there's no alarm, and only the end's length shows the loss.
- **A very large delay takes quadratic time.** With a delay above the feed's length, 8,000 frames took 3 s and 32,000 took 96 s. At the default delay, those 32,000 took 1 s.
- **A feed that forges markers can keep the receiver out of step.** After 5,000 bytes were dropped from frame 8, none of blocks 7 to 19 came out. It raised alarms.
- **The bare decoder gives wrong data as clean.** It did for another feed after a join, under the wrong indexes after a dropped frame, for thirty errors in the right places, and with no flag at all for a link that froze on one frame during opening silence.
