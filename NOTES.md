# Notes

## Rules that must always hold
1. What I send is what comes out, unless the fiber's noise is more than the code can correct.
2. Over a fiber with no errors, my feed comes out whole, clean and exact, whatever it holds. A stream does so whatever the receiver heard first, short of a forgery or a feed with its name.
3. Every bit of my feed is protected by a row and by a column.
4. Blocks come out once each and in order, a fixed number of frames after they went in. In a stream, every block before the latest clean one is either clean or counted as missed.
5. A block that has come out is never revised: a correction that points into it is rejected.
6. The decoder's stored checks always match the bits that it holds.
7. A block that comes out with an unresolved check is flagged.
8. A frame that's stuck at zeros or at ones, or has every bit inverted, never gives me a clean block.
9. Within README.md's limits, a dropped or repeated frame never gives me a clean block that differs from its frame's payload.
10. Short of tampering, or errors that fool the code itself, a stream's clean block is what I sent under that number in the feed that I named.
11. Once a flush returns, every byte that I've given is in a frame that I've been handed. A feed that I never flush comes out in full blocks, but for its last.
12. A slip never loses an end that can be read.

## Other rules
- Frames needn't interoperate with ITU-T G.709.2, whose code is similar.
- A block is flagged by its rows or by its columns, so one whose own bits are right can be flagged for a neighbor's errors.
- A block is flagged, with all 512 rows counted as unresolved, if its frame arrived no further from all zeros or all ones than twice its `corrected_bits`. It takes specially worked-out payloads to send a frame that near, and on a noisy fiber it's flagged even if it was corrected, since it can't be told from an outage.
- If seven or more of a frame's rows arrive with the checks that inversion gives, all 512 count as unresolved, and so do the columns of the block before. Both blocks are flagged, whatever is corrected. A burst that inverts whole rows or columns, and can be corrected, gives at most six.
- A correction that points partly into a released block is rejected whole. So a block that left with errors also flags the next one.
- A correction of three bits is held back if the crossing check of any of them is resolved, since the row probably has five errors or more. But a row that has been corrected may be wrong itself, so after each correction of its own it holds back only one.
- A frame's sweeps stop at the sweep limit, or once a round of eight leaves no fewer checks unresolved than the round before. Rows that are still waiting are visited with the next frame.
- A bare decoder may tune in at any frame. Its indexes count from there, and its first few blocks are flagged, as after any join.
- A bare decoder's indexes count the frames that arrive, so they're one lower after a frame that never does. It flags the gap, but can't tell how long it was.
- The closing frame's parity has only its rows to protect it. At an error rate of 0.004, that flags the last block of about one feed in 250.
- After `finish` or `abandon`, the encoder or decoder starts a new feed, from index 0.
- `corrected_bits` counts parity bits too, and leaves out a correction that was undone.
- The lead-in, a block before the feed that's never sent, counts as released, so block 0 can have `rejected_corrections`.

A stream has these too:
- An alarm waits its turn behind the blocks that are held, so it comes `delay` frames after the bytes that caused it.
- A feed's start is known by its first frame's marker. If that's wiped out, any earlier bytes are a mishap like any other, and cost the first few blocks.
- A frame whose marker is wiped out is still decoded, if it's in step with the frame before. If its block isn't clean, the alarm is for no frames found.
- A block that passes the code but not its checksum raises the alarm for a flagged block, with no unresolved checks in its statistics.
- Another feed is named once one of its blocks is clean, or by its end, if that's in step. Its blocks around a join are reported as flagged.
- An end can be read if any one of its frame's 512 rows has an undamaged copy, wherever bytes were added or dropped. It's reported once a whole frame's worth of it has come. If bytes were lost ahead of the first such copy, that may be sooner: when the rest of its frame has come.
- An end that's out of step can't protect the last block, so that block is flagged, as when a feed is abandoned.
- An end with my feed's name counts only if it covers every clean block: none comes after the end's last block or is a longer one of that number, and their bytes add up to no more than its length. Any other raises the alarm for a turn that has passed, if it's in step. Missed blocks aren't in that sum, since they may have been short.
- Blocks that are lost just before the end aren't counted as missed, since no clean block follows them. The end's length shows how many bytes are missing in all.
- `missed` counts blocks, short or full. So after a gap in a flushed feed, I can't tell how many bytes were lost there.
- Abandoning a feed drops a frame that has only partly arrived. The receiver then reports nothing more, as after the end.
