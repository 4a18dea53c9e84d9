# Notes

## Open questions
- SPEC.md gives no sizes. Blocks are 512 by 512 bits and a row's code corrects three errors, which is close to the code that optical networks use (ITU-T G.709.2), but doesn't interoperate with it.
- SPEC.md doesn't say which checks flag a block. Both its rows and its columns do, so a block whose own bits are right can be flagged for a neighbor's errors.

## Rules that must always hold
1. What I send is what comes out, unless the fiber's noise is more than the code can correct.
2. Every bit of my feed is protected by a row and by a column.
3. Blocks come out once each and in order, a fixed number of blocks after they went in.
4. A block that has come out is never revised: a correction that points into it is rejected.
5. The decoder's stored checks always match the bits that it holds.
6. A block that comes out with an unresolved check is flagged.

## Other rules
- A correction that points partly into a released block is rejected whole. So a block that left with errors also flags the next one.
- A correction of three bits is held back if the crossing check of any of them is resolved, since the row probably has five errors or more.
- Rows that are still waiting at the sweep limit are visited with the next frame.
- A receiver may tune in at any frame. Its indexes count from there, and its first few blocks are flagged.
- A frame that never arrives isn't noticed as missing: later indexes are one lower, and the blocks around the gap are flagged.
- The closing frame's parity has only its rows to protect it. At an error rate of 0.004, that flags the last block of about one feed in 250.
- After `finish` or `abandon`, the encoder or decoder starts a new feed, from index 0.
- `corrected_bits` counts parity bits too, and leaves out a correction that was undone.
