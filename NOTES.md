# Notes

## Open questions
None.

## Rules that must always hold
1. What I send is what comes out, unless the fiber's noise is more than the code can correct.
2. Every bit of my feed is protected by a row and by a column.
3. Blocks come out once each and in order, a fixed number of blocks after they went in.
4. A block that has come out is never revised: a correction that points into it is rejected.
5. The decoder's stored checks always match the bits that it holds.
6. A block that comes out with an unresolved check is flagged.
7. A fiber that's stuck at zeros or at ones never gives me a clean block.
8. Whatever my payload holds, it comes out clean and exact over a fiber with no errors.
9. A fiber that inverts every bit never gives me a clean block from a frame that it inverted.

## Other rules
- Frames needn't interoperate with ITU-T G.709.2, whose code is similar.
- A block is flagged by its rows or by its columns, so one whose own bits are right can be flagged for a neighbor's errors.
- A block is flagged, with all 512 rows counted as unresolved, if its frame arrived no further from all zeros or all ones than twice its `corrected_bits`. It takes specially worked-out payloads to send a frame that near, and on a noisy fiber it's flagged even if it was corrected, since it can't be told from an outage.
- If seven or more of a frame's rows arrive with the checks that inversion gives, all 512 count as unresolved, and so do the columns of the block before. Both blocks are flagged, whatever is corrected. A burst that inverts whole rows or columns, and can be corrected, gives at most six.
- A correction that points partly into a released block is rejected whole. So a block that left with errors also flags the next one.
- A correction of three bits is held back if the crossing check of any of them is resolved, since the row probably has five errors or more. But a row that has been corrected may be wrong itself, so after each correction of its own it holds back only one.
- A frame's sweeps stop at the sweep limit, or once a round of eight leaves no fewer checks unresolved than the round before. Rows that are still waiting are visited with the next frame.
- A receiver may tune in at any frame. Its indexes count from there, and its first few blocks are flagged, unless the feed has been silent from its start.
- A frame that never arrives isn't noticed as missing: later indexes are one lower, and the blocks around the gap are flagged, unless the frames there repeat, as in a feed that has been silent from its start.
- The closing frame's parity has only its rows to protect it. At an error rate of 0.004, that flags the last block of about one feed in 250.
- After `finish` or `abandon`, the encoder or decoder starts a new feed, from index 0.
- `corrected_bits` counts parity bits too, and leaves out a correction that was undone.
- The blank block before a feed counts as released, so block 0 can have `rejected_corrections`.
