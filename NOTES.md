# Notes

## Rules that must always hold
1. What I send is what comes out, unless the fiber's noise is more than the code can correct.
2. Over a fiber with no errors, my feed comes out whole, clean and exact, whatever it holds. A stream does so whatever the receiver heard first, short of a forgery or a feed with its name.
3. Every bit of my feed is protected by a row and by a column.
4. Blocks come out once each and in order, a fixed number of frames after they went in. In a stream, every block before the latest clean one is either clean or counted as missed.
5. A block that has come out is never revised: a correction that points into it is rejected.
6. The decoder's stored checks always match the bits that it holds.
7. A block that comes out with an unresolved check is flagged.
8. A frame that's stuck at zeros or at ones, or has every bit inverted, never gives me a clean block.
9. Within README.md's limits, a dropped or repeated frame never gives me a clean block that differs from its frame's payload.
10. Short of tampering, or errors that fool the code itself, a stream's clean block is what I sent under that number in the feed that I named.
11. Once a flush returns, every byte that I've given is in a frame that I've been handed. A feed that I never flush comes out in full blocks, but for its last.
12. A slip never loses an end that can be read.

## Other rules
- Frames needn't interoperate with ITU-T G.709.2, whose code is similar.
- A block is flagged by its rows or by its columns, so one whose own bits are right can be flagged for a neighbor's errors.
- A frame looks stuck if it arrived no further from all zeros or all ones than twice its `corrected_bits`. All 512 rows then count as unresolved, even if it was corrected. Only specially worked-out payloads send a frame that near.
- A frame looks inverted if seven or more of its rows arrive with the checks that inversion gives. All 512 then count as unresolved, and so do the columns of the block before. A burst that can be corrected gives at most six. Inverted frames aren't turned back.
- A block that no frame follows has 512 unresolved columns.
- A correction that points partly into a released block is rejected whole. So a block that left with errors also flags the next one.
- A correction of three bits is held back if the crossing check of any of them is resolved, since the row probably has five errors or more. But a row that has been corrected may be wrong itself, so after each correction of its own it holds back only one.
- A frame's sweeps stop at the sweep limit, or once a round of eight leaves no fewer checks unresolved than the round before. So a high limit costs little. Rows that are still waiting are visited with the next frame.
- A bare decoder may tune in at any frame. Its indexes count from there, and its first few blocks are flagged.
- A bare decoder's indexes count the frames that arrive, so they're one lower after a frame that never does. It flags the blocks on both sides of the gap, but can't tell how long it was.
- After `finish` or `abandon`, the encoder or decoder starts a new feed, from index 0.
- `corrected_bits` counts parity bits too, and leaves out a correction that was undone.
- The lead-in, a block before the feed that's never sent, counts as released, so block 0 can have `rejected_corrections`.

A stream has these too:
- How the bytes are cut into pieces changes nothing that's sent or reported.
- An alarm waits its turn behind the blocks that are held, so it comes `delay` frames after the bytes that caused it.
- Bytes that came before a feed's first marker don't change when its blocks come out. Their alarms come ahead of block 0.
- A frame whose marker is wiped out is still decoded, if it's in step with the frame before. If its block isn't clean, the alarm is for no frames found.
- A block that passes the code but not its checksum raises the alarm for a flagged block, with no unresolved checks in its statistics.
- Another feed is named once one of its blocks is clean, or by its end, if that's in step. Its blocks next to mine are reported as flagged.
- An end can be read if any one of its frame's 512 rows has an undamaged copy, wherever bytes were added or dropped. It's reported after the blocks that were held, once a whole frame's worth of it has come. If bytes were lost ahead of the first such copy, that may be sooner: when the rest of its frame has come.
- An end that's out of step can't protect the last block, so that block is flagged.
- An end with my feed's name counts only if it covers every clean block: none comes after the end's last block or is a longer one of that number, and their bytes add up to no more than its length. Any other raises the alarm for a turn that has passed, if it's in step. Missed blocks aren't in that sum, since they may have been short.
- No block is empty, and the byte after a flush begins a new one. Numbers and `missed` count blocks, short or full, so in a flushed feed they don't tell me how many bytes came before or were lost.
- Abandoning a feed drops a frame that has only partly arrived, and reports no end.
