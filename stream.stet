// Sends a feed as a plain stream of bytes, protected by the staircase code.

pub module

// A panic would end a live feed.
must only panic explicitly

import ./stream/format
import ./stream/packing
import ./stream/sender

// Each block but the last carries this many bytes of the feed: 30,696.
pub const block_size = packing.block_size

// Each frame takes this many bytes on the fiber: 32,832.
pub const frame_size = format.frame_size

pub type Sender = sender.Sender
