// A staircase code: forward error correction for a continuous feed that can't be sent again.

pub module

import ./code/encoder
import ./code/layout

// Each block carries this many bytes of the feed: 30,720.
pub const payload_size = layout.payload_size

// Each block is sent as this many bytes: 32,768.
pub const frame_size = layout.frame_size

pub type Encoder = encoder.Encoder
pub type WrongSize = layout.WrongSize
