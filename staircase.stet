// A staircase code: forward error correction for a continuous feed that can't be sent again.

pub module

// A panic would end a live feed.
must only panic explicitly

import ./code/decoder
import ./code/encoder
import ./code/layout
import ./code/report

// Each block carries this many bytes of the feed: 30,720.
pub const payload_size = layout.payload_size

// Each block is sent as this many bytes: 32,768.
pub const frame_size = layout.frame_size

pub type Encoder = encoder.Encoder
pub type Decoder = decoder.Decoder
pub type Delay = decoder.Delay
pub type SweepLimit = decoder.SweepLimit
pub type Released = report.Released
pub type Payload = report.Payload
pub type Statistics = report.Statistics
pub type WrongSize = layout.WrongSize
