// Sends and receives a feed as a plain stream of bytes, protected by the staircase code.

pub module

// A panic would end a live feed.
must only panic explicitly

import ./staircase
import ./stream/format
import ./stream/packing
import ./stream/receiver
import ./stream/report
import ./stream/sender

// A full block carries this many bytes of the feed: 30,696. Flushing or finishing sends fewer.
pub const block_size = packing.block_size

// Each frame takes this many bytes on the fiber: 32,832.
pub const frame_size = format.frame_size

pub type Sender = sender.Sender
pub type Receiver = receiver.Receiver
pub type Report = report.Report
pub type Block = report.Block
pub type Alarm = report.Alarm
pub type Delay = staircase.Delay
pub type SweepLimit = staircase.SweepLimit
pub type Statistics = staircase.Statistics
