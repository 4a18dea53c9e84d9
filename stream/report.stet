// What a stream's receiver hands over.

import ../code/report as code
import ./label { Name }

// The end has the feed's length in bytes.
pub type Report = block(Block) | alarm(Alarm) | end(Int)

// A clean block. `missed` counts those since the last clean one, or since the feed's start.
pub data Block { number: Int, bytes: List<u8>, statistics: code.Statistics, missed: Int }

// Why a frame's worth of the fiber gave no clean block.
pub type Alarm = flagged(code.Statistics) | no_frames | other_feed(Name) | turn_passed
