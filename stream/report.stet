// What a stream's receiver hands over.

import ../code/report as code
import ./label { Name }

// The end has the feed's length in bytes.
pub type Report = block(Block) | alarm(Alarm) | end(Int)

// A clean block. `missed` counts those since the last clean one, or since the feed's start.
pub data Block { number: Int, bytes: List<u8>, statistics: code.Statistics, missed: Int }

// Why a frame's worth of the fiber gave no clean block.
pub type Alarm = flagged(code.Statistics) | no_frames | other_feed(Name) | turn_passed

// How many blocks these reports give as clean or count as missed.
pub spec fn accounted_for(reports: [Report]) -> Int {
  reports.sum(report => if report is :block(block) { 1 + block.missed } else { 0 })
}

// Whether every block from `first` up to each clean one is accounted for, once, and any end is
// last.
pub spec fn are_in_order(reports: [Report], first: Int) -> Bool {
  every n, report in reports {
    match report {
      :block(block) => block.missed >= 0
        and block.number == first + accounted_for(reports[..n]) + block.missed
        and not block.bytes.is_empty()
      :alarm(_) => true
      :end(_) => n == reports.size - 1
    }
  }
}

// Whether these reports take a feed from block `first` up to block `next`, in order.
pub spec fn are_for_blocks(reports: [Report], first: Int, next: Int) -> Bool {
  are_in_order(reports, first) and next == first + accounted_for(reports)
}

pub spec fn has_end(reports: [Report]) -> Bool { reports.last() is some(:end(_)) }
