// What a stream's receiver hands over.

import ../code/report as code
import ./label { Name }

// The end has the feed's length in bytes.
pub type Report = block(Block) | alarm(Alarm) | end(Int)

// A clean block. `missed` counts those since the last clean one, or since the feed's start.
pub data Block { number: Int, bytes: List<u8>, statistics: code.Statistics, missed: Int }

// Why a frame's worth of the fiber gave no clean block.
pub type Alarm = flagged(code.Statistics) | no_frames | other_feed(Name) | turn_passed

// How many blocks these reports give as clean or count as missed.
pub spec fn accounted_for(reports: [Report]) -> Int {
  reports.sum(report => if report is :block(block) { 1 + block.missed } else { 0 })
}

// Whether every block from `first` up to each clean one is accounted for, once, and any end is
// last.
pub spec fn are_in_order(reports: [Report], first: Int) -> Bool {
  every n, report in reports {
    match report {
      :block(block) => block.missed >= 0
        and block.number == first + accounted_for(reports[..n]) + block.missed
        and not block.bytes.is_empty()
      :alarm(_) => true
      :end(_) => n == reports.size - 1
    }
  }
}

pub spec fn has_end(reports: [Report]) -> Bool { reports.last() is some(:end(_)) }

pub proof fn join(early: [Report], late: [Report], first: Int) {
  require are_in_order(early, first), are_in_order(late, first + accounted_for(early))
  require late.is_empty() or not has_end(early)
  claim are_in_order(early + late, first)
  claim accounted_for(early + late) == accounted_for(early) + accounted_for(late)

  prove every n in 0..early.size { (early + late)[..n] == early[..n] }
  prove every n in early.size..early.size + late.size {
    accounted_for((early + late)[..n])
      == accounted_for(early) + accounted_for(late[..n - early.size])
  } by {
    prove (early + late)[..n] == early + late[..n - early.size]
  }
}

// No block comes out twice, or after a later one.
pub proof fn numbers_rise(reports: [Report], i: Int, j: Int) {
  require are_in_order(reports, 0), 0 <= i < j < reports.size
  claim if reports[i] is :block(early) and reports[j] is :block(late) { early.number < late.number }

  prove reports[..j] == reports[..i] + [reports[i]] + reports[i + 1..j]
  prove accounted_for(reports[i + 1..j]) >= 0
}
