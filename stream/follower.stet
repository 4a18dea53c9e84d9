// Follows one feed through whatever frames the fiber gives.
//
// Every frame goes through the same queue, even one that's plainly not the feed's. So after the
// first `delay`, each frame brings a report, and the reports are in the order of their frames.

import ../code/decoder { Delay, SweepLimit }
import ./framer { Frame }
import ./label { Name }
import ./queue { Queue }
import ./report { Alarm, Report, are_for_blocks, has_end }
import ./tally { Tally }

pub type Follower {
  queue: Queue,
  pub readonly tally: Tally,

  // Whether the feed has ended or been abandoned.
  pub readonly is_over: Bool,
}
  claim if @is_over { @queue.size() == 0 }

pub spec fn Follower.next(self) -> Int { @tally.next() }

// How many more frames come before the first that brings a report.
pub spec fn Follower.room(self) -> Int { @queue.room() }

pub fn Follower.new(name: Name, delay: Delay, max_sweeps: SweepLimit) -> Follower {
  claim result.next() == 0 and result.room() == delay and not result.is_over

  Follower { queue: Queue.new(delay, max_sweeps), tally: Tally.new(name), is_over: false }
}

// Whether an earlier follower could have become this one, with these reports, by taking one frame
// or none.
pub spec fn Follower.has_taken(self, has_frame: Bool, before: Follower, reports: [Report]) -> Bool {
  if has_frame {
    reports.is_empty() == (before.room() > 0) and @room() == max(before.room() - 1, 0)
  } else {
    reports.is_empty() and identical(self, before)
  }
}

// `cause` is the alarm to raise when this frame's turn comes, if its block can't be read.
pub fn Follower.push(edit self, frame: Frame, cause: Alarm?) -> List<Report> {
  require not @is_over
  claim are_for_blocks(result, (old self).next(), @next())
  claim not @is_over and not has_end(result) and @has_taken(true, old self, result)

  decoded = @queue.push(frame, cause) else return []
  [@tally.judge(take decoded.block, decoded.cause)]
}

// Stops following the feed, and returns the reports that were still to come.
pub fn Follower.close(edit self, closing_frame: Frame?) -> List<Report> {
  claim are_for_blocks(result, (old self).next(), @next())
  claim @is_over and not has_end(result) and if old @is_over { result.is_empty() }

  var reports = List<Report>()
  blocks = @queue.drain(closing_frame)
  @is_over = true
  for n, decoded in take blocks {
    // The tally has moved on by just the blocks in these reports.
    invariant are_for_blocks(reports, (old self).next(), @tally.next())
    invariant reports.size == n and not has_end(reports)

    reports.push(@tally.judge(take decoded.block, decoded.cause))
  }

  reports
}
