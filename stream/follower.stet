// Follows one feed through whatever frames the fiber gives.
//
// Every frame goes through the same queue, even one that's plainly not the feed's. So after the
// first `delay`, each frame brings a report, and the reports are in the order of their frames.

import ../code/decoder { Delay, SweepLimit }
import ./end { End, read_end }
import ./framer { Frame }
import ./label { Name }
import ./queue { Queue }
import ./report { Alarm, Report, are_for_blocks, has_end }
import ./tally { Tally }

pub type Follower {
  queue: Queue,
  tally: Tally,

  // Whether the feed has ended or been abandoned.
  pub readonly is_over: Bool,
}
  claim if @is_over { @queue.size() == 0 }

pub spec fn Follower.next(self) -> Int { @tally.next() }

// How many more frames come before the first that brings a report.
pub spec fn Follower.room(self) -> Int { @queue.room() }

pub fn Follower.new(name: Name, delay: Delay, max_sweeps: SweepLimit) -> Follower {
  claim result.next() == 0 and result.room() == delay and not result.is_over

  Follower { queue: Queue.new(delay, max_sweeps), tally: Tally.new(name), is_over: false }
}

pub fn Follower.push(edit self, frame: Frame) -> List<Report> {
  require not @is_over
  claim are_for_blocks(result, (old self).next(), @next())
  claim @is_over == has_end(result)
  claim @is_over
    or (result.is_empty() == ((old self).room() > 0) and @room() == max((old self).room() - 1, 0))

  var cause: Alarm? = if frame.marker is none { :no_frames } else { none }

  // A block's marker is believed, since its bytes could be made to look like an end.
  if frame.marker is none | some(:end) and read_end(frame.bytes) is some(end) {
    if end.name == @tally.name and @try_to_end(end, frame) is some(reports) { return reports }

    cause = if end.name == @tally.name { :turn_passed } else { :other_feed(end.name) }
  }

  decoded = @queue.push(frame, cause) else return []
  [@tally.judge(take decoded.block, decoded.cause)]
}

// Ends the feed, unless it has had clean blocks that this end doesn't cover. They may still be
// held, so this works on a copy. An end that was found out of step has no closing frame.
pub fn Follower.try_to_end(edit self, end: End, closing_frame: Frame?) -> List<Report>? {
  claim if result is some(reports) {
    are_for_blocks(reports, (old self).next(), @next()) and has_end(reports) and @is_over
  } else {
    identical(self, old self)
  }

  var closed = self
  reports = closed.close(closing_frame)
  if not closed.tally.is_covered_by(end) { return none }
  self = closed
  reports + [:end(end.length)]
}

// Stops following the feed, and returns the reports that were still to come.
pub fn Follower.close(edit self, closing_frame: Frame?) -> List<Report> {
  claim are_for_blocks(result, (old self).next(), @next())
  claim @is_over and not has_end(result) and if old @is_over { result.is_empty() }

  var reports = List<Report>()
  blocks = @queue.drain(closing_frame)
  @is_over = true
  for n, decoded in take blocks {
    invariant are_for_blocks(reports, (old self).next(), @tally.next())
    invariant reports.size == n and not has_end(reports)

    reports.push(@tally.judge(take decoded.block, decoded.cause))
  }

  reports
}
