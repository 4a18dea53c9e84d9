// Follows one feed through whatever frames the fiber gives.
//
// Every frame goes through the same decoder, even one that's plainly not the feed's. So after the
// first `delay`, each frame brings a report, and the reports are in the order of their frames.
// The decoder starts again at any feed's first block, which nothing before it has a bearing on.

import ../code/decoder { Decoder, Delay, SweepLimit }
import ../code/layout { payload_size }
import ../code/report as code
import ./end { End, read_end }
import ./framer { Frame }
import ./label { Name }
import ./report { Alarm, Report, are_for_blocks, has_end }
import ./tally { Tally }

pub type Follower {
  decoder: Decoder,

  // Blocks that have left the decoder, and wait their turn. It gives up all that it holds when it
  // starts again, and those are the reports for the frames that it then takes to fill.
  waiting: List<code.Released>,

  // What was seen to be wrong with the frame of each block that's waiting or held, oldest first.
  causes: List<Alarm?>,
  tally: Tally,

  // Whether the feed has ended or been abandoned.
  pub readonly is_over: Bool,
}
  claim @causes.size == @waiting.size + @decoder.held() and @causes.size <= @decoder.delay
  claim every block in @waiting { block.bytes().size == payload_size }
  claim if @is_over { @causes.is_empty() }

pub spec fn Follower.next(self) -> Int { @tally.next() }

// How many more frames come before the first that brings a report.
pub spec fn Follower.room(self) -> Int { @decoder.delay - @causes.size }

pub fn Follower.new(name: Name, delay: Delay, max_sweeps: SweepLimit) -> Follower {
  claim result.next() == 0 and result.room() == delay and not result.is_over

  Follower {
    decoder: Decoder.new(delay, max_sweeps),
    waiting: [],
    causes: [],
    tally: Tally.new(name),
    is_over: false,
  }
}

pub fn Follower.push(edit self, frame: Frame) -> List<Report> {
  require not @is_over
  claim are_for_blocks(result, (old self).next(), @next())
  claim @is_over == has_end(result)
  claim @is_over
    or (result.is_empty() == ((old self).room() > 0) and @room() == max((old self).room() - 1, 0))

  var cause: Alarm? = if frame.marker is none { :no_frames } else { none }

  // A block's marker is believed, since its bytes could be made to look like an end.
  if frame.marker is none | some(:end) and read_end(frame.bytes) is some(end) {
    if end.name == @tally.name and @try_to_end(end, frame) is some(reports) { return reports }

    cause = if end.name == @tally.name { :turn_passed } else { :other_feed(end.name) }
  }

  if frame.marker == :first_block { @waiting.append(@decoder.abandon()) }
  @causes.push(cause)
  released = @decoder.push(frame.bytes) catch _ {
    prove false  // So this panic is never reached.
    panic("the framer cuts whole frames")
  }

  if take released is some(block) { @waiting.push(block) }
  if @causes.size <= @decoder.delay { return [] }
  [@tally.judge(@waiting.remove(0), @causes.remove(0))]
}

// Ends the feed, unless it has had clean blocks that this end doesn't cover. They may still be
// held, so this works on a copy. An end that was found out of step has no closing frame.
pub fn Follower.try_to_end(edit self, end: End, closing_frame: Frame?) -> List<Report>? {
  claim if result is some(reports) {
    are_for_blocks(reports, (old self).next(), @next()) and has_end(reports) and @is_over
  } else {
    identical(self, old self)
  }

  var decoder = @decoder, tally = @tally
  blocks = if closing_frame is some(frame) {
    decoder.finish(frame.bytes) catch _ {
      prove false  // So this panic is never reached.
      panic("the framer cuts whole frames")
    }
  } else {
    decoder.abandon()
  }

  reports = judge_all(edit tally, @waiting + blocks, @causes)
  if not tally.is_covered_by(end) { return none }
  self = Follower { decoder, waiting: [], causes: [], tally, is_over: true }
  reports + [:end(end.length)]
}

pub fn Follower.abandon(edit self) -> List<Report> {
  claim are_for_blocks(result, (old self).next(), @next())
  claim @is_over and not has_end(result) and if old @is_over { result.is_empty() }

  @is_over = true
  blocks = replace(edit @waiting, []) + @decoder.abandon()
  judge_all(edit @tally, blocks, replace(edit @causes, []))
}

fn judge_all(
  edit tally: Tally,
  take blocks: List<code.Released>,
  causes: [Alarm?],
) -> List<Report> {
  require blocks.size == causes.size
  proved require every block in blocks { block.bytes().size == payload_size }
  claim are_for_blocks(result, (old tally).next(), tally.next())
  claim result.size == causes.size and not has_end(result)

  var reports = List<Report>()
  spec first = tally.next()
  for n, block in take blocks {
    invariant are_for_blocks(reports, first, tally.next())
    invariant reports.size == n and not has_end(reports)

    reports.push(tally.judge(block, causes[n]))
  }

  reports
}
