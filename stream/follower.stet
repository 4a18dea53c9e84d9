// Follows one feed through whatever frames the fiber gives.
//
// Every frame goes through the same decoder, even one that's plainly not the feed's. So after the
// first `delay`, each frame brings a report, and the reports are in the order of their frames.

import ../code/decoder { Decoder, Delay, SweepLimit }
import ../code/layout { payload_size }
import ../code/report as code
import ./format { read_end }
import ./framer { Frame }
import ./label { Length, Name }
import ./report { Alarm, Report }
import ./tally { Tally }

pub type Follower {
  decoder: Decoder,

  // What was seen to be wrong with each frame that the decoder holds, oldest first.
  causes: List<Alarm?>,
  tally: Tally,

  // Whether the feed has ended or been abandoned.
  pub readonly is_over: Bool,
}
  claim @causes.size == @decoder.held()

pub fn Follower.new(name: Name, delay: Delay, max_sweeps: SweepLimit) -> Follower {
  Follower {
    decoder: Decoder.new(delay, max_sweeps),
    causes: [],
    tally: Tally.new(name),
    is_over: false,
  }
}

pub fn Follower.push(edit self, frame: Frame, edit reports: List<Report>) {
  require not @is_over

  var cause: Alarm? = if frame.marker is none { :no_frames } else { none }

  // A block's marker is believed, since its bytes could be made to look like an end.
  if frame.marker != :block and read_end(frame.bytes) is some(end) {
    if end.name == @tally.name and @try_to_end(frame.bytes, end.length, edit reports) { return }
    cause = if end.name == @tally.name { :turn_passed } else { :other_feed(end.name) }
  }

  @causes.push(cause)
  released = @decoder.push(frame.bytes) catch _ { panic("the framer cuts whole frames") }
  if take released is some(block) { reports.push(@tally.judge(block, @causes.remove(0))) }
}

// Ends the feed, unless it has had a clean block beyond this length. That block may still be held,
// so this works on a copy.
fn Follower.try_to_end(
  edit self,
  closing_frame: [u8],
  length: Length,
  edit reports: List<Report>,
) -> Bool {
  var decoder = @decoder, tally = @tally
  blocks = decoder.finish(closing_frame) catch _ { panic("the framer cuts whole frames") }
  last_reports = judge_all(edit tally, blocks, @causes)
  if tally.length > length { return false }
  self = Follower { decoder, causes: [], tally, is_over: true }
  reports.append(last_reports)
  reports.push(:end(length))
  true
}

pub fn Follower.abandon(edit self) -> List<Report> {
  @is_over = true
  judge_all(edit @tally, @decoder.abandon(), replace(edit @causes, []))
}

fn judge_all(
  edit tally: Tally,
  take blocks: List<code.Released>,
  causes: [Alarm?],
) -> List<Report> {
  require blocks.size == causes.size
  proved require every block in blocks { block.bytes().size == payload_size }

  var reports = List<Report>()
  for n, block in take blocks { reports.push(tally.judge(block, causes[n])) }
  reports
}
