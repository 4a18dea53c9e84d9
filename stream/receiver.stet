// The receiving end of a stream.

import ../code/decoder { Delay, SweepLimit }
import ./follower { Follower }
import ./framer { Framer }
import ./label { Name }
import ./report { Report }

pub type Receiver { framer: Framer, follower: Follower }

// `delay` and `max_sweeps` are as for a `Decoder`.
pub fn Receiver.new(name: Name, delay: Delay = 6, max_sweeps: SweepLimit = 8) -> Receiver {
  Receiver { framer: Framer.new(), follower: Follower.new(name, delay, max_sweeps) }
}

// Takes the fiber's next bytes, and returns what they bring. After the feed's end, that's nothing.
pub fn Receiver.push(edit self, bytes: [u8]) -> List<Report> {
  var reports = List<Report>(), rest = bytes
  while not rest.is_empty() and not @follower.is_over {
    decreases rest.size

    rest = rest[@framer.fill(rest)..]
    @follower.push(@framer.frame() else break, edit reports)
    @framer.advance()
  }

  reports
}

// Gives up on a feed whose end hasn't come, and returns what's still held. The receiver then
// reports nothing more.
pub fn Receiver.abandon(edit self) -> List<Report> { @follower.abandon() }
