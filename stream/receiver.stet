// The receiving end of a stream. The framer cuts the fiber's bytes into frames, the lookout decides
// when the feed ends, and until then the follower turns each frame into a report.

import ../code/decoder { Delay, SweepLimit }
import ./follower { Follower }
import ./format { frame_size }
import ./framer { Framer }
import ./label { Name }
import ./lookout { Lookout }
import ./report { Report, are_for_blocks, has_end }

pub type Receiver { framer: Framer, lookout: Lookout, follower: Follower }
  claim 0 < @framer.wanted() <= frame_size and not @framer.can_open()

// The lowest number that a clean block can still have.
pub spec fn Receiver.next(self) -> Int { @follower.next() }

// Whether the feed has ended or been abandoned.
pub spec fn Receiver.is_over(self) -> Bool { @follower.is_over }

// The most bytes that it can take to bring a report, unless the feed is over.
pub spec fn Receiver.patience(self) -> Int { @framer.wanted() + @follower.room() * frame_size }

// `delay` and `max_sweeps` are as for a `Decoder`.
pub fn Receiver.new(name: Name, delay: Delay = 6, max_sweeps: SweepLimit = 8) -> Receiver {
  claim result.next() == 0 and not result.is_over()
  claim result.patience() == (delay + 1) * frame_size

  Receiver {
    framer: Framer.new(),
    lookout: Lookout.new(name, delay),
    follower: Follower.new(name, delay, max_sweeps),
  }
}

// Takes the fiber's next bytes, and returns what they bring. After the feed's end, that's nothing.
pub fn Receiver.push(edit self, bytes: [u8]) -> List<Report> {
  spec before = old self
  claim terminates
  claim are_for_blocks(result, before.next(), @next())
  claim if before.is_over() {
    result.is_empty() and @is_over()
  } else {
    @is_over() == has_end(result)
  }

  // Trouble is never silent. See `is_never_silent` in proved.stet.
  spec patience = if result.is_empty() { before.patience() - bytes.size } else { frame_size }
  claim @is_over() or 0 < @patience() <= patience

  var reports = List<Report>(), rest = bytes
  while not rest.is_empty() and not @follower.is_over {
    decreases rest.size
    invariant are_for_blocks(reports, before.next(), @follower.next())
    invariant if before.is_over() {
      reports.is_empty() and @follower.is_over
    } else {
      @follower.is_over == has_end(reports)
    }

    invariant @follower.is_over
      or if reports.is_empty() {
        @patience() <= before.patience() - (bytes.size - rest.size)
      } else {
        @follower.room() == 0
      }

    rest = rest[hear(rest, edit @framer, edit @lookout)..]
    frame = @framer.frame()
    if frame is none and @lookout.sightings.is_empty() { continue }
    reports.append(@lookout.deliver(frame, edit @follower))
    if frame is not none { @framer.advance() }
  }

  reports
}

// Takes bytes until the framer has a whole frame, and returns how many it took. The lookout has to
// see a marker's bytes before the frame is opened, which drops those that came earlier.
inline fn hear(bytes: [u8], edit framer: Framer, edit lookout: Lookout) -> Size {
  proved require not framer.can_open()
  claim result <= bytes.size and 0 <= framer.wanted() <= (old framer).wanted() - result
  claim (framer.wanted() == 0 or result == bytes.size) and not framer.can_open()
  claim if (old framer).wanted() > 0 and bytes.size > 0 { result > 0 }

  taken = framer.fill(bytes)
  lookout.watch(framer, taken)
  if not framer.open() { return taken }
  more = framer.fill(bytes[taken..])
  lookout.watch(framer, more)
  taken + more
}

// Gives up on a feed whose end hasn't come, and returns what's still held. The receiver then
// reports nothing more.
pub fn Receiver.abandon(edit self) -> List<Report> {
  claim terminates
  claim are_for_blocks(result, (old self).next(), @next())
  claim @is_over() and not has_end(result) and if (old self).is_over() { result.is_empty() }

  @follower.close(closing_frame: none)
}
