// Laws about whole streams. This file is only here for its proofs, and the package's users can't
// import it.

import ../stream { Delay, Receiver, Report, SweepLimit, frame_size }
import ./report { accounted_for, are_for_blocks, are_in_order, has_end }

// Whatever the fiber gives, and however it's cut, each block before the latest is clean or counted
// as missed, and nothing follows the end.
pub fn receive_stream(
  pieces: [List<u8>],
  name: u32,
  delay: Delay,
  max_sweeps: SweepLimit,
) -> List<Report> {
  claim are_in_order(result, 0)

  // No block comes out twice, or after a later one.
  claim every j, late in result {
    every early in result[..j] {
      if early is :block(a) and late is :block(b) { a.number < b.number }
    }
  }

  var receiver = Receiver.new(name, delay, max_sweeps), reports = List<Report>()
  for piece in pieces {
    invariant are_for_blocks(reports, 0, receiver.next())
    invariant receiver.is_over() == has_end(reports)

    reports += receiver.push(piece)
  }

  held = receiver.abandon()
  reports += held
  prove every j in 0..reports.size {
    every i in 0..j {
      if reports[i] is :block(a) and reports[j] is :block(b) { a.number < b.number }
    }
  } by {
    numbers_rise(reports, i, j)
  }

  reports
}

// After the first `delay` frames' worth of bytes, even one frame's worth brings a report, unless
// the end has come. Returns whether that held for the `later` pieces.
pub fn is_never_silent(
  earlier: [List<u8>],
  later: [List<u8>],
  name: u32,
  delay: Delay,
  max_sweeps: SweepLimit,
) -> Bool {
  claim if size_of(earlier) >= delay * frame_size and size_of(later) >= frame_size { result }

  var receiver = Receiver.new(name, delay, max_sweeps)
  for n, piece in earlier {
    invariant not receiver.is_over()
    invariant 0
      < receiver.patience()
      <= max((delay + 1) * frame_size - size_of(earlier[..n]), frame_size)

    if receiver.push(piece).last() is some(:end(_)) { return true }
  }

  spec patience = receiver.patience()
  for n, piece in later {
    invariant not receiver.is_over() and 0 < receiver.patience() <= patience - size_of(later[..n])

    if not receiver.push(piece).is_empty() { return true }
  }

  false
}

spec fn size_of(pieces: [List<u8>]) -> Int { pieces.sum(piece => piece.size) }

proof fn numbers_rise(reports: [Report], i: Int, j: Int) {
  require are_in_order(reports, 0), 0 <= i < j < reports.size
  claim if reports[i] is :block(early) and reports[j] is :block(late) { early.number < late.number }
}
