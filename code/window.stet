// The blocks that the decoder holds, with the check of each of their rows.

import masks
import cpu/simd512
import ./bch { Check }
import ./corrections { Flips, Log }
import ./layout { side }
import ./received { Received }
import ./report { Released, Statistics }
import ./sweep { are_resolved, mark_words }

// A block's current bits are those that were received, with the flips in its log and the next's.
type Slot { received: Received, log: Log, statistics: Statistics }

// A block's checks start as this, so that they don't vouch for any bit before the block arrives.
const unknown = u32.max_value()

// `checks` gets this long at the default delay. Doubling its way there would waste 48 KB.
const usual_check_count = 12 * side

pub type Window {
  // The blocks that are held, oldest first.
  slots: List<Slot>,

  // From `start`, this has the check of each row of the last block that was released, of each
  // that's held, and of the one to come. A block's row checks are also the column checks of the
  // block before it.
  checks: List<Check>,
  start: Size,

  // Has a bit for each of those rows, which is set if its check has changed since it was visited.
  touched: List<u64>,

  // What the newest block's columns, as they arrived, add to the checks of the one to come.
  column_checks: [Check; side],

  // Working space.
  scratch: sweep.Scratch,
  flips: Flips,
  spare_log: Log,
}
  claim @checks.size == @start + (@slots.size + 2) * side
  claim @touched.size == (@slots.size + 2) * mark_words

pub fn Window.new() -> Window {
  claim result.size() == 0

  var checks = List<Check>()
  checks.reserve_exact(usual_check_count)
  checks.grow_to(2 * side, unknown)
  Window {
    slots: [],
    checks,
    touched: List.filled(2 * mark_words, u64(0)),
    start: 0,
    column_checks: [0; side],
    scratch: sweep.Scratch.new(),
    flips: Flips.new(),
    spare_log: Log.new(),
  }
}

pub fn Window.size(self) -> Size { @slots.size }

// Where the entries start for the block that's held in this place, counting from 0.
fn Window.first_row(self, n: Int) -> Int {
  require -1 <= n <= @size() + 1

  @start + (n + 1) * side
}

fn Window.checks_of(self, n: Int) -> [Check] {
  require -1 <= n <= @size()

  @checks[@first_row(n)..@first_row(n + 1)]
}

// Whether the block that's held in this place arrived as a stuck frame.
pub spec fn Window.holds_stuck(self, n: Int) -> Bool {
  0 <= n < @size() and layout.is_stuck(@slots[n].received.frame)
}

// Takes in the next block.
pub fn Window.admit(edit self, frame: [u8]) {
  require frame.size == layout.frame_size
  claim @size() == (old self).size() + 1
  claim @checks_of(-1) == (old self).checks_of(-1)
  claim if layout.is_stuck(frame) { @holds_stuck((old self).size()) }
  claim every n in 0..(old self).size() { @holds_stuck(n) == (old self).holds_stuck(n) }

  first = @first_row(@size())
  received = Received(frame, edit @checks[first..], edit @column_checks)
  open_rows(edit @checks[first..], edit @touched.last_items(mark_words))
  @slots.push(Slot {
    received,
    log: replace(edit @spare_log, Log.new()),
    statistics: Statistics {},
  })

  @checks.grow_by(side, unknown)
  @touched.grow_by(mark_words, 0)
}

// Takes `unknown` back out of a new block's checks, and marks the rows that need a visit.
simd fn open_rows(edit checks: [Check], edit touched: [u64]) {
  require checks.size == side, touched.size == mark_words

  simd512.enable()
  for word in 0..mark_words {
    edit part = checks.chunk(word, 64)
    for k in 0..64 { part[k] ^= unknown }
    touched[word] = masks.bitmask_x64(k => part[k] != 0)
  }
}

// Takes in a feed's closing frame. No later block protects it, but it needs little, since its
// payload is known to be zeros.
pub fn Window.admit_closing(edit self, frame: [u8]) {
  require frame.size == layout.frame_size
  claim @size() == (old self).size() + 1
  claim @checks_of(-1) == (old self).checks_of(-1)

  @admit(layout.parity_only(frame))
  first = @first_row(@size())
  @checks[first..first + side - bch.parity_bits].fill(0)
}

// Visits the touched rows of each block, from the oldest to the newest. Returns whether there were
// any. Their corrections touch other rows, so it takes several sweeps for the window to settle.
pub simd fn Window.sweep(edit self) -> Bool {
  claim @size() == (old self).size()
  claim every n in 0..@size() { @holds_stuck(n) == (old self).holds_stuck(n) }

  // The released block is never revised.
  claim @checks_of(-1) == (old self).checks_of(-1)

  var found_any = false
  for n in 0..@slots.size {
    first = @first_row(n)
    edit slot = @slots[n]
    found_any |= sweep.correct_rows(
      edit @checks[first - side..first + 2 * side],
      edit @touched[n * mark_words..(n + 3) * mark_words],
      edit slot.log,
      edit slot.statistics,
      edit @scratch,
      follows_released: n == 0,
    )
  }

  found_any
}

// Lets the oldest block go. If no block follows it, none of its columns could be checked. If its
// frame may have been lost, none of its rows could.
pub fn Window.release(edit self, index: Int) -> Released {
  require @size() >= 1
  claim @size() == (old self).size() - 1 and result.index == index

  // The block that left is the one that's now kept from revision, and the others stay in order.
  claim every n in 0..@size() { identical(@slots[n], (old @slots)[n + 1]) }
  claim @checks[@start..] == (old @checks)[(old self).first_row(0)..]

  // It's clean exactly when the stored checks of all its rows and columns are resolved, and its
  // frame can't have been lost.
  claim (result.payload is :clean(_))
    == (@size() >= 1
      and are_resolved((old self).checks_of(0))
      and are_resolved((old self).checks_of(1))
      and not may_be_lost((old self).distance_from_stuck(), result.statistics.corrected_bits))

  claim if (old self).holds_stuck(0) { result.payload is :flagged(_) }

  proof layout.stuck_is_no_distance(@slots[0].received.frame)
  distance = @distance_from_stuck()
  unresolved_rows = count_unresolved(@checks_of(0))
  unresolved_columns = if @size() >= 2 { count_unresolved(@checks_of(1)) } else { side }

  var oldest = @slide()
  @flips.add_by_rows(oldest.log)
  if @slots.first() is some(next) { @flips.add_by_columns(next.log) }
  var payload = (take oldest.received).into_payload()
  corrected_bits = @flips.apply(edit payload)
  statistics = Statistics {
    ..oldest.statistics,
    corrected_bits,
    unresolved_rows: if may_be_lost(distance, corrected_bits) { side } else { unresolved_rows },
    unresolved_columns,
  }

  @spare_log = take oldest.log
  @spare_log.clear()
  Released(index, payload, statistics)
}

// Removes the oldest block. The checks before `start` are only dropped now and then.
fn Window.slide(edit self) -> Slot {
  require @size() >= 1

  @touched.remove_range(0, mark_words)
  @start += side
  if 3 * @start >= @checks.size {
    @checks.remove_range(0, @start)
    @start = 0
  }

  @slots.remove(0)
}

// How far the oldest block's frame was from a stuck one, counted only as far as could matter.
fn Window.distance_from_stuck(self) -> Int {
  require @size() >= 1

  most_corrected = @slots.first_items(2).sum(slot => slot.log.most_flips())
  @slots[0].received.distance_from_stuck(limit: 2 * most_corrected)
}

// Whether a stuck fiber explains a frame about as well as the corrections do. The checks show
// that for ordinary payloads, but some can bring a real frame within a few bits of a stuck one. The
// factor of 2 allows for noise that happens to fall on some of those bits.
fn may_be_lost(distance_from_stuck: Int, corrected_bits: Size) -> Bool {
  distance_from_stuck <= 2 * corrected_bits
}

simd fn count_unresolved(checks: [Check]) -> Size {
  simd512.enable()
  checks.count(check => check != 0)
}
