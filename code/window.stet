// The blocks that the decoder holds, with the check of each of their rows.

part proofs/window

import masks
import cpu/simd512
import ./bch { Check }
import ./blocks { Block, check_of_codeword, running_check }
import ./corrections { Proposal, is_flipped, next_rows, own_rows }
import ./flips { Flips }
import ./history { Departure, History, are_flawless, checks_between }
import ./layout { side }
import ./lead_in
import ./log { Log }
import ./polarity
import ./received { Received }
import ./report { Released, Statistics }
import ./sweep { Standing, are_resolved, effect, mark_words }

// A block's current bits are those that were received, with the flips in its log and the next's.
type Slot { received: Received, log: Log, statistics: Statistics }

// A block's checks start as this, so that they don't vouch for any bit before the block arrives.
const unknown = u32.max_value()

// `checks` gets this long at the default delay. Doubling its way there would waste 48 KB.
const usual_check_count = 12 * side

pub type Window {
  // The blocks that are held, oldest first.
  slots: List<Slot>,

  // From `start`, this has the check of each row of the last block that was released, of each
  // that's held, and of the one to come. A block's row checks are also the column checks of the
  // block before it.
  checks: List<Check>,
  start: Size,

  // Has a bit for each of those rows, which is set if its check has changed since it was visited.
  touched: List<u64>,

  // Has an entry for each of those rows too.
  standings: List<Standing>,

  // What the newest block's columns, as they arrived, add to the checks of the one to come.
  column_checks: [Check; side],

  // Working space.
  scratch: sweep.Scratch,
  flips: Flips,
  spare_log: Log,

  // For proofs: the feed so far, and whether its closing frame has come.
  pub readonly history: ProofOnly<History>,
  pub readonly is_closed: ProofOnly<Bool>,
}
  claim @checks.size == @start + (@slots.size + 2) * side
  claim @touched.size == (@slots.size + 2) * mark_words
  claim @standings.size == (@slots.size + 2) * side
  claim @flips.size == 0 and @spare_log.made.is_empty()

  // Each block is held until it leaves, in the order that their frames arrived.
  claim @history.is_in_order() and @history.frames.size == @history.gone.size + @slots.size
  claim every n, slot in @slots {
    slot.received.frame == @history.frames[@history.gone.size + n]
  }

  // A swap is judged by the frames as they arrived, so no correction can hide it.
  claim every n, slot in @slots {
    slot.received.is_swapped == polarity.is_swapped(@frame(n - 1), slot.received.frame)
  }

  // The stored checks match the current bits. See `checks_match_bits`.
  claim @has_running_checks()
  claim @is_closed or @is_ready_for_next()

  // No correction has changed the released block since it left.
  claim every row in 0..side {
    every column in 0..side {
      is_flipped(@made(0), column, row) == is_flipped(@history.last().by_columns, column, row)
    }
  }

  // Frames with no errors are never corrected.
  claim if are_flawless(@history.frames) {
    @history.is_uncorrected() and every slot in @slots { slot.log.made.is_empty() }
  }

// The corrections that a block's rows have made. The released block's place is -1.
spec fn Window.made(self, n: Int) -> [Proposal] {
  if n < 0 { @history.last().by_rows } else if n < @slots.size { @slots[n].log.made } else { [] }
}

spec fn Window.frame(self, n: Int) -> [u8] {
  if 0 <= n < @slots.size { @slots[n].received.frame } else { @history.last().frame }
}

// The block in this place, as the logs have it now.
pub spec fn Window.block(self, n: Int) -> Block {
  Block { frame: @frame(n), by_rows: @made(n), by_columns: @made(n + 1) }
}

// How the oldest block would be remembered, if it left now.
pub spec fn Window.departure(self) -> Departure {
  Departure {
    previous: @history.last(),
    block: @block(0),
    next: if @slots.size >= 2 { @block(1) } else { none },
  }
}

pub spec fn Window.check(self, n: Int, row: Int) -> Check {
  @checks.get(@start + (n + 1) * side + row) else 0
}

spec fn Window.has_running_checks(self) -> Bool {
  every n in 0..@slots.size {
    every row in 0..side {
      @check(n, row) == running_check(@block(n - 1), @block(n), row)
    }
  }
}

// Whether what's kept for the block to come matches the newest block's columns.
spec fn Window.is_ready_for_next(self) -> Bool {
  newest = @slots.size - 1
  every row in 0..side {
    @column_checks[row] == layout.check_of_column(@frame(newest), row)
      and @check(newest + 1, row) == unknown ^ effect(@made(newest), next_rows + row)
  }
}

// In any window, each stored check is what its codeword's current bits give, counting those of the
// released block as they were when it left.
pub proof fn checks_match_bits(window: Window, n: Int, row: Int) {
  require 0 <= n < window.size(), 0 <= row < side

  spec previous = if n == 0 { window.history.last() } else { window.block(n - 1) }
  claim window.check(n, row) == check_of_codeword(previous, window.block(n), row)

  now = window.block(n - 1)
  blocks.running_check_is_right(now, window.block(n), row)
  bch.same_check(0, side, at => now.bit(at, row), at => previous.bit(at, row))
}

pub fn Window.new() -> Window {
  claim result.size() == 0
    and not result.is_closed
    and result.history == History { frames: [], gone: [] }

  var checks = List<Check>()
  checks.reserve_exact(usual_check_count)
  checks.grow_to(2 * side, unknown)
  Window {
    slots: [],
    checks,
    touched: List.filled(2 * mark_words, u64(0)),
    standings: List.filled(2 * side, Standing.uncorrected),
    start: 0,
    column_checks: lead_in.columns.checks,
    scratch: sweep.Scratch.new(),
    flips: Flips.new(),
    spare_log: Log.new(),
    history: proof_only(History { frames: [], gone: [] }),
    is_closed: proof_only(false),
  }
}

pub fn Window.size(self) -> Size { @slots.size }

// Where the entries start for the block that's held in this place, counting from 0.
fn Window.first_row(self, n: Int) -> Int {
  require -1 <= n <= @size() + 1

  @start + (n + 1) * side
}

fn Window.checks_of(self, n: Int) -> [Check] {
  require -1 <= n <= @size()

  @checks[@first_row(n)..@first_row(n + 1)]
}

// How many of the held blocks' rows fail their checks.
pub fn Window.unresolved_checks(self) -> Size {
  claim result <= side * @size()

  count_unresolved(@checks[@first_row(0)..@first_row(@size())])
}

// Takes in the next block.
internal fn Window.admit(edit self, frame: [u8]) {
  require frame.size == layout.frame_size
  proved require not @is_closed
  claim @size() == (old self).size() + 1 and not @is_closed
  claim @checks_of(-1) == (old self).checks_of(-1)
  claim @history.frames == old @history.frames + [frame] and @history.gone == old @history.gone

  first = @first_row(@size())
  received = Received(frame, edit @checks[first..], edit @column_checks)
  open_rows(edit @checks[first..], edit @touched.last_items(mark_words))
  @slots.push(Slot {
    received,
    log: replace(edit @spare_log, Log.new()),
    statistics: Statistics {},
  })

  @checks.grow_by(side, unknown)
  @touched.grow_by(mark_words, 0)
  @standings.grow_by(side, :uncorrected)
  @history = proof_only(History { frames: @history.frames + [frame], gone: @history.gone })

  proof if are_flawless(@history.frames) { flawless_start(old @history.frames, frame) }
  spec (before, newest) = (old self, @slots.size - 1)
  prove every n in -1..newest { @block(n) == before.block(n) }
  prove every n in 0..newest {
    every row in 0..side { @check(n, row) == before.check(n, row) }
  }

  prove every row in 0..side {
    @check(newest, row) == running_check(@block(newest - 1), @block(newest), row)
  } by {
    // The new block has no corrections yet, so only those of the one before count.
    change = effect(before.made(newest - 1), next_rows + row)
    arrival = blocks.check_on_arrival(before.frame(newest - 1), frame, row)
    prove running_check(@block(newest - 1), @block(newest), row) == arrival ^ change
    prove before.check(newest, row) == unknown ^ change
    prove @check(newest, row) == (before.check(newest, row) ^ arrival) ^ unknown
    cancel_unknown(change, arrival)
  }
}

// Takes `unknown` back out of a new block's checks, and marks the rows that need a visit.
simd fn open_rows(edit checks: [Check], edit touched: [u64]) {
  require checks.size == side, touched.size == mark_words
  claim every row in 0..side { checks[row] == (old checks)[row] ^ unknown }

  simd512.enable()
  for word in 0..mark_words {
    invariant every row in 0..side {
      checks[row] == if row < 64 * word { (old checks)[row] ^ unknown } else { (old checks)[row] }
    }

    edit part = checks.chunk(word, 64)
    for k in 0..64 { part[k] ^= unknown }
    touched[word] = masks.bitmask_x64(k => part[k] != 0)
  }
}

// Takes in a feed's closing frame. No later block protects it, but it needs little, since its
// payload is known to be zeros.
internal fn Window.admit_closing(edit self, frame: [u8]) {
  require frame.size == layout.frame_size
  proved require not @is_closed
  claim @size() == (old self).size() + 1
  claim @checks_of(-1) == (old self).checks_of(-1)
  claim @history.frames == old @history.frames + [layout.without_payload(frame)]
    and @history.gone == old @history.gone

  @admit(layout.parity_only(frame))
  first = @first_row(@size())
  @checks[first..first + side - bch.parity_bits].fill(0)
  @is_closed = proof_only(true)
}

// Visits the touched rows of each block, from the oldest to the newest. Returns whether there were
// any. Their corrections touch other rows, so it takes several sweeps for the window to settle.
pub simd fn Window.sweep(edit self) -> Bool {
  claim @size() == (old self).size() and @is_closed == old @is_closed
  claim @history == old @history

  // The released block is never revised.
  claim @checks_of(-1) == (old self).checks_of(-1)

  var found_any = false
  for n in 0..@slots.size { found_any |= @visit(n) }
  found_any
}

// Visits the touched rows of the block in this place.
inline fn Window.visit(edit self, n: Size) -> Bool {
  require n < @slots.size
  claim @size() == (old self).size() and @is_closed == old @is_closed
  claim @history == old @history
  claim @checks_of(-1) == (old self).checks_of(-1)

  proof if are_flawless(@history.frames) { flawless_checks_are_resolved(self, n) }
  first = @first_row(n)
  edit slot = @slots[n]
  found_any = sweep.correct_rows(
    edit @checks[first - side..first + 2 * side],
    edit @standings[n * side..(n + 3) * side],
    edit @touched[n * mark_words..(n + 3) * mark_words],
    edit slot.log,
    edit slot.statistics,
    edit @scratch,
    follows_released: n == 0,
  )

  // One log has changed, and with it one term of each check in three blocks.
  spec (before, was, now) = (old self, (old self).made(n), @made(n))
  prove every m in -1..@slots.size + 1 {
    @frame(m) == before.frame(m) and (m == n or @made(m) == before.made(m))
  }

  prove every at in 0..3 * side {
    @check(n - 1, at) ^ effect(now, at) == before.check(n - 1, at) ^ effect(was, at)
  } by {
    prove @check(n - 1, at) == @checks[first - side..first + 2 * side][at]
    prove before.check(n - 1, at) == before.checks[first - side..first + 2 * side][at]
  }

  prove every m in 0..@slots.size {
    every row in 0..side {
      @check(m, row) == running_check(@block(m - 1), @block(m), row)
    }
  } by {
    prove before.check(m, row) == running_check(before.block(m - 1), before.block(m), row)
    if n - 1 <= m <= n + 1 {
      at = (m - n + 1) * side + row
      prove @check(m, row) == @check(n - 1, at) and before.check(m, row) == before.check(n - 1, at)
      replace_effect(
        @check(m, row),
        blocks.check_on_arrival(before.frame(m - 1), before.frame(m), row),
        effect(before.made(m - 1), next_rows + row),
        effect(before.made(m), own_rows + row),
        effect(before.made(m + 1), row),
        effect(now, at),
      )
    } else {
      prove @check(m, row) == before.check(m, row)
    }
  }

  spec end = @slots.size
  prove every row in 0..side {
    @is_closed or @check(end, row) == unknown ^ effect(@made(end - 1), next_rows + row)
  } by {
    if n == end - 1 {
      prove @check(end, row) == @check(n - 1, next_rows + row)
        and before.check(end, row) == before.check(n - 1, next_rows + row)
      replace_effect(
        @check(end, row),
        unknown,
        effect(was, next_rows + row),
        0,
        0,
        effect(now, next_rows + row),
      )
    } else {
      prove @check(end, row) == before.check(end, row)
    }
  }

  found_any
}

// Lets the oldest block go. If no block follows it, none of its columns could be checked. If its
// frame may have been lost, none of its rows could.
pub fn Window.release(edit self, index: Int) -> Released {
  require @size() >= 1
  claim @size() == (old self).size() - 1 and result.index == index and @is_closed == old @is_closed

  // The block that left is the one that's now kept from revision, and the others stay in order.
  claim every n in 0..@size() { identical(@slots[n], (old @slots)[n + 1]) }
  claim @checks[@start..] == (old @checks)[(old self).first_row(0)..]

  // The user is given that block's current bits, and it's clean exactly when they pass every check
  // and its frame can't have been lost.
  claim (old self).departure().explains(result)
  claim @history.frames == old @history.frames
    and @history.gone == old @history.gone + [(old self).departure()]

  spec departure = @departure()
  distance = @distance_from_stuck()
  unresolved_rows = @failed_rows(0)
  unresolved_columns = if @size() >= 2 { @failed_rows(1) } else { side }
  proof stored_checks_are_between(self, 0)

  var oldest = @slide()
  proof layout.carried_bits(oldest.received.frame, oldest.received.payload)
  var payload = (take oldest.received).into_payload()
  @flips.add_by_rows(oldest.log)
  if @slots.first() is some(next) { @flips.add_by_columns(next.log) }
  spec flips = @flips
  prove every row in 0..side {
    every column in 0..side {
      flips.has(row, column) == departure.block.is_corrected(row, column)
    }
  }

  corrected_bits = @flips.apply(edit payload)
  prove corrected_bits == departure.block.corrected_bits()
  prove history.is_payload_of(payload, departure.block)
  statistics = Statistics {
    ..oldest.statistics,
    corrected_bits,
    unresolved_rows: if may_be_lost(distance, corrected_bits) { side } else { unresolved_rows },
    unresolved_columns,
  }

  @spare_log = take oldest.log
  @spare_log.clear()
  Released(index, payload, statistics)
}

// How many rows of the block in this place count as failed. Where the polarity is swapped they all
// do, since any corrections there are wrong.
fn Window.failed_rows(self, n: Size) -> Size {
  require n < @size()

  if @slots[n].received.is_swapped { side } else { count_unresolved(@checks_of(n)) }
}

// Removes the oldest block. The checks before `start` are only dropped now and then.
fn Window.slide(edit self) -> Slot {
  require @size() >= 1
  claim identical(result, (old @slots)[0]) and identical(@slots, (old @slots)[1..])
  claim @checks[@start..] == (old @checks)[(old self).first_row(0)..]
  claim @history.frames == old @history.frames and @is_closed == old @is_closed
  claim @history.gone == old @history.gone + [(old self).departure()]

  spec departure = @departure()
  @history = proof_only(History { frames: @history.frames, gone: @history.gone + [departure] })
  @touched.remove_range(0, mark_words)
  @standings.remove_range(0, side)
  @start += side
  if 3 * @start >= @checks.size {
    @checks.remove_range(0, @start)
    @start = 0
  }

  oldest = @slots.remove(0)
  spec before = old self
  prove every n in -1..@slots.size + 1 { @made(n) == before.made(n + 1) }
  prove every n in -1..@slots.size { @block(n) == before.block(n + 1) }
  prove every n in 0..@slots.size + 1 {
    every row in 0..side { @check(n, row) == before.check(n + 1, row) }
  }

  oldest
}

// How far the oldest block's frame was from a stuck one, counted only as far as could matter.
fn Window.distance_from_stuck(self) -> Int {
  require @size() >= 1
  spec distance = layout.distance_from_stuck(@frame(0))
  spec limit = 2 * @most_corrected()
  claim if distance <= limit { result == distance } else { result > limit }

  @slots[0].received.distance_from_stuck(limit: 2 * @most_corrected())
}

fn Window.most_corrected(self) -> Int {
  require @size() >= 1

  @slots[0].log.most_flips() + if @size() >= 2 { @slots[1].log.most_flips() } else { 0 }
}

// Whether a stuck fiber explains a frame about as well as the corrections do. The checks show
// that for ordinary payloads, but some can bring a real frame within a few bits of a stuck one. The
// factor of 2 allows for noise that happens to fall on some of those bits.
fn may_be_lost(distance_from_stuck: Int, corrected_bits: Size) -> Bool {
  distance_from_stuck <= 2 * corrected_bits
}

simd fn count_unresolved(checks: [Check]) -> Size {
  claim result == checks.count(check => check != 0)

  simd512.enable()
  checks.count(check => check != 0)
}
