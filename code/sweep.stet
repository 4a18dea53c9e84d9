// Visits the touched rows of one block. corrections.stet says what becomes of their corrections.

part proofs/sweep

import masks
import cpu/simd
import cpu/simd512
import ./batch
import ./bch { Check, max_errors }
import ./corrections {
  Crossing, Proposal, Proposals, Row, is_a_bit, is_flipped, next_rows, own_rows,
}
import ./layout { side }
import ./log { Log }
import ./report { Statistics }
import ./vectors { append_chosen, half_of_mask, load_shorts, shorts }

// Up to this many rows are quicker to locate one at a time than in a batch.
const few_rows = 6

// A block's rows have a bit each, in this many words, to say which are touched.
pub const mark_words = side / 64

// What flipping the bit at each crossing does to the row's own check.
const own_effects = list_own_effects()

// How far a row's check is believed when it's resolved. One that was resolved by a correction may
// hide errors, so it's doubted once a crossing row has disagreed with it.
pub type Standing = uncorrected | corrected | doubted

// Working space for batches. `queue` has room for a whole vector after a block's last row.
// `crossed` has a byte for each row that a batch may touch, which is quicker to set than a bit.
pub type Scratch { queue: [u16; side + 32], crossed: [u8; 3 * side] }

pub fn Scratch.new() -> Scratch { Scratch { queue: [0; side + 32], crossed: [0; 3 * side] } }

// What flipping a row's bit does to that row's own check.
pub spec fn own_effect(crossing: Crossing) -> Check {
  if crossing < own_rows { return bch.signature(crossing) }
  if crossing < next_rows { 0 } else { bch.signature(side + crossing - next_rows) }
}

// What a correction does to the check of a row, which is numbered as a crossing is.
pub spec fn effect_of_one(proposal: Proposal, at: Int) -> Check {
  row = Int(proposal.row)
  [a, b, c] = proposal.crossings
  if at == own_rows + row { return own_effect(a) ^ own_effect(b) ^ own_effect(c) }
  if own_rows <= at < next_rows or not proposal.flips(row, at) { return 0 }
  bch.signature(if at < own_rows { side + row } else { row })
}

pub spec fn effect(made: [Proposal], at: Int) -> Check {
  last = made.size - 1
  if last < 0 { 0 } else { effect(made[..last], at) ^ effect_of_one(made[last], at) }
}

// Whether the checks have changed just as the corrections have, and a released block hasn't.
pub spec fn are_in_step(
  old_checks: [Check],
  old_made: [Proposal],
  checks: [Check],
  made: [Proposal],
  follows_released: Bool,
) -> Bool {
  require old_checks.size == 3 * side, checks.size == 3 * side

  (every at in 0..3 * side {
    checks[at] ^ effect(made, at) == old_checks[at] ^ effect(old_made, at)
  })
    and if follows_released {
      (every at in 0..own_rows { checks[at] == old_checks[at] }) and every row in 0..side {
        every at in 0..own_rows { is_flipped(made, row, at) == is_flipped(old_made, row, at) }
      }
    }
}

pub spec fn are_resolved(checks: [Check]) -> Bool {
  every check in checks { check == 0 }
}

// `checks`, `standings` and `touched` cover three blocks: the previous one, this one and the next.
// Returns whether any of this one's rows were touched.
pub inline fn correct_rows(
  edit checks: [Check],
  edit standings: [Standing],
  edit touched: [u64],
  edit log: Log,
  edit statistics: Statistics,
  edit scratch: Scratch,
  follows_released: Bool,
) -> Bool {
  require checks.size == 3 * side, standings.size == 3 * side, touched.size == 3 * mark_words
  claim if follows_released { checks[..own_rows] == (old checks)[..own_rows] }
  claim are_in_step(old checks, old log.made, checks, log.made, follows_released)
  claim if are_resolved((old checks)[own_rows..next_rows]) {
    checks == old checks and log.made == old log.made
  }

  var count = 0
  for word in 0..mark_words { count += touched[mark_words + word].count_ones() }
  if count == 0 { return false }
  if count <= few_rows {
    correct_singly(
      count,
      edit checks,
      edit standings,
      edit touched,
      edit log,
      edit statistics,
      follows_released,
    )
  } else {
    correct_in_batches(
      edit checks,
      edit standings,
      edit touched,
      edit log,
      edit statistics,
      edit scratch,
      follows_released,
    )
  }

  touched.chunk(1, mark_words).fill(0)
  true
}

// Finding the `count` rows takes no branch, since one for each word would be hard to predict.
inline fn correct_singly(
  count: Int,
  edit checks: [Check],
  edit standings: [Standing],
  edit touched: [u64],
  edit log: Log,
  edit statistics: Statistics,
  follows_released: Bool,
) {
  proved require checks.size == 3 * side and standings.size == 3 * side
  proved require touched.size == 3 * mark_words
  proved require count == touched[mark_words..2 * mark_words].sum(mark => mark.count_ones())
  claim are_in_step(old checks, old log.made, checks, log.made, follows_released)
  claim if are_resolved((old checks)[own_rows..next_rows]) {
    checks == old checks and log.made == old log.made
  }

  var marks = [u64(0); mark_words], marked_words: u64 = 0
  for word in 0..mark_words {
    marks[word] = touched[mark_words + word]
    marked_words |= u64(marks[word] != 0) << word
  }

  for done in 0..count {
    invariant marks.sum(mark => mark.count_ones()) == count - done
    invariant marked_words < 1 << mark_words
    invariant every word in 0..mark_words { has_bit(marked_words, word) == (marks[word] != 0) }

    word = masks.first_set_bit(marked_words)
    row = Row(64 * word + masks.first_set_bit(marks[word]))
    marks[word] = masks.clear_first_set_bit(marks[word])
    marked_words ^= u64(marks[word] == 0) << word

    if checks[own_rows + row] == 0 { continue }
    statistics.rows_decoded += 1
    proposal = propose(row, bch.locate(checks[own_rows + row]) else continue)
    if proposal.has_repeat() { continue }
    spec before = checks
    if try_to_make(proposal, follows_released, edit checks, edit standings, edit statistics) {
      proof step_on(
        old checks,
        old log.made,
        before,
        log.made,
        checks,
        [proposal],
        follows_released,
      )
      for crossing in proposal.crossings { touched[crossing / 64] |= u64(1) << (crossing % 64) }
      log.add(proposal)
    }
  }
}

// A correction changes no other check of its own block, so the rows can be located side by side.
// The corrections are still made in order, since one can cast doubt on the next.
simd fn correct_in_batches(
  edit checks: [Check],
  edit standings: [Standing],
  edit touched: [u64],
  edit log: Log,
  edit statistics: Statistics,
  edit scratch: Scratch,
  follows_released: Bool,
) {
  require checks.size == 3 * side, standings.size == 3 * side, touched.size == 3 * mark_words
  claim are_in_step(old checks, old log.made, checks, log.made, follows_released)
  claim if are_resolved((old checks)[own_rows..next_rows]) {
    checks == old checks and log.made == old log.made
  }

  simd512.enable()
  simd.enable_gathers()
  count = list_rows(touched.chunk(1, mark_words), edit scratch.queue)
  for first in 0..count by batch.size {
    queued = u64.max_value() >> max(first + batch.size - count, 0)
    rows = rows_from(scratch.queue, first)
    var positions = [[u16(0); batch.size]; max_errors]
    located = locate_rows(rows, queued, checks, edit positions, edit statistics)
    if located == 0 { continue }

    proposals = propose_batch(rows, positions)
    spec before = checks
    made = make_batch(
      proposals,
      located & ~masks.bitmask_x64(k => proposals.at(k).has_repeat()),
      follows_released,
      edit checks,
      edit standings,
      edit statistics,
      edit scratch.crossed,
    )
    spec added = proposals.chosen(made, 0, batch.size)
    proof step_on(old checks, old log.made, before, log.made, checks, added, follows_released)
    log.add_batch(proposals, made)
  }

  mark_crossed(edit scratch.crossed.chunk(0, side), edit touched.chunk(0, mark_words))
  mark_crossed(edit scratch.crossed.chunk(2, side), edit touched.chunk(2, mark_words))
}

// Returns a bit for each of the `queued` rows whose errors were located.
inline fn locate_rows(
  rows: [Row; batch.size],
  queued: u64,
  checks: [Check],
  edit positions: batch.Positions,
  edit statistics: Statistics,
) -> u64 {
  require checks.size == 3 * side
  claim if are_resolved(checks[own_rows..next_rows]) { result == 0 }

  var own = [Check(0); batch.size]
  for k in 0..batch.size { own[k] = checks[own_rows + Int(rows[k])] }
  unresolved = queued & masks.bitmask_x64(k => own[k] != 0)
  statistics.rows_decoded = statistics.rows_decoded.checked_add(unresolved.count_ones())
    else panic("a block's rows aren't decoded 2^63 times")
  unresolved & batch.locate(own, edit positions)
}

// Tries the proposals whose bits are set in `located`, and returns the bits of those that it made.
inline fn make_batch(
  proposals: Proposals,
  located: u64,
  follows_released: Bool,
  edit checks: [Check],
  edit standings: [Standing],
  edit statistics: Statistics,
  edit crossed: [u8; 3 * side],
) -> u64 {
  require checks.size == 3 * side, standings.size == 3 * side
  proved require every k in 0..batch.size {
    if has_bit(located, k) { is_well_formed(proposals.at(k)) }
  }

  claim are_in_step(
    old checks,
    [],
    checks,
    proposals.chosen(result, 0, batch.size),
    follows_released,
  )

  var left = located, made = located
  spec var next = 0
  while left != 0 {
    // The checks have changed for just the lanes before `next` that are still set in `made`.
    invariant are_in_step(old checks, [], checks, proposals.chosen(made, 0, next), follows_released)
    invariant every k in 0..batch.size { has_bit(left, k) == (k >= next and has_bit(located, k)) }
    invariant every k in next..batch.size { has_bit(made, k) == has_bit(located, k) }

    spec (before, made_before) = (checks, made)
    k = masks.first_set_bit(left)
    left = masks.clear_first_set_bit(left)
    proposal = proposals.at(k)
    if try_to_make(proposal, follows_released, edit checks, edit standings, edit statistics) {
      for crossing in proposal.crossings { crossed[crossing] = 1 }
      proof step_on(
        old checks,
        [],
        before,
        proposals.chosen(made, 0, next),
        checks,
        [proposal],
        follows_released,
      )
      proof same_choice(proposals, made, k, made, next)
    } else {
      made ^= u64(1) << k
      proof same_choice(proposals, made, k + 1, made_before, next)
    }

    spec next = k + 1
  }

  proof same_choice(proposals, made, batch.size, made, next)
  made
}

// Updates the checks for a correction and returns true, unless it's rejected or held back.
inline fn try_to_make(
  proposal: Proposal,
  follows_released: Bool,
  edit checks: [Check],
  edit standings: [Standing],
  edit statistics: Statistics,
) -> Bool {
  require checks.size == 3 * side, standings.size == 3 * side
  proved require is_well_formed(proposal)
  claim if result {
    are_in_step(old checks, [], checks, [proposal], follows_released)
  } else {
    checks == old checks
  }

  row = Int(proposal.row)
  [a, b, c] = proposal.crossings
  prove every at in 0..3 * side { effect([proposal], at) == effect_of_one(proposal, at) }
  prove every r in 0..side {
    every at in 0..3 * side { is_flipped([proposal], r, at) == proposal.flips(r, at) }
  }

  proof own_effects_are_listed()

  // This is what lets the row's check be set to 0, so nothing rests on how the errors were located.
  if own_effects[a] ^ own_effects[b] ^ own_effects[c] != checks[own_rows + row] { return false }

  // None of it is made, since the rest is only right if that part is.
  if follows_released and min(a, min(b, c)) < own_rows {
    statistics.rejected_corrections += 1
    return false
  }

  // A row with too many errors can pass for one with three others, but hardly ever for one with
  // fewer. So three are suspect if the check that crosses any of them says that it's right.
  (at_a, at_b, at_c) = (checks[a], checks[b], checks[c])
  if (at_a == 0 or at_b == 0 or at_c == 0) and is_a_bit(a) and is_a_bit(b) and is_a_bit(c) {
    if hold_back(proposal, checks, edit standings) { return false }
  }

  (in_previous, in_next) = (bch.signature(side + row), bch.signature(row))
  checks[a] = at_a ^ if a < own_rows { in_previous } else { in_next }
  checks[b] = at_b ^ if b < own_rows { in_previous } else { in_next }
  checks[c] = at_c ^ if c < own_rows { in_previous } else { in_next }
  checks[own_rows + row] = 0
  standings[own_rows + row] = :corrected
  prove every at in 0..3 * side { checks[at] == (old checks)[at] ^ effect_of_one(proposal, at) }

  prove every at in 0..3 * side {
    checks[at] ^ effect_of_one(proposal, at) == (old checks)[at]
  } by {
    undo_effect((old checks)[at], effect_of_one(proposal, at))
  }

  true
}

// Returns whether a resolved check that's still believed crosses the proposal. A corrected row only
// gets to hold back one, or a wrong correction could keep out all those that would undo it.
inline fn hold_back(proposal: Proposal, checks: [Check], edit standings: [Standing]) -> Bool {
  require checks.size == 3 * side, standings.size == 3 * side

  var is_held_back = false
  for crossing in proposal.crossings {
    if checks[crossing] != 0 { continue }
    is_held_back |= standings[crossing] != :doubted
    if standings[crossing] == :corrected { standings[crossing] = :doubted }
  }

  is_held_back
}

// Whether a proposal names no bit twice, and no other row of its own block.
spec fn is_well_formed(proposal: Proposal) -> Bool {
  not proposal.has_repeat() and crosses_rightly(proposal)
}

spec fn crosses_rightly(proposal: Proposal) -> Bool {
  every n in 0..max_errors {
    is_a_bit(proposal.crossings[n]) or proposal.crossings[n] == own_rows + proposal.row
  }
}

inline fn propose(row: Row, correction: bch.Correction) -> Proposal {
  claim crosses_rightly(result)

  var crossings = [Crossing(0); max_errors]
  for n in 0..max_errors {
    position = if n < correction.count { correction.positions[n] } else { bch.length }
    crossings[n] = crossing_at(u16(position), row)
  }

  Proposal { row, crossings }
}

inline fn propose_batch(rows: [Row; batch.size], positions: batch.Positions) -> Proposals {
  claim every k in 0..batch.size { crosses_rightly(result.at(k)) }

  var crossings = [[Crossing(0); batch.size]; max_errors]
  for n in 0..max_errors {
    for k in 0..batch.size { crossings[n][k] = crossing_at(positions[n][k], rows[k]) }
  }

  Proposals { rows, crossings }
}

// A missing error crosses the row itself, whose check is about to be cleared. So every correction
// can be made as if it had three, with no branch.
inline fn crossing_at(position: u16, row: Row) -> Crossing {
  claim is_a_bit(result) or result == own_rows + row

  if position < bch.length { position + (position & side) } else { own_rows + row }
}

// Moves a block's marks from bytes to bits.
inline fn mark_crossed(edit crossed: [u8], edit marks: [u64]) {
  for word in 0..mark_words {
    marks[word] |= masks.bitmask_x64(k => crossed[64 * word + k] != 0)
    for k in 0..64 { crossed[64 * word + k] = 0 }
  }
}

// Lists the rows that are marked, and returns how many there are.
inline fn list_rows(marks: [u64], edit queue: [u16]) -> Int {
  require marks.size == mark_words, queue.size == side + 32
  claim 0 <= result <= side

  var count = 0
  for part in 0..side / 32 {
    rows = shorts(k => u16(32 * part + k))
    chosen = half_of_mask(marks[part / 2], part % 2)
    count = append_chosen(rows, chosen, edit queue, count)
  }

  count
}

// What's past the end of the queue is left over from earlier, and only has to be some row.
inline fn rows_from(queue: [u16], first: Int) -> [Row; batch.size] {
  var rows = [Row(0); batch.size]
  for half in 0..2 {
    listed = load_shorts(queue, first + 32 * half)
    for k in 0..32 { rows[32 * half + k] = listed[k] % side }
  }

  rows
}

fn list_own_effects() -> [Check; 3 * side] {
  var listed = [Check(0); 3 * side]
  for n in 0..side {
    listed[n] = bch.signature(n)
    listed[next_rows + n] = bch.signature(side + n)
  }

  listed
}
