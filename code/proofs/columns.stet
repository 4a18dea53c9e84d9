// After any number of rows, a quotient's ten bits give its sum, if they're weighed rightly. The
// build works those weights out backward from `check_weights`, and tries each step between them.

part of columns

// The sum of the first `count` weights whose planes have this column's bit set.
spec fn weigh(planes: [Words], weights: [u32], column: Int, count: Int) -> u32 {
  require 0 <= count <= planes.size, count <= weights.size

  if count == 0 { return 0 }
  weigh(planes, weights, column, count - 1)
    ^ only_if(bit_in(planes[count - 1], column), weights[count - 1])
}

spec fn only_if(is_set: Bool, weight: u32) -> u32 {
  if is_set { weight } else { 0 }
}

// The check of a column's first `count` bits, with the mask still on.
spec fn check_so_far(frame: [u8], column: Int, count: Int) -> Check {
  require 0 <= count <= side

  bch.check_of(0, count, row => frame_bit(frame, row, column))
}

// One of that check's sums, as it would be if position 0 had the locator 1.
spec fn sum_so_far(frame: [u8], column: Int, sum: Int, count: Int) -> Check {
  require 0 <= count <= side, 0 <= sum < 3

  sum_in(check_so_far(frame, column, count), sum, count > 0 and frame_bit(frame, 0, column))
}

// One of that check's parities, as it would be if position 0 counted as even.
spec fn parity_so_far(frame: [u8], column: Int, bit: Int, count: Int) -> Bool {
  require 0 <= count <= side

  has_bit(check_so_far(frame, column, count), bit) != (count > 0 and frame_bit(frame, 0, column))
}

fn sum_in(check: Check, sum: Int, has_first: Bool) -> Check {
  require 0 <= sum < 3

  (check & (Check(1023) << (10 * sum))) ^ (Check(has_first) << (10 * sum))
}

spec fn is_quotient(planes: [Words], sum: Int, frame: [u8], count: Int) -> Bool {
  require planes.size == 10, 0 <= sum < 3, 0 <= count <= side

  every column in 0..side {
    weigh(planes, steps.weights[sum][count], column, 10) == sum_so_far(frame, column, sum, count)
  }
}

spec fn are_parities(even: Words, odd: Words, frame: [u8], count: Int) -> Bool {
  require 0 <= count <= side

  every column in 0..side {
    bit_in(even, column) == parity_so_far(frame, column, 30, count)
      and bit_in(odd, column) == parity_so_far(frame, column, 31, count)
  }
}

// Whether these planes are right for a frame's first `count` rows.
spec fn are_sums(planes: [Words; plane_count], frame: [u8], count: Int) -> Bool {
  require 0 <= count <= side

  is_quotient(planes[0..10], 0, frame, count)
    and is_quotient(planes[10..20], 1, frame, count)
    and is_quotient(planes[20..30], 2, frame, count)
    and are_parities(planes[even_rows], planes[odd_rows], frame, count)
    and (count == 0 or every column in 0..side {
      bit_in(planes[first_row], column) == frame_bit(frame, 0, column)
    })
}

// A ring's planes, oldest first.
spec fn turned(ring: [Words; 10], turn: Int) -> [Words] {
  opaque

  require turn >= 0
  claim result.size == 10 and every n in 0..10 { result[n] == ring[(turn + n) % 10] }

  range_list(0, 10).map(n => ring[(turn + n) % 10])
}

// What the divisor's first `count` terms add to a quotient's next bit.
spec fn feedback(planes: [Words], sum: Int, column: Int, count: Int) -> Bool {
  require planes.size == 10, 0 <= sum < 3, 0 <= count <= 10

  if count == 0 { return false }
  feedback(planes, sum, column, count - 1)
    != (has_term(sum, count - 1) and bit_in(planes[count - 1], column))
}

fn has_term(sum: Int, n: Int) -> Bool {
  require 0 <= sum < 3, 0 <= n < 10

  (divisors[sum] >> n) & 1 == 1
}

// What a set bit in this row adds to a sum.
fn weight_of_row(sum: Int, row: Int) -> Check {
  require 0 <= sum < 3, 0 <= row < side

  sum_in(bch.signature(row), sum, row == 0)
}

// For each sum, `weights` has those of a quotient's bits after each number of rows.
type Steps { weights: [[[Check; 10]; side + 1]; 3], have_passed: Bool }
  claim if @have_passed {
    every sum in 0..3 {
      every row in 0..side {
        is_step(@weights[sum][row], @weights[sum][row + 1], sum, row)
      }
    }
  }

fn is_step(before: [Check; 10], after: [Check; 10], sum: Int, row: Int) -> Bool {
  require 0 <= sum < 3, 0 <= row < side

  weight = weight_of_row(sum, row)
  before[0] == weight and after[9] == weight and every n in 1..10 {
    after[n - 1] == before[n] ^ if has_term(sum, n) { weight } else { 0 }
  }
}

const steps = try_steps(list_step_weights())

fn try_steps(weights: [[[Check; 10]; side + 1]; 3]) -> Steps {
  have_passed = every sum in 0..3 {
    every row in 0..side { is_step(weights[sum][row], weights[sum][row + 1], sum, row) }
  }

  Steps { weights, have_passed }
}

fn list_step_weights() -> [[[Check; 10]; side + 1]; 3] {
  var listed = [[[Check(0); 10]; side + 1]; 3]
  for sum in 0..3 {
    for n in 0..10 { listed[sum][side][n] = check_weights[10 * sum + n] }
    for row in reverse 0..side {
      weight = weight_of_row(sum, row)
      listed[sum][row][0] = weight
      for n in 1..10 {
        listed[sum][row][n] = listed[sum][row + 1][n - 1]
          ^ if has_term(sum, n) { weight } else { 0 }
      }
    }
  }

  listed
}

proof fn same_rows(planes: [Words; plane_count], frame: [u8], other: [u8], count: Int) {
  require 0 <= count <= side, count * row_size <= frame.size, count * row_size <= other.size
  require frame[..count * row_size] == other[..count * row_size], are_sums(planes, frame, count)
  claim are_sums(planes, other, count)

  prove every row in 0..count {
    every column in 0..side {
      frame_bit(frame, row, column) == frame_bit(other, row, column)
    }
  }

  prove every column in 0..side {
    check_so_far(frame, column, count) == check_so_far(other, column, count)
  }
}

proof fn check_one_more(frame: [u8], column: Int, count: Int) {
  require 0 <= count < side
  claim check_so_far(frame, column, count + 1)
    == check_so_far(frame, column, count)
      ^ only_if(frame_bit(frame, count, column), bch.signature(count))
}

proof fn sums_add(a: Check, b: Check, sum: Int, x: Bool, y: Bool) {
  require 0 <= sum < 3
  claim sum_in(a ^ b, sum, x != y) == sum_in(a, sum, x) ^ sum_in(b, sum, y) by bits
}

proof fn sum_one_more(frame: [u8], column: Int, sum: Int, count: Int) {
  require 0 <= count < side, 0 <= sum < 3
  claim sum_so_far(frame, column, sum, count + 1)
    == sum_so_far(frame, column, sum, count)
      ^ only_if(frame_bit(frame, count, column), weight_of_row(sum, count))

  check_one_more(frame, column, count)
  has_first = count > 0 and frame_bit(frame, 0, column)
  sums_add(check_so_far(frame, column, count), bch.signature(count), sum, has_first, count == 0)
}

proof fn parities_of_signature(check: Check, row: Int) {
  require 0 <= row < side

  spec is_odd = row == 0 or row % 2 == 1
  claim has_bit(check ^ bch.signature(row), 30) == (has_bit(check, 30) == is_odd) by bits
  claim has_bit(check ^ bch.signature(row), 31) == (has_bit(check, 31) != is_odd) by bits
}

proof fn add_to_parity(before: [Words; 2], after: [Words; 2], frame: [u8], row: Int) {
  require 0 <= row < side, are_parities(before[0], before[1], frame, row)
  require after[1 - row % 2] == before[1 - row % 2]
  require every column in 0..side {
    bit_in(after[row % 2], column)
      == (bit_in(before[row % 2], column) != frame_bit(frame, row, column))
  }

  claim every column in 0..side {
    bit_in(after[0], column) == parity_so_far(frame, column, 30, row + 1)
      and bit_in(after[1], column) == parity_so_far(frame, column, 31, row + 1)
  } by {
    parities_of_signature(check_so_far(frame, column, row), row)
  }
}

proof fn shift_term(
  sum: u32,
  weight: u32,
  row_weight: u32,
  has_feedback: Bool,
  is_set: Bool,
  is_term: Bool,
) {
  claim (sum ^ only_if(has_feedback, row_weight))
      ^ only_if(is_set, weight ^ only_if(is_term, row_weight))
    == (sum ^ only_if(is_set, weight))
      ^ only_if(has_feedback != (is_term and is_set), row_weight) by bits
}

// Moving a quotient's bits down by one changes their sum by just the feedback.
proof fn shift_quotient(
  before: [Words],
  after: [Words],
  sum: Int,
  row: Int,
  column: Int,
  count: Int,
) {
  require before.size == 10, after.size == 10, every n in 0..9 { after[n] == before[n + 1] }
  require 0 <= sum < 3, 0 <= row < side, 0 <= count < 10
  decreases count
  claim weigh(after, steps.weights[sum][row + 1], column, count)
    == weigh(before, steps.weights[sum][row], column, count + 1)
      ^ only_if(feedback(before, sum, column, count + 1), weight_of_row(sum, row))

  weights = steps.weights[sum][row]
  prove steps.have_passed
  prove is_step(weights, steps.weights[sum][row + 1], sum, row)
  if count > 0 {
    shift_quotient(before, after, sum, row, column, count - 1)
    shift_term(
      weigh(before, weights, column, count),
      weights[count],
      weight_of_row(sum, row),
      feedback(before, sum, column, count),
      bit_in(before[count], column),
      has_term(sum, count),
    )
  } else {
    prove has_term(sum, 0) by { cases sum }
  }
}

proof fn add_twice(sum: u32, weight: u32, x: Bool, y: Bool) {
  claim (sum ^ only_if(x, weight)) ^ only_if(y, weight) == sum ^ only_if(x != y, weight) by bits
}

proof fn divide_one_row(before: [Words], after: [Words], sum: Int, frame: [u8], row: Int) {
  require before.size == 10, after.size == 10, every n in 0..9 { after[n] == before[n + 1] }
  require 0 <= sum < 3, 0 <= row < side, is_quotient(before, sum, frame, row)
  require every column in 0..side {
    bit_in(after[9], column) == (frame_bit(frame, row, column) != feedback(before, sum, column, 10))
  }

  claim every column in 0..side {
    weigh(after, steps.weights[sum][row + 1], column, 10) == sum_so_far(frame, column, sum, row + 1)
  } by {
    prove is_step(steps.weights[sum][row], steps.weights[sum][row + 1], sum, row)
    shift_quotient(before, after, sum, row, column, 9)
    sum_one_more(frame, column, sum, row)
    (so_far, weight) = (sum_so_far(frame, column, sum, row), weight_of_row(sum, row))
    add_twice(so_far, weight, feedback(before, sum, column, 10), bit_in(after[9], column))
  }
}

proof fn second_feedback(planes: [Words]) {
  require planes.size == 10
  claim every column in 0..side {
    feedback(planes, 1, column, 10)
      == ((bit_in(planes[0], column) != bit_in(planes[1], column))
        != (bit_in(planes[2], column) != bit_in(planes[3], column)))
  }
}

proof fn same_bits(a: u32, b: u32) {
  require every bit in 0..32 { has_bit(a, bit) == has_bit(b, bit) }
  claim a == b by bits
}

proof fn add_terms(a: u32, b: u32, weight: u32, x: Bool, y: Bool) {
  claim (a ^ b) ^ only_if(x != y, weight)
    == (a ^ only_if(x, weight)) ^ (b ^ only_if(y, weight)) by bits
}

proof fn weights_add(
  a: [Words],
  b: [Words],
  sum: [Words],
  weights: [u32],
  column: Int,
  count: Int,
) {
  require 0 <= count <= weights.size, count <= a.size, count <= b.size, count <= sum.size
  require every n in 0..count {
    bit_in(sum[n], column) == (bit_in(a[n], column) != bit_in(b[n], column))
  }

  decreases count
  claim weigh(sum, weights, column, count)
    == weigh(a, weights, column, count) ^ weigh(b, weights, column, count)

  if count > 0 {
    n = count - 1
    weights_add(a, b, sum, weights, column, n)
    add_terms(
      weigh(a, weights, column, n),
      weigh(b, weights, column, n),
      weights[n],
      bit_in(a[n], column),
      bit_in(b[n], column),
    )
  }
}

proof fn split_weights(planes: [Words; plane_count], sum: Int, column: Int, count: Int) {
  require 0 <= sum < 3, 0 <= count <= 10
  decreases count

  spec (first, weights) = (10 * sum, steps.weights[sum][side])
  claim weigh(planes, check_weights, column, first + count)
    == weigh(planes, check_weights, column, first)
      ^ weigh(planes[first..first + 10], weights, column, count)

  if count > 0 {
    n = count - 1
    split_weights(planes, sum, column, n)
    prove weights[n] == check_weights[first + n] by { cases sum, n }
    add_terms(
      weigh(planes, check_weights, column, first),
      weigh(planes[first..first + 10], weights, column, n),
      weights[n],
      false,
      bit_in(planes[first + n], column),
    )
  }
}

proof fn parts_make_check(check: Check, has_first: Bool) {
  claim sum_in(check, 0, has_first)
      ^ sum_in(check, 1, has_first)
      ^ sum_in(check, 2, has_first)
      ^ only_if(has_bit(check, 30) != has_first, check_weights[even_rows])
      ^ only_if(has_bit(check, 31) != has_first, check_weights[odd_rows])
      ^ only_if(has_first, check_weights[first_row])
    == check by bits
}

proof fn planes_give_check(planes: [Words; plane_count], frame: [u8], column: Int) {
  require are_sums(planes, frame, side), 0 <= column < side
  claim weigh(planes, check_weights, column, plane_count) == check_so_far(frame, column, side)

  split_weights(planes, 0, column, 10)
  split_weights(planes, 1, column, 10)
  split_weights(planes, 2, column, 10)
  unfold weigh(planes, check_weights, column, plane_count) 3
  parts_make_check(check_so_far(frame, column, side), frame_bit(frame, 0, column))
}

proof fn sums_give_check(sums: Sums, column: Int) {
  require sums.added.size == layout.frame_size, 0 <= column < side
  claim weigh(sums.planes, check_weights, column, plane_count)
      ^ weigh(mask.sums.planes, check_weights, column, plane_count)
    == check_of_column(sums.added, column)

  (frame, blank) = (sums.added, mask.sums.added)
  planes_give_check(sums.planes, frame, column)
  planes_give_check(mask.sums.planes, blank, column)
  bch.checks_add(
    0,
    side,
    row => frame_bit(frame, row, column),
    row => frame_bit(blank, row, column),
    row => block_bit(frame, row, column),
  )
}

proof fn weigh_for_parity(planes: [Words; plane_count], column: Int, count: Int) {
  require 0 <= count <= plane_count
  decreases count
  claim weigh(planes, parity_weights, column, count)
    == bch.parity_for(weigh(planes, check_weights, column, count))

  bch.parities_add(0, 0)
  if count > 0 {
    n = count - 1
    weigh_for_parity(planes, column, n)
    prove parity_weights[n] == bch.parity_for(check_weights[n]) by bits
    bch.parities_add(weigh(planes, check_weights, column, n), check_weights[n])
  }
}

proof fn sums_give_parity(sums: Sums, column: Int) {
  require sums.added.size == layout.frame_size, 0 <= column < side
  claim weigh(sums.planes, parity_weights, column, plane_count)
      ^ weigh(mask.sums.planes, parity_weights, column, plane_count)
    == bch.parity_for(check_of_column(sums.added, column))

  sums_give_check(sums, column)
  weigh_for_parity(sums.planes, column, plane_count)
  weigh_for_parity(mask.sums.planes, column, plane_count)
  bch.parities_add(
    weigh(sums.planes, check_weights, column, plane_count),
    weigh(mask.sums.planes, check_weights, column, plane_count),
  )
}
