part of bch

pub proof fn checks_add(
  first: Int,
  count: Int,
  a: fn(Int) -> Bool,
  b: fn(Int) -> Bool,
  sum: fn(Int) -> Bool,
) {
  require 0 <= first, 0 <= count <= length - first, every n in 0..count { sum(n) == (a(n) != b(n)) }
  decreases count
  claim check_of(first, count, sum) == check_of(first, count, a) ^ check_of(first, count, b)

  unfold check_of(first, count, a)
  unfold check_of(first, count, b)
  unfold check_of(first, count, sum)
  if count > 0 {
    checks_add(first, count - 1, a, b, sum)
    (x, y) = (check_of(first, count - 1, a), check_of(first, count - 1, b))
    s = signature(first + count - 1)
    prove (x ^ y) ^ s == (x ^ s) ^ y
      and (x ^ y) ^ s == x ^ (y ^ s)
      and (x ^ s) ^ (y ^ s) == x ^ y by bits
  }
}

pub proof fn same_check(first: Int, count: Int, a: fn(Int) -> Bool, b: fn(Int) -> Bool) {
  require 0 <= first, 0 <= count <= length - first, every n in 0..count { a(n) == b(n) }
  decreases count
  claim check_of(first, count, a) == check_of(first, count, b)

  if count > 0 { same_check(first, count - 1, a, b) }
}

pub proof fn split_check(
  first: Int,
  count: Int,
  more: Int,
  whole: fn(Int) -> Bool,
  rest: fn(Int) -> Bool,
) {
  require 0 <= first, 0 <= count, 0 <= more <= length - first - count
  require every n in 0..more { rest(n) == whole(count + n) }
  decreases more
  claim check_of(first, count + more, whole)
    == check_of(first, count, whole) ^ check_of(first + count, more, rest)

  if more > 0 {
    split_check(first, count, more - 1, whole, rest)
    (x, y) = (check_of(first, count, whole), check_of(first + count, more - 1, rest))
    s = signature(first + count + more - 1)
    prove (x ^ y) ^ s == x ^ (y ^ s) by bits
  }
}

pub proof fn parities_add(a: Check, b: Check) {
  claim parity_for(a ^ b) == parity_for(a) ^ parity_for(b) by bits
}

pub proof fn parity_cancels(check: Check) {
  claim check_of_parity(parity_for(check)) == check by bits
}

pub proof fn empty_check(first: Int, count: Int, is_set: fn(Int) -> Bool) {
  require 0 <= first, 0 <= count <= length - first, every n in 0..count { not is_set(n) }
  claim check_of(first, count, is_set) == 0
}

pub proof fn single_check(first: Int, count: Int, at: Int, is_set: fn(Int) -> Bool) {
  require 0 <= first,
    0 <= at < count <= length - first,
    every n in 0..count { is_set(n) == (n == at) }
  decreases count
  claim check_of(first, count, is_set) == signature(first + at)

  if at == count - 1 {
    empty_check(first, at, is_set)
  } else {
    single_check(first, count - 1, at, is_set)
  }
}

// Parity bits are the last of a row's.
pub proof fn check_of_parity_in_row(parity: u32, is_set: fn(Int) -> Bool) {
  require every n in 0..512 { is_set(n) == has_bit(parity, n - 480) }
  claim check_of(512, 512, is_set) == check_of_parity(parity)

  split_check(512, 480, 32, is_set, n => has_bit(parity, n))
  empty_check(512, 480, is_set)
}

pub proof fn checks_of_parities_add(a: u32, b: u32) {
  claim check_of_parity(a ^ b) == check_of_parity(a) ^ check_of_parity(b)

  checks_add(992, 32, n => has_bit(a, n), n => has_bit(b, n), n => has_bit(a ^ b, n))
}
