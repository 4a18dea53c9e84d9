// Does the job of `bch.locate` for 64 rows at once, one to a vector lane.

import masks
import ./bch { Check }
import ./field { Element }
import ./tower { Pair, Power, Scalable, Table, add_logs, from_logs, no_log, subtract_logs }
import ./vectors { Bytes, bytes, look_up }

pub const size = 64

// Each lane has three positions. If it has fewer errors, the others are `bch.length` or more.
pub type Positions = [[u16; size]; bch.max_errors]

// Returns a bit for each lane whose errors were located. A check of 0 has none to locate.
pub inline fn locate(checks: [Check; size], edit positions: Positions) -> u64 {
  digits = split_into_bytes(checks)
  var coarse = [[u8(0); size]; 3], fine = [[u8(0); size]; 3], located = [u8(0); size]
  for k in 0..size {
    (is_located, a, b, c) = locate_one(digits[0][k], digits[1][k], digits[2][k], digits[3][k])
    located[k] = if is_located { 255 } else { 0 }
    (coarse[0][k], coarse[1][k], coarse[2][k]) = (a.coarse, b.coarse, c.coarse)
    (fine[0][k], fine[1][k], fine[2][k]) = (a.fine, b.fine, c.fine)
  }

  for n in 0..3 {
    for k in 0..size { positions[n][k] = 33 * u16(coarse[n][k]) + u16(fine[n][k]) }
  }

  masks.bitmask_x64(k => located[k] != 0)
}

// Returns the first byte of every check, then the second, and so on.
inline fn split_into_bytes(checks: [Check; size]) -> [Bytes; 4] {
  var parts = [[u8(0); 64]; 4], next = [[u8(0); 64]; 4]
  for n in 0..4 {
    parts[n] = vectors.halves_as_bytes(vectors.halves(k => checks[16 * n + k]))
  }

  for n in 0..4 {
    next[n] = bytes(k => parts[n / 2 * 2 + k % 32 / 16][k % 16 * 4 + n % 2 * 2 + k / 32])
  }

  for n in 0..4 {
    parts[n] = bytes(k => next[k / 32 * 2 + n / 2][n % 2 * 32 + k % 32])
  }

  parts
}

// A position, as 33 * `coarse` + `fine`. Only position 0 has a `fine` of 0.
data Place { coarse: u8, fine: u8 }

// This `coarse` is past the end of the codeword.
const no_error = 32

// A check's sums are converted four or six bits at a time.
const low_four = Table(bits => Pair.of(Element(bits % 16)))
const low_six = Table(bits => Pair.of(Element(bits)))
const high_four = Table(bits => Pair.of(Element((bits % 16) << 6)))
const high_six = Table(bits => Pair.of(Element(bits << 4)))
const cubes = Power(3)
const fifth_powers = Power(5)

inline fn locate_one(byte0: u8, byte1: u8, byte2: u8, byte3: u8) -> (Bool, Place, Place, Place) {
  // Adding the sum of the locators to each of them leaves offsets that add up to 0. These are the
  // sums of the offsets' cubes and fifth powers. A missing error counts as one with the locator 0.
  sum = low_six.at(byte0).plus(high_four.at((byte0 >> 6) | (byte1 <<% 2)))
  third = low_six.at(byte1 >> 2).plus(high_four.at(byte2)).plus(cubes.of(sum.polar()))
  fifth = low_four.at(byte2 >> 4).plus(high_six.at(byte3)).plus(fifth_powers.of(sum.polar()))
  is_odd = byte3 ^ (byte3 <<% 1) >= 128

  // If only one locator isn't 0, all three places are its.
  is_single = third.is_zero()
  (has_roots, first, second) = solve_cubic(third, fifth)
  a = place_of(sum.plus(first))
  b = place_of(sum.plus(second))
  c = place_of(sum.plus(first).plus(second))

  // An even count needs a locator of 0 to leave out, or a single one that position 0 can join.
  has_zero = min(a.fine, min(b.fine, c.fine)) == 0
  is_solved = if is_single { fifth.is_zero() } else { has_roots }
  is_count_right = is_odd | (has_zero != is_single)

  // Position 0 counts as odd. If the count is right, it has an error when `has_zero == is_odd`.
  odd_places = (a.coarse ^ a.fine ^ b.coarse ^ b.fine ^ c.coarse ^ c.fine) & 1
  odd_positions = odd_places ^ u8(has_zero == is_odd)

  // An error at position 0 has the locator 0 too, so only the parity tells it from a missing one.
  zero: u8 = if is_odd != is_single { 0 } else { no_error }
  (
    is_solved & is_count_right & (odd_positions == byte3 >> 7),
    Place { ..a, coarse: if (a.fine == 0) & (not is_single) { zero } else { a.coarse } },
    Place {
      coarse: if (b.fine == 0) | is_single { zero } else { b.coarse },
      fine: if is_single { 0 } else { b.fine },
    },
    Place { ..c, coarse: if is_single { no_error } else if c.fine == 0 { zero } else { c.coarse } },
  )
}

// A table's entry has this bit if the equation that it's for has no root.
const no_root = 128

// 21 is a third, modulo 31. A logarithm modulo 33 only has a third if its element is a cube.
const times3_mod31 = bytes(log => u8(3 * log % 31))
const times3_mod33 = bytes(log => u8(3 * log % 33))
const times5_mod31 = bytes(log => u8(5 * log % 31))
const times5_mod33 = bytes(log => u8(5 * log % 33))
const third_mod31 = bytes(log => u8(21 * log % 31))
const third_mod33 = bytes(log => if log % 3 == 0 { u8(log / 3) } else { no_root })

// Adding 11 to a logarithm modulo 33 multiplies by a cube root of 1.
const unturned = Scalable(log33 => from_logs(0, log33))
const turned_once = Scalable(log33 => from_logs(0, log33 + 11))
const turned_twice = Scalable(log33 => from_logs(0, log33 + 22))

// Adding 1 picks a root that's never 0.
const roots_of_low = Table(n => linear_root(Pair { low: u8(n), high: 0 }).plus(Pair.of(1)))
const roots_of_high = Table(n => linear_root(Pair { low: 0, high: u8(n) }))

// The offsets are the roots of y^3 + p y + q, where q is `third` and p q is `fifth`. Returns
// whether it has three, and two of them, or zeros if q is 0.
//
// This is Cardano's method. If u^2 + u is k = p^3 / q^2, the roots are w + v, for each of the three
// cube roots w of q u, where v is p / w.
inline fn solve_cubic(third: Pair, fifth: Pair) -> (Bool, Pair, Pair) {
  (q, pq) = (third.polar(), fifth.polar())
  k31 = subtract_logs(look_up(times3_mod31, pq.log31()), look_up(times5_mod31, q.log31()), 31)
  k33 = subtract_logs(look_up(times3_mod33, pq.log33()), look_up(times5_mod33, q.log33()), 33)
  k = unturned.at(k33, if fifth.is_zero() { no_log } else { k31 })
  root = roots_of_low.at(k.low).plus(roots_of_high.at(k.high))
  u = root.polar()

  w31 = add_logs(look_up(third_mod31, q.log31()), look_up(third_mod31, u.log31()), 31)
  w33 = look_up(third_mod33, add_logs(q.log33(), u.log33(), 33))
  p31 = subtract_logs(add_logs(pq.log31(), 0, 31), add_logs(q.log31(), 0, 31), 31)
  v33 = subtract_logs(subtract_logs(pq.log33(), q.log33(), 33), w33, 33)
  w_scale = if third.is_zero() { no_log } else { w31 }
  v_scale = if fifth.is_zero() { no_log } else { subtract_logs(p31, w31, 31) }
  (
    root.high | w33 < no_root,
    unturned.at(w33, w_scale).plus(unturned.at(v33, v_scale)),
    turned_once.at(w33, w_scale).plus(turned_twice.at(v33, v_scale)),
  )
}

// Returns a root of u^2 + u + k, chosen so that a sum's is the sum of its parts'. Half of the
// elements have none, x^7 among them, but the sum of any two of those has one.
fn linear_root(pair: Pair) -> Pair {
  k = pair.element()
  root = field.quadratic_root(k)
  if field.multiply(root, root) ^ root == k { return Pair.of(root & 1022) }
  Pair.of(field.quadratic_root(k ^ (1 << 7)) & 1022).plus(Pair { low: 0, high: no_root })
}

// A locator's position is 1023 less its logarithm. A scale moves that by a multiple of 33, whose
// inverse modulo 31 is 16.
const scale_places = tower.list_logs(-16)
const coarse_places = bytes(direction => u8((1022 - tower.log_of_direction(direction)) / 33))
const fine_places = bytes(direction => u8((1022 - tower.log_of_direction(direction)) % 33 + 1))

inline fn place_of(locator: Pair) -> Place {
  tower.Polar { scale, direction } = locator.polar()
  coarse = add_logs(look_up(scale_places, scale), look_up(coarse_places, direction), 31)
  fine = look_up(fine_places, direction)
  Place { coarse: if scale == 0 { 0 } else { coarse }, fine: if scale == 0 { 0 } else { fine } }
}
