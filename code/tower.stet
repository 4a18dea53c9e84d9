// Arithmetic in GF(2^10) with no branches and no table of more than 64 bytes, so that each step is
// one vector instruction for 64 elements.
//
// The powers of x^33, with 0, make a subfield of 32 elements, and any element is `low + high * x`
// for two of those. A logarithm, which is modulo 1023, is kept as its remainders modulo 31 and 33.
// The second is 0 in the subfield, so it depends only on the ratio of `high` to `low`.

import ./field { Element }
import ./vectors { Bytes, bytes, look_up }

// An element, as two from the subfield. Each has five bits, for the first five powers of x^33.
pub data Pair { low: u8, high: u8 }

// An element, as a direction times a `scale` from the subfield. A direction is numbered by the
// logarithm of its ratio, modulo 31, or is one of the two below.
pub data Polar { scale: u8, direction: u8 }

// What a logarithm is multiplied by.
pub type Factor = Int where -field.order < it < field.order

const only_high = 62
const only_low = 63

// This stands for the logarithm of 0. A saturating sum with it picks a table's last entry.
pub const no_log = 255

const pairs = list_pairs()
const logs = list_logs(1)
const inverse_logs = list_logs(-1)
const powers = bytes(log => if log == 63 { 0 } else { Pair.of(from_logs(log, 0)).low })
const direction_logs31 = bytes(direction => u8(log_of_direction(direction) % 31))
const direction_logs33 = bytes(direction => u8(log_of_direction(direction) % 33))

pub fn Pair.of(element: Element) -> Pair { pairs[element] }

pub fn Pair.element(self) -> Element {
  subfield_element(@low) ^ field.multiply(subfield_element(@high), 2)
}

pub inline fn Pair.plus(self, other: Pair) -> Pair {
  Pair { low: @low ^ other.low, high: @high ^ other.high }
}

pub inline fn Pair.is_zero(self) -> Bool { @low | @high == 0 }

pub inline fn Pair.polar(self) -> Polar {
  ratio = look_up(logs, @high).saturating_add(look_up(inverse_logs, @low))
  Polar {
    scale: if @low == 0 { @high } else { @low },
    direction: if @low == 0 { only_high } else { ratio },
  }
}

// This one isn't reduced, so it can be up to 60.
pub inline fn Polar.log31(self) -> u8 {
  look_up(logs, @scale).saturating_add(look_up(direction_logs31, @direction))
}

pub inline fn Polar.log33(self) -> u8 { look_up(direction_logs33, @direction) }

// These add and subtract remainders. Of the two candidates, the wrong one is the larger, if only
// because it has wrapped around.
pub inline fn add_logs(a: u8, b: u8, modulus: u8) -> u8 { min(a +% b, a +% b -% modulus) }

pub inline fn subtract_logs(a: u8, b: u8, modulus: u8) -> u8 { min(a -% b, a -% b +% modulus) }

// A table of 64 elements.
pub type Table { lows: Bytes, highs: Bytes }

pub fn Table.new(entry: fn(Int) -> Pair) -> Table {
  Table { lows: bytes(n => entry(n).low), highs: bytes(n => entry(n).high) }
}

pub inline fn Table.at(self, n: u8) -> Pair {
  Pair { low: look_up(@lows, n), high: look_up(@highs, n) }
}

// A table of 64 elements that has the logarithms of their parts, so that they can be scaled.
pub type Scalable { lows: Bytes, highs: Bytes }

pub fn Scalable.new(entry: fn(Int) -> Element) -> Scalable {
  Scalable {
    lows: bytes(n => logs[Pair.of(entry(n)).low]),
    highs: bytes(n => logs[Pair.of(entry(n)).high]),
  }
}

// Returns entry n times the element of the subfield that has this logarithm.
pub inline fn Scalable.at(self, n: u8, log31: u8) -> Pair {
  Pair {
    low: look_up(powers, log31.saturating_add(look_up(@lows, n))),
    high: look_up(powers, log31.saturating_add(look_up(@highs, n))),
  }
}

// Raises elements to a fixed power.
pub type Power { scale_logs: Bytes, directions: Scalable }

pub fn Power.new(exponent: Factor) -> Power {
  require exponent >= 0

  Power {
    scale_logs: list_logs(exponent),
    directions: Scalable(direction => field.power_of_x(exponent * log_of_direction(direction))),
  }
}

pub inline fn Power.of(self, base: Polar) -> Pair {
  @directions.at(base.direction, look_up(@scale_logs, base.scale))
}

// 528 is 1 modulo 31 and 0 modulo 33, and 496 is the reverse.
pub fn from_logs(log31: Int, log33: Int) -> Element {
  field.power_of_x(528 * log31.floor_mod(31) + 496 * log33.floor_mod(33))
}

pub fn log_of_direction(direction: Int) -> Int {
  claim 0 <= result <= 2 * field.order

  if direction == only_low { return 0 }
  if direction == only_high { return 1 }
  field.log(1 ^ field.multiply(from_logs(direction, 0), 2))
}

// Lists a multiple of the logarithm of each element of the subfield, modulo 31.
pub fn list_logs(factor: Factor) -> Bytes {
  bytes(bits => {
    element = subfield_element(bits)
    if element == 0 { no_log } else { u8((factor * field.log(element)).floor_mod(31)) }
  })
}

fn subfield_element(bits: Int) -> Element {
  var element: Element = 0
  for n in 0..5 {
    if (bits >> n) & 1 == 1 { element ^= field.power_of_x(33 * n) }
  }

  element
}

fn list_pairs() -> [Pair; field.size] {
  var listed = [Pair { low: 0, high: 0 }; field.size]
  for n in 0..field.size {
    pair = Pair { low: u8(n % 32), high: u8(n / 32) }
    listed[pair.element()] = pair
  }

  listed
}
