// Arithmetic in GF(2^10). An element is a polynomial over GF(2), modulo x^10 + x^3 + 1, and ^ adds
// two of them. Every element but 0 is a power of x.

pub const bits = 10
pub const size = 1 << bits

// The number of nonzero elements, after which the powers of x repeat.
pub const order = size - 1

const modulus = 0b100_0000_1001

pub type Element = u16 where it < size

// 0 has no logarithm. It's given one so large that any product with it lands in the zeros at the
// end of `powers`, which saves a branch.
const log_of_zero = 2 * order

type Logarithm = u16 where it <= log_of_zero

const powers = list_powers()
const logarithms = list_logarithms()

fn list_powers() -> [Element; 2 * log_of_zero + 1] {
  var listed = [Element(0); 2 * log_of_zero + 1], power = 1
  for exponent in 0..log_of_zero {
    listed[exponent] = Element(power)
    power <<= 1
    if power >= size { power ^= modulus }
  }

  listed
}

fn list_logarithms() -> [Logarithm; size] {
  var listed = [Logarithm(log_of_zero); size]
  for exponent in 0..order { listed[powers[exponent]] = Logarithm(exponent) }
  listed
}

pub fn power_of_x(exponent: Size) -> Element { powers[exponent % order] }

pub fn multiply(a: Element, b: Element) -> Element { powers[logarithms[a] + logarithms[b]] }

pub fn divide(a: Element, b: Element) -> Element {
  require b != 0

  powers[logarithms[a] + order - logarithms[b]]
}

pub fn cube(a: Element) -> Element { multiply(a, multiply(a, a)) }

pub fn fifth_power(a: Element) -> Element { multiply(cube(a), multiply(a, a)) }
