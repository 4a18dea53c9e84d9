// Arithmetic in GF(2^10). An element is a polynomial over GF(2), modulo x^10 + x^3 + 1, and ^ adds
// two of them. Every element but 0 is a power of x.

pub const bits = 10
pub const size = 1 << bits

// The number of nonzero elements, after which the powers of x repeat.
pub const order = size - 1

const modulus = 0b100_0000_1001

pub type Element = u16 where it < size

// 0 has no logarithm. It's given one so large that any product with it lands in the zeros at the
// end of `powers`, which saves a branch.
const log_of_zero = 2 * order

type Logarithm = u16 where it <= log_of_zero

const powers = list_powers()
const logarithms = list_logarithms()
const cubes = tabulate(a => multiply(a, multiply(a, a)))
const fifth_powers = tabulate(a => multiply(cube(a), multiply(a, a)))
const square_roots = invert(a => multiply(a, a))
const cube_roots = invert(a => cube(a))
const quadratic_roots = invert(z => multiply(z, z) ^ z)
const cubic_root_pairs = list_cubic_root_pairs()

pub fn power_of_x(exponent: Size) -> Element { powers[exponent % order] }

pub fn log(a: Element) -> Int {
  require a != 0

  logarithms[a]
}

pub fn multiply(a: Element, b: Element) -> Element { powers[logarithms[a] + logarithms[b]] }

pub fn divide(a: Element, b: Element) -> Element {
  require b != 0

  // Only 0 has a larger one, so the difference isn't negative.
  prove logarithms[b] < order by bits
  powers[logarithms[a] + order - logarithms[b]]
}

pub fn cube(a: Element) -> Element { cubes[a] }

pub fn fifth_power(a: Element) -> Element { fifth_powers[a] }

// Returns a root of z^2 + z + k, if it has any. The other is then this one plus 1.
pub fn quadratic_root(k: Element) -> Element { quadratic_roots[k] }

// Returns two roots of y^3 + p y + q, if it has three different ones. The third is then their sum.
pub fn cubic_roots(p: Element, q: Element) -> (Element, Element) {
  if p == 0 {
    root = cube_roots[q]
    return (root, multiply(root, power_of_x(order / 3)))
  }

  // Putting y = scale * z leaves z^3 + z + k, whose roots are listed for each k.
  scale = square_roots[p]
  (a, b) = cubic_root_pairs[divide(q, cube(scale))]
  (multiply(scale, a), multiply(scale, b))
}

fn list_powers() -> [Element; 2 * log_of_zero + 1] {
  var listed = [Element(0); 2 * log_of_zero + 1], power = 1
  for exponent in 0..log_of_zero {
    listed[exponent] = Element(power)
    power <<= 1
    if power >= size { power ^= modulus }
  }

  listed
}

fn list_logarithms() -> [Logarithm; size] {
  var listed = [Logarithm(log_of_zero); size]
  for exponent in 0..order { listed[powers[exponent]] = Logarithm(exponent) }
  listed
}

fn tabulate(f: fn(Element) -> Element) -> [Element; size] {
  var listed = [Element(0); size]
  for a in 0..size { listed[a] = f(Element(a)) }
  listed
}

// Lists an argument for each result of f. What's never a result is given 0.
fn invert(f: fn(Element) -> Element) -> [Element; size] {
  var listed = [Element(0); size]
  for a in 0..size { listed[f(Element(a))] = Element(a) }
  listed
}

fn list_cubic_root_pairs() -> [(Element, Element); size] {
  var listed = [(Element(0), Element(0)); size]
  for n in 0..size {
    z = Element(n)
    k = cube(z) ^ z
    listed[k] = (z, listed[k].0)
  }

  listed
}
