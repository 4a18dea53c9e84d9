// Long multiplication, with no tables.
fn plain_product(a: Int, b: Int) -> Int {
  var product = 0
  for bit in reverse 0..10 {
    product <<= 1
    if product >= 1024 { product ^= 1024 + 8 + 1 }
    if (b >> bit) & 1 == 1 { product ^= a }
  }

  product
}

test "every product matches long multiplication" {
  for a in 0..size {
    for b in 0..size {
      expect multiply(Element(a), Element(b)) == plain_product(a, b)
    }
  }
}

test "division undoes multiplication" (a: Element, b: Element) {
  if b != 0 { expect divide(multiply(a, b), b) == a }
}

test "the powers of x are all the nonzero elements" {
  seen = Set.of(List.filled_by(order, exponent => power_of_x(exponent)))
  expect seen.size == 1023 and not seen.has(0)
}

expect cube(2) == 8 and fifth_power(2) == 32 and fifth_power(4) == 9
