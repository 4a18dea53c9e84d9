// Long multiplication, with no tables.
fn plain_product(a: Int, b: Int) -> Int {
  var product = 0
  for bit in reverse 0..10 {
    product <<= 1
    if product >= 1024 { product ^= 1024 + 8 + 1 }
    if (b >> bit) & 1 == 1 { product ^= a }
  }

  product
}

test "every product matches long multiplication" {
  for a in 0..size {
    for b in 0..size {
      expect multiply(Element(a), Element(b)) == plain_product(a, b)
    }
  }
}

test "division undoes multiplication" (a: Element, b: Element) {
  if b != 0 { expect divide(multiply(a, b), b) == a }
}

test "the powers of x are all the nonzero elements" {
  seen = Set.of(List.filled_by(order, exponent => power_of_x(exponent)))
  expect seen.size == 1023 and not seen.has(0)
}

expect cube(2) == 8 and fifth_power(2) == 32 and fifth_power(4) == 9

test "a quadratic's root is found" (root: Element) {
  expect quadratic_root(multiply(root, root) ^ root) | 1 == root | 1
}

test "a cubic's roots are found" (a: Element, b: Element) {
  c = a ^ b
  if a == 0 or b == 0 or c == 0 { return }
  p = multiply(a, b) ^ multiply(a, c) ^ multiply(b, c)
  (first, second) = cubic_roots(p, multiply(a, multiply(b, c)))
  expect [first, second, first ^ second].sorted() == [a, b, c].sorted()
}

test "the roots of y^3 + 1 are found" {
  (a, b) = cubic_roots(0, 1)
  expect a != b and cube(a) == 1 and cube(b) == 1
}
