test "every element has the field's logarithm and powers" {
  cubes = Power(3)
  for n in 0..field.size {
    element = Element(n)
    polar = Pair.of(element).polar()
    expect cubes.of(polar).element() == field.cube(element)
    if element != 0 { expect from_logs(polar.log31(), polar.log33()) == element }
  }
}

test "logarithms add and subtract" {
  modulus: u8 = each(31, 33)
  for a in 0..Int(modulus) {
    for b in 0..Int(modulus) {
      expect add_logs(u8(a), u8(b), modulus) == (a + b) % modulus
      expect subtract_logs(u8(a), u8(b), modulus) == (a - b).floor_mod(modulus)
    }
  }
}
