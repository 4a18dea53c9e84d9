test "signatures, worked by hand" {
  expect signature(0) == 0b10_0000000000_0000000000_0000000000
  expect signature(1023) == 0b10_0000000001_0000000001_0000000001
  expect signature(1022) == 0b01_0000100000_0000001000_0000000010
  expect signature(1021) == 0b10_0000001001_0001000000_0000000100
}

test "the parity bits cancel any check" (check: u32) {
  parity = parity_for(check)
  var left = check
  for n in 0..32 {
    if (parity >> n) & 1 == 1 { left ^= signature(992 + n) }
  }

  expect left == 0
}

fn located(errors: [Position]) -> List<Position>? {
  var check: Check = 0
  for position in errors { check ^= signature(position) }
  correction = try locate(check)
  correction.positions[..correction.count].sorted()
}

test "no error, and every single error, is located" {
  expect located([]) == []
  for position in 0..length { expect located([position]) == [position] }
}

test "three errors are located, and four are detected" (
  a: Position,
  b: Position,
  c: Position,
  d: Position,
) {
  errors = Set.of([a, b, c, d]).keys()
  for count in 1..=errors.size {
    expected = if count <= 3 { some(errors[..count].sorted()) } else { none }
    expect located(errors[..count]) == expected
  }
}

test "errors that include the extending position are located" {
  for position in 2..length {
    expect located([0, position]) == [0, position]
    expect located([0, 1, position]) == [0, 1, position]
  }
}

test "three errors whose locators add up to 0 are located" {
  // x^10 + x^3 + 1 is 0.
  expect located([1013, 1020, 1023]) == [1013, 1020, 1023]
}
