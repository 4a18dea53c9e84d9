test "signatures, worked by hand" {
  expect signature(0) == 0b01_0000000000_0000000000_0000000000
  expect signature(1023) == 0b10_0000000001_0000000001_0000000001
  expect signature(1022) == 0b01_0000100000_0000001000_0000000010
  expect signature(1021) == 0b10_0000001001_0001000000_0000000100
}

test "the parity bits cancel any check" (check: u32) {
  parity = parity_for(check)
  var left = check
  for n in 0..32 {
    if (parity >> n) & 1 == 1 { left ^= signature(992 + n) }
  }

  expect left == 0
}
