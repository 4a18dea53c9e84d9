import ../plain/locating { compare }

test "any checks are located as the plain version does" (checks: [Check; size]) {
  compare(k => checks[k])
}

// Each lane has some of the errors, and each value of the two parities.
fn compare_subsets(errors: [bch.Position; 4]) {
  compare(k => {
    var check = Check(k / 16) << 30
    for n, position in errors {
      if (k >> n) & 1 == 1 { check ^= bch.signature(position) }
    }

    check
  })
}

test "up to four errors are located as the plain version does" (errors: [bch.Position; 4]) {
  compare_subsets(errors)
}

test "a batch locates position 0, locators that add up to 0, and the cube roots of 1" {
  compare_subsets([0, 1013, 1020, 1023])
  compare_subsets([0, 341, 682, 1023])
}
