// The locators never give a wrong answer, so these tests make some up.

// Row 7 has errors in row 3 of the previous block, and in column 9 of its own.
fn checks_with_two_errors() -> List<Check> {
  var checks = List.filled(3 * side, Check(0))
  checks[3] = bch.signature(side + 7)
  checks[own_rows + 7] = bch.signature(3) ^ bch.signature(side + 9)
  checks[next_rows + 9] = bch.signature(7)
  checks
}

test "a correction that cancels its row's check is made" {
  var checks = checks_with_two_errors(), statistics = Statistics {}
  var standings = [Standing.uncorrected; 3 * side]
  proposal = Proposal { row: 7, crossings: [3, next_rows + 9, own_rows + 7] }
  expect try_to_make(proposal, false, edit checks, edit standings, edit statistics)
  expect checks.all(check => check == 0)
}

test "a correction that doesn't cancel its row's check is dropped" {
  var checks = checks_with_two_errors(), statistics = Statistics {}
  var standings = [Standing.uncorrected; 3 * side]
  second: Crossing = each(9, next_rows + 8, own_rows + 7)
  proposal = Proposal { row: 7, crossings: [3, second, own_rows + 7] }
  expect not try_to_make(proposal, false, edit checks, edit standings, edit statistics)
  expect checks == checks_with_two_errors()
}

test "a proposal that names a bit twice is noticed, but it can have two missing errors" {
  choices: [Crossing; 3] = [511, own_rows + 7, next_rows]
  crossings = [each(choices), each(choices), each(choices)]
  is_repeated = crossings.count(c => c == 511) > 1 or crossings.count(c => c == next_rows) > 1
  expect Proposal { row: 7, crossings }.has_repeat() == is_repeated
}
