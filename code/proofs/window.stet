part of window

proof fn cancel_unknown(change: Check, arrival: Check) {
  claim ((unknown ^ change) ^ arrival) ^ unknown == arrival ^ change by bits
}

// If a check changed as one of its terms did, it's still their sum.
proof fn replace_effect(check: Check, arrival: Check, a: Check, b: Check, c: Check, now: Check) {
  spec before = arrival ^ a ^ b ^ c
  claim if check ^ now == before ^ a { check == arrival ^ now ^ b ^ c } by bits
  claim if check ^ now == before ^ b { check == arrival ^ a ^ now ^ c } by bits
  claim if check ^ now == before ^ c { check == arrival ^ a ^ b ^ now } by bits
}

proof fn stored_checks_are_between(window: Window, n: Int) {
  require 0 <= n < window.size()

  spec previous = if n == 0 { window.history.last() } else { window.block(n - 1) }
  claim window.checks_of(n) == checks_between(previous, window.block(n))

  prove every row in 0..side {
    window.checks_of(n)[row] == check_of_codeword(previous, window.block(n), row)
  } by {
    checks_match_bits(window, n, row)
  }
}
