part of window

proof fn cancel_unknown(change: Check, arrival: Check) {
  claim ((unknown ^ change) ^ arrival) ^ unknown == arrival ^ change by bits
}

// If a check changed as one of its terms did, it's still their sum.
proof fn replace_effect(check: Check, arrival: Check, a: Check, b: Check, c: Check, now: Check) {
  spec before = arrival ^ a ^ b ^ c
  claim if check ^ now == before ^ a { check == arrival ^ now ^ b ^ c } by bits
  claim if check ^ now == before ^ b { check == arrival ^ a ^ now ^ c } by bits
  claim if check ^ now == before ^ c { check == arrival ^ a ^ b ^ now } by bits
}
