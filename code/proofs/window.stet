part of window

proof fn cancel_unknown(change: Check, arrival: Check) {
  claim ((unknown ^ change) ^ arrival) ^ unknown == arrival ^ change by bits
}

// If a check changed as one of its terms did, it's still their sum.
proof fn replace_effect(check: Check, arrival: Check, a: Check, b: Check, c: Check, now: Check) {
  spec before = arrival ^ a ^ b ^ c
  claim if check ^ now == before ^ a { check == arrival ^ now ^ b ^ c } by bits
  claim if check ^ now == before ^ b { check == arrival ^ a ^ now ^ c } by bits
  claim if check ^ now == before ^ c { check == arrival ^ a ^ b ^ now } by bits
}

proof fn stored_checks_are_between(window: Window, n: Int) {
  require 0 <= n < window.size()

  spec previous = if n == 0 { window.history.last() } else { window.block(n - 1) }
  claim window.checks_of(n) == checks_between(previous, window.block(n))

  prove every row in 0..side {
    window.checks_of(n)[row] == check_of_codeword(previous, window.block(n), row)
  } by {
    checks_match_bits(window, n, row)
  }
}

proof fn flawless_start(frames: [List<u8>], frame: [u8]) {
  require are_flawless(frames + [frame])
  claim every n in 0..frames.size {
    blocks.are_linked(history.frame_before(frames, n), frames[n])
  } by {
    prove history.frame_before(frames + [frame], n) == history.frame_before(frames, n)
  }
}

proof fn flawless_checks_are_resolved(window: Window, n: Int) {
  require 0 <= n < window.size(), are_flawless(window.history.frames)

  spec first = window.first_row(n)
  claim are_resolved(window.checks[first - side..first + 2 * side][own_rows..next_rows])

  prove window.frame(n - 1)
    == history.frame_before(window.history.frames, window.history.gone.size + n)
  prove blocks.are_linked(window.frame(n - 1), window.frame(n))
  prove window.made(n - 1).is_empty()
    and window.made(n).is_empty()
    and window.made(n + 1).is_empty()
  prove every row in 0..side { window.checks[first + row] == 0 } by {
    prove window.check(n, row) == running_check(window.block(n - 1), window.block(n), row)
  }
}
