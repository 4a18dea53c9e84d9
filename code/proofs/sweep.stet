part of sweep

proof fn own_effects_are_listed() {
  claim every crossing in 0..3 * side { own_effects[crossing] == own_effect(Crossing(crossing)) }
}

proof fn undo_effect(check: Check, change: Check) {
  claim (check ^ change) ^ change == check by bits
}

proof fn join_effects(made: [Proposal], more: [Proposal], at: Int) {
  decreases more.size
  claim effect(made + more, at) == effect(made, at) ^ effect(more, at)

  last = more.size - 1
  if last >= 0 {
    join_effects(made, more[..last], at)
    (a, b, c) = (effect(made, at), effect(more[..last], at), effect_of_one(more[last], at))
    prove (a ^ b) ^ c == a ^ (b ^ c) by bits
  }
}

// Checks that were in step stay so, if some more corrections are both made and logged.
proof fn step_on(
  old_checks: [Check],
  old_made: [Proposal],
  before: [Check],
  made: [Proposal],
  after: [Check],
  more: [Proposal],
  follows_released: Bool,
) {
  require old_checks.size == 3 * side, before.size == 3 * side, after.size == 3 * side
  require are_in_step(old_checks, old_made, before, made, follows_released)
  require are_in_step(before, [], after, more, follows_released)
  claim are_in_step(old_checks, old_made, after, made + more, follows_released)

  prove every at in 0..3 * side {
    effect(made + more, at) == effect(made, at) ^ effect(more, at)
  } by {
    join_effects(made, more, at)
  }

  prove every row in 0..side {
    every at in 0..own_rows {
      is_flipped(made + more, row, at) == (is_flipped(made, row, at) != is_flipped(more, row, at))
    }
  } by {
    corrections.join_made(made, more, row, at)
  }
}

proof fn same_choice(proposals: Proposals, mask: u64, end: Int, other: u64, other_end: Int) {
  require 0 <= other_end <= end <= batch.size
  require every k in 0..end { has_bit(mask, k) == (k < other_end and has_bit(other, k)) }
  decreases end
  claim proposals.chosen(mask, 0, end) == proposals.chosen(other, 0, other_end)

  if end > 0 {
    same_choice(proposals, mask, end - 1, other, min(other_end, end - 1))
  }
}
