part of polarity

// This would be false if all ones were a codeword.
pub proof fn linked_is_not_swapped(previous_frame: [u8], frame: [u8]) {
  require are_linked(previous_frame, frame)
  claim not is_swapped(previous_frame, frame)

  prove not is_inversion(0)

  count_range(
    range_list(0, side).map(n => check_on_arrival(previous_frame, frame, n)),
    check => is_inversion(check),
  )
}
