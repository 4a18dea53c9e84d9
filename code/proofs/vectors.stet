part of vectors

pub proof fn bits_of_bytes(vector: Words, n: Int, k: Int) {
  require 0 <= n < 64, 0 <= k < 8
  claim has_bit(byte_in(vector, n), k) == bit_in(vector, 8 * n + k)
}

pub proof fn bits_of_load(source: [u8], at: Int) {
  require 0 <= at <= source.size - 64, source.size <= Size.max_items()
  claim every n in 0..512 {
    bit_in(load(source, at), n) == has_bit(source[at + n / 8], n % 8)
  } by {
    loaded_word_has_bytes(source, at + 8 * (n / 64))
    bits_of_bytes(load(source, at), n / 8, n % 8)
    prove byte_in(load(source, at), n / 8)
      == byte_of(source.load_le64(at + 8 * (n / 64)), n / 8 % 8)
  }
}

pub proof fn bytes_of_load(source: [u8], at: Int) {
  require 0 <= at <= source.size - 64, source.size <= Size.max_items()
  claim every n in 0..64 {
    halves_as_bytes(as_halves(load(source, at)))[n] == source[at + n]
  }
}

proof fn chosen_are_selected(lanes: Shorts, mask: u64, count: Int) {
  require 0 <= count <= 32
  decreases count
  claim chosen_lanes(lanes, mask, count) == filters.selected(lanes, mask, count)

  if count > 0 { chosen_are_selected(lanes, mask, count - 1) }
}
