// A plain encoder and decoder, which follow the rules one bit at a time. They're only here to check
// the real ones, which have to give the same frames, blocks and statistics.

import ../code/bch { Check, Correction }
import ../code/report { Released, Statistics }

const side = 512
const frame_size = side * side / 8

const mask = noisy_parity(2_463_534_242)
pub const lead_in = noisy_parity(88_675_123)
const inverted_checks = list_inverted_checks()

pub type Encoder { previous: List<u8> }

pub fn Encoder.new() -> Encoder { Encoder { previous: lead_in } }

pub fn Encoder.encode(edit self, payload: [u8]) -> List<u8> {
  var bits = blank()
  for row in 0..side { bits.chunk(row, 64)[..60].copy_from(payload.chunk(row, 60)) }
  for row, check in checks_of(@previous, bits) {
    bits.store_le32(64 * row + 60, bch.parity_for(check))
  }

  @previous = bits
  xor(bits, mask)
}

pub fn Encoder.finish(edit self) -> List<u8> {
  closing_frame = @encode(List.filled(60 * side, u8(0)))
  @previous = lead_in
  closing_frame
}

type Slot {
  frame: List<u8> = xor(lead_in, mask),
  is_swapped: Bool = false,
  bits: List<u8> = lead_in,
  checks: List<Check> = List.filled(side, u32.max_value()),
  touched: List<Bool> = List.filled(side, true),

  // How many corrections each row has held back since its own last one, if it has made any.
  objections: List<Int?> = List.filled(side, none),
  statistics: Statistics = Statistics {},
}

// The first slot has the last block that was released, and the last stands for the one to come.
pub type Decoder { delay: Int, max_sweeps: Int, released: Int, slots: List<Slot> }

pub fn Decoder.new(delay: Int, max_sweeps: Int) -> Decoder {
  Decoder { delay, max_sweeps, released: 0, slots: [Slot {}, Slot {}] }
}

pub fn Decoder.push(edit self, frame: [u8]) -> Released? {
  @admit(frame)
  @settle()
  if @held() > @delay { @release() } else { none }
}

pub fn Decoder.finish(edit self, take closing_frame: List<u8>) -> List<Released> {
  for row in 0..side { closing_frame.chunk(row, 64)[..60].fill(0) }
  @admit(closing_frame)
  @slots[@slots.size - 1].checks[..480].fill(0)
  @drain(unreleased: 1)
}

pub fn Decoder.abandon(edit self) -> List<Released> { @drain(unreleased: 0) }

fn Decoder.held(self) -> Int { @slots.size - 2 }

fn Decoder.admit(edit self, frame: [u8]) {
  bits = xor(frame, mask)
  n = @held() + 1
  on_arrival = checks_of(xor(@slots[n - 1].frame, mask), bits)
  is_swapped = on_arrival.count(check => inverted_checks.has(check)) >= 7
  @slots[n] = Slot { frame, is_swapped, bits, checks: checks_of(@slots[n - 1].bits, bits) }
  @slots.push(Slot {})
}

fn Decoder.settle(edit self) {
  var counts = List<Int>()
  for sweep in 0..@max_sweeps {
    for n in 1..=@held() {
      for row in 0..side {
        if replace(edit @slots[n].touched[row], false) { @visit(n, row) }
      }
    }

    if sweep % 8 == 7 {
      count = @slots[1..@held() + 1].sum(slot => slot.unresolved_rows())
      if counts.any(earlier => earlier <= count) { return }
      counts.push(count)
    }
  }
}

fn Decoder.visit(edit self, n: Int, row: Int) {
  if @slots[n].checks[row] == 0 { return }
  @slots[n].statistics.rows_decoded += 1
  Correction { count, positions } = bch.locate(@slots[n].checks[row]) else return
  errors = positions[..count]
  if n == 1 and errors.any(position => position < side) {
    @slots[n].statistics.rejected_corrections += 1
    return
  }

  if count == 3 and @hold_back(n, errors) { return }
  @slots[n].checks[row] = 0
  @slots[n].objections[row] = 0
  for position in errors {
    if position < side {
      flip(edit @slots[n - 1].bits, position, row)
      @slots[n - 1].touch(position, side + row)
    } else {
      flip(edit @slots[n].bits, row, position - side)
      @slots[n + 1].touch(position - side, row)
    }
  }
}

fn Decoder.hold_back(edit self, n: Int, errors: [bch.Position]) -> Bool {
  var is_held_back = false
  for position in errors {
    edit crossed = @slots[if position < side { n - 1 } else { n + 1 }]
    row = position % side
    if crossed.checks[row] == 0 and crossed.objections[row] != 1 {
      crossed.objections[row] = crossed.objections[row].map(count => count + 1)
      is_held_back = true
    }
  }

  is_held_back
}

fn Slot.touch(edit self, row: Int, position: Int) {
  @checks[row] ^= bch.signature(position)
  @touched[row] = true
}

fn Decoder.release(edit self) -> Released {
  @slots.remove(0)
  @released += 1
  slot = @slots[0]
  corrected_bits = count_ones(xor(xor(slot.bits, mask), slot.frame))
  ones = count_ones(slot.frame)
  may_be_lost = min(ones, side * side - ones) <= 2 * corrected_bits
  statistics = Statistics {
    ..slot.statistics,
    corrected_bits,
    unresolved_rows: if may_be_lost { side } else { slot.failed_rows() },
    unresolved_columns: if @held() == 0 { side } else { @slots[1].failed_rows() },
  }

  Released(@released - 1, slot.bits.chunks(64).map(row => copy row[..60]).flatten(), statistics)
}

fn Slot.unresolved_rows(self) -> Int { @checks.count(check => check != 0) }

fn Slot.failed_rows(self) -> Int {
  if @is_swapped { side } else { @unresolved_rows() }
}

fn Decoder.drain(edit self, unreleased: Int) -> List<Released> {
  var blocks = List<Released>()
  while @held() > unreleased {
    @settle()
    blocks.push(@release())
  }

  self = Decoder.new(@delay, @max_sweeps)
  blocks
}

// Returns the check of each row of a block, given its bits and those of the block before it.
pub fn checks_of(previous: [u8], bits: [u8]) -> List<Check> {
  var checks = List.filled(side, Check(0))
  for_each_one(previous, (row, column) => { checks[column] ^= bch.signature(row) })
  for_each_one(bits, (row, column) => { checks[row] ^= bch.signature(side + column) })
  checks
}

fn for_each_one(bits: [u8], visit: fn(Int, Int)) {
  for at in 0..frame_size by 8 {
    var word = bits.load_le64(at)
    while word != 0 {
      visit(at / 64, 8 * (at % 64) + word.trailing_zeros())
      word &= word - 1
    }
  }
}

fn blank() -> List<u8> { List.filled(frame_size, u8(0)) }

fn flip(edit bits: [u8], row: Int, column: Int) {
  bits[64 * row + column / 8] ^= u8(1) << (column % 8)
}

fn xor(a: [u8], b: [u8]) -> List<u8> { List.filled_by(frame_size, n => a[n] ^ b[n]) }

fn count_ones(bytes: [u8]) -> Int { bytes.sum(byte => byte.count_ones()) }

// A row's check if its block is inverted, if the one before is, if both are, and if both are and
// it's a closing frame.
fn list_inverted_checks() -> List<Check> {
  ones = List.filled(frame_size, u8(255))
  parity = List.filled_by(frame_size, n => u8(if n % 64 < 60 { 0 } else { 255 }))
  [(blank(), ones), (ones, blank()), (ones, ones), (ones, parity)].map(
    ((previous, bits)) => checks_of(previous, bits)[0]
  )
}

fn noisy_parity(seed: u32) -> List<u8> {
  var bytes = blank(), state = seed
  for row in 0..side {
    state ^= state <<% 13
    state ^= state >> 17
    state ^= state <<% 5
    bytes.store_le32(64 * row + 60, state)
  }

  bytes
}
