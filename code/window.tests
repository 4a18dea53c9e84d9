import random
import ../plain/codec { lead_in }
import ../tests/helpers/feeds { flip, masked }
import ./corrections { next_rows, own_rows }
import ./encoder { Encoder }
import ./log { flips_in, is_folded }

// Makes a log's flips, in its own block and the one before.
fn make_flips(log: Log, edit previous: [u8], edit bits: [u8]) {
  for (row, crossing) in flips_in(log) {
    if crossing < own_rows {
      flip(edit previous, crossing, row)
    } else {
      flip(edit bits, row, crossing - next_rows)
    }
  }
}

// The code can correct about 1,200 errors a block, so these fall on both sides of that.
table Noise | errors: Int {
  quiet     | 0
  light     | 300
  heavy     | 1150
  too_heavy | 1700
  garbage   | 20_000
}

// `dispute` admits two blocks, and `close` admits a closing frame, after which no more can come.
type Step = admit(Noise) | dispute | close(Noise) | sweep | release

// Returns two frames that disagree about a bit in each row of the first. Its rows and its columns
// then undo each other's corrections in every sweep.
fn disputed_frames(edit encoder: Encoder, edit rng: random.Rng) -> List<List<u8>> {
  var frames = List.filled_by(2, _ => encoder.encode(rng.bytes(layout.payload_size)))
  for row in 0..side {
    column = 5 * row % side
    at = 64 * column + 60
    flip(edit frames[0], row, column)
    frames[1].store_le32(at, frames[1].load_le32(at) ^ bch.parity_for(bch.signature(row)))
  }

  frames
}

fn with_noise(take frame: List<u8>, noise: Noise, edit rng: random.Rng) -> List<u8> {
  for _ in 0..noise.errors { frame[rng.below(frame.size)] ^= u8(1) << rng.below(8) }
  frame
}

fn run_steps(seed: Int, steps: [Step]) -> Window {
  var rng = random.new(seed), encoder = Encoder.new(), window = Window.new(), is_closed = false

  // The last block that was released and those that are held, without the window's logged flips.
  var blocks: List<List<u8>> = [lead_in], released_bits = lead_in
  for step in steps {
    match step {
      :admit(_) | :dispute | :close(_) if is_closed => {}
      :admit(noise) => {
        frame = with_noise(encoder.encode(rng.bytes(layout.payload_size)), noise, edit rng)
        window.admit(frame)
        blocks.push(masked(frame))
      }
      :dispute => for frame in disputed_frames(edit encoder, edit rng) {
        window.admit(frame)
        blocks.push(masked(frame))
      }
      :close(noise) => {
        var frame = with_noise(encoder.finish(), noise, edit rng)
        window.admit_closing(frame)
        for row in 0..side { frame.chunk(row, 64)[..60].fill(0) }
        blocks.push(masked(frame))
        is_closed = true
      }
      :sweep => _ = window.sweep()
      :release => if window.size() >= 2 {
        released_bits = window.current_bits(blocks)[1]
        make_flips(window.slots[0].log, edit blocks[0], edit blocks[1])
        blocks.remove(0)
        (:clean(payload) | :flagged(payload)) = window.release(0).payload
        expect payload == released_bits.chunks(64).map(row => copy row[..60]).flatten()
      }
    }

    bits = window.current_bits(blocks)
    expect bits[0] == released_bits
    expect window.checks_match(bits)
  }

  window
}

fn Window.current_bits(self, take blocks: List<List<u8>>) -> List<List<u8>> {
  for n, slot in @slots { make_flips(slot.log, edit blocks[n], edit blocks[n + 1]) }
  blocks
}

fn Window.checks_match(self, blocks: [List<u8>]) -> Bool {
  var column_checks = [Check(0); side]
  for n, bits in blocks {
    var fresh = [Check(0); side]
    _ = Received(masked(bits), edit fresh, edit column_checks)
    if n > 0 and fresh != @checks_of(n - 1) { return false }
  }

  true
}

test "after any step, the checks match the bits and the released block is as it left" (
  seed: u8,
  steps: [Step; 10],
) {
  _ = run_steps(seed, steps)
}

test "the checks match the bits through a long feed" {
  set_time_limit(120s)
  var rng = random.new(1), steps: List<Step> = [:admit(:heavy), :admit(:heavy), :admit(:heavy)]
  for _ in 0..100 {
    steps.extend([:admit(Noise.all[rng.below(5)]), :sweep, :sweep, :sweep, :release])
  }

  _ = run_steps(1, steps)
}

test "the checks match the bits when a log is nearly full as its block leaves" {
  _ = run_steps(205, [:admit(:light), :admit(:light), :sweep, :sweep, :sweep, :sweep, :release])
}

test "the checks match the bits through a feed's end, however noisy its closing frame is" {
  sweeps = List.filled(3, Step.sweep)
  start: List<Step> = [:admit(:heavy), :admit(:heavy), :close(each(Noise.all))]
  window = run_steps(1, start + sweeps + [:release] + sweeps + [:release])
  expect window.size() == 1
}

test "the checks match the bits once the logs have been folded" {
  set_time_limit(120s)
  start: List<Step> = [:admit(:light), :dispute]
  steps = start + List.filled(each(6, 11), Step.sweep)
  expect run_steps(1, steps).slots[1..].all(slot => is_folded(slot.log))
  _ = run_steps(1, steps + [:release, :sweep, :release, :admit(:light), :sweep, :release])
}
