import random
import ./encoder { Encoder }

fn Window.checks_match_bits(self) -> Bool {
  var scratch = block.blank(), fresh = [bch.Check(0); side]
  for n in 1..=@size {
    checks.compute(@slots[n - 1].bits.value, @slots[n].bits.value, edit scratch.value, edit fresh)
    if fresh != @slots[n].checks { return false }
  }

  true
}

// The code can correct about 1,200 errors a block, so these fall on both sides of that.
table Noise | errors: Int {
  quiet     | 0
  light     | 300
  heavy     | 1150
  too_heavy | 1700
  garbage   | 20_000
}

type Step = admit(Noise) | sweep | release

fn run_steps(seed: Int, steps: [Step]) {
  var rng = random.new(seed), encoder = Encoder.new(), window = Window.new()
  for step in steps {
    var released_bits = copy window.slots[0].bits
    match step {
      :admit(noise) => {
        var frame = encoder.encode(rng.bytes(layout.payload_size))
        for _ in 0..noise.errors { frame[rng.below(frame.size)] ^= u8(1) << rng.below(8) }
        window.admit(frame)
      }
      :sweep => _ = window.sweep()
      :release => if window.size >= 2 {
        released_bits = copy window.slots[1].bits
        _ = window.release(0)
      }
    }

    expect window.checks_match_bits()
    expect window.slots[0].bits == released_bits
  }
}

test "after any step, the checks match the bits and the released block is as it left" (
  seed: u8,
  steps: [Step; 10],
) {
  run_steps(seed, steps)
}

test "the same holds through a long feed" {
  var rng = random.new(1), steps: List<Step> = [:admit(:heavy), :admit(:heavy), :admit(:heavy)]
  for _ in 0..100 {
    steps.extend([:admit(Noise.all[rng.below(5)]), :sweep, :sweep, :sweep, :release])
  }

  run_steps(1, steps)
}
