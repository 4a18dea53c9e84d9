// What the benchmarks have in common as commands.

// Returns the arguments, or none if any isn't a number in this range.
pub fn numbers(smallest: Size = 1, largest: Size = 1 << 32) -> List<Size>? {
  var found = List<Size>()
  for argument in Env.args() {
    number = try argument.to_int()
    if not smallest <= number <= largest { return none }
    found.push(number)
  }

  found
}

// Lists how many microseconds each stage took for a block.
pub fn times_per_block(stages: [(Str, Duration)], blocks: Size) -> Text {
  stages
    .map(((stage, time)) => "{stage} {(F64(time.micros()) / F64(blocks)).to_fixed(2)}")
    .join(", ")
}
