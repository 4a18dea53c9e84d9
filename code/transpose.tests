import random

test "transposing swaps every bit's row and column" {
  var rng = random.new(1), numbers = [u32(7); 512]
  planes = List.filled_by(32, _ => words(_ => rng.next()))
  transpose(p => planes[p], edit numbers)
  for p in 0..32 {
    for n in 0..512 {
      expect (numbers[n] >> p) & 1 == (planes[p][n / 64] >> (n % 64)) & 1
    }
  }
}
