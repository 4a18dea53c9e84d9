// Compares the batch locator with the plain one on all 2^32 checks. It takes about a minute:
//   stet build slow/every_check.stet -o tmp/every_check && tmp/every_check

import ../code/batch
import ../code/bch { Check }
import ../plain/locating

fn main() {
  for first in 0..1 << 32 by batch.size { locating.compare(k => Check(first + k)) }

  Console.print("They agree on every check.")
}
