// Builds axes as large as the README's, and reads them back, each within a cap on memory. A plain
// list of ten million values would take 80 MB. Each needs a few seconds, and would run out of time
// if an append went over its whole stretch, or a lookup over all the stretches.

import regularaxis { Axis }
import ./support/axes { jitter }
import ./support/capped

table Kind | size: Int  | limit: Int | stretches: Int | megabytes: Int {
  steady   | 10_000_000 | 0          | 1              | 1
  jitter   | 10_000_000 | 6          | 1              | 12
  dropouts | 10_000_000 | 6          | 10_000         | 12
  pairs    | 1_000_000  | 0          | 500_000        | 75
}

// Nanoseconds since 1970.
fn timestamp(kind: Kind, index: Int) -> Int {
  1_800_000_000_000_000_000 + match kind {
    :steady => (index * 10_000_000 + 220) / 441
    :jitter => index * 1_000_000 + jitter(index)
    :dropouts => (index + index / 1000) * 1_000_000 + jitter(index)
    :pairs => index * 1_000_000 + index % 2 * 1000
  }
}

fn reads_back(kind: Kind) -> Bool {
  var axis = Axis(kind.limit)
  for index in 0..kind.size { axis.append(timestamp(kind, index)) }
  for index in 0..kind.size by 7 {
    value = timestamp(kind, index)
    if axis.get(index) != value or axis.nearest(value + 1) != index { return false }
  }

  axis.stretches().size == kind.stretches
}

fn main() {
  for kind in Kind.all {
    capped.check(kind.name, 60s, megabytes: kind.megabytes, () => reads_back(kind))
  }
}
