// Recordings that several checks use, and a way to compare axes.

import regularaxis { Axis, Step }

// From 0 to 6, in no simple pattern.
pub fn jitter(index: Int) -> Int { index * index % 1009 % 7 }

// Three million values with a period of 1000. They have a million stretches, and nearly as many
// dropouts.
pub fn losing_every_fourth_sample() -> Axis {
  var axis = Axis(0)
  for index in 0..3_000_000 { axis.append((index + index / 3) * 1000) }
  axis
}

// Each stretch's start, size, step and largest correction.
pub fn outline(axis: Axis) -> List<(Int, Int, Step?, Int)> {
  axis.stretches()
    .map(each => (each.start, Int(each.size()), each.step(), each.largest_correction()))
}
