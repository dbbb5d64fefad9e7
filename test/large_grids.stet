// Makes grids of large axes, within caps on memory and time. Each check needs a few seconds, and
// would take hours if a grid read through steady stretches, or a lookup walked through dropouts.

import regularaxis { Axis, Dropout, Limit, Period, Slot }
import ./support/axes
import ./support/capped

// 44.1 kHz in nanoseconds, with the fractions cut off and one sample in a million lost.
fn audio(limit: Limit) -> Axis {
  var axis = Axis(limit)
  for k in 0..=10_000_000 {
    if k % 1_000_000 != 500_000 { axis.append(k * 1_000_000_000 / 44_100) }
  }

  axis
}

fn counts_lost_audio(axis: Axis) -> Bool {
  grid = axis.grid(Period(1_000_000_000, 44_100))
  first = Dropout { index: 500_000, from: 11_337_845_804, to: 11_337_891_156, lost: 1 }
  grid.size == 10_000_001
    and grid.lost == 10
    and grid.crowded().is_empty()
    and grid.dropouts().first() == first
    and grid.get(500_000) == Slot { time: 11_337_868_480, kind: :lost }
}

fn passes_over_steady_stretches() -> Bool {
  axis = audio(limit: 1)
  for start in 0..100_000 {
    part = axis.slice(start, axis.size - start) else return false
    if part.grid(Period(1_000_000_000, 44_100)).lost != 10 { return false }
  }

  true
}

fn copes_with_many_dropouts() -> Bool {
  axis = axes.losing_every_fourth_sample()
  grid = axis.grid(Period(1000))
  for slot in 0..grid.size {
    index = slot - slot / 4
    expected = Slot { time: slot * 1000, kind: if slot % 4 == 3 { :lost } else { :filled(index) } }
    if grid.get(slot) != expected or grid.nearest(slot * 1000 + 500) != slot { return false }
    if slot % 4 != 3 and grid.slot_of(index) != slot { return false }
  }

  // A short slice's grid doesn't go over the stretches outside it.
  for start in 0..axis.size - 4 by 7 {
    part = axis.slice(start, start + 4) else return false
    if part.grid(Period(1000)).lost != 1 { return false }
  }

  grid.lost == 999_999
}

fn main() {
  // With the last of these limits, all the values are in one stretch, which has to be read. The
  // axis is made outside the check, so that the cap is on the grid alone.
  for limit in [0, 1, 1_000_000] {
    axis = audio(limit)
    capped.check("audio with limit {limit}", 60s, megabytes: 1, () => counts_lost_audio(axis))
  }

  capped.check("steady stretches", 120s, megabytes: none, passes_over_steady_stretches)
  capped.check("many dropouts", 120s, megabytes: none, copes_with_many_dropouts)
}
