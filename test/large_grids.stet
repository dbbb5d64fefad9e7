// Makes grids of large axes, within caps on memory and time. Each check needs a few seconds, and
// would take hours if a grid read through steady stretches, or a lookup walked through dropouts.

import regularaxis { Axis, Dropout, Limit, Period, Slot }
import tasks

// 44.1 kHz in nanoseconds, with the fractions cut off and one sample in a million lost.
fn audio(limit: Limit) -> Axis {
  var axis = Axis(limit)
  for k in 0..=10_000_000 {
    if k % 1_000_000 != 500_000 { axis.append(k * 1_000_000_000 / 44_100) }
  }

  axis
}

fn counts_lost_audio(axis: Axis) -> Bool {
  grid = axis.grid(Period(1_000_000_000, 44_100))
  first = Dropout { index: 500_000, from: 11_337_845_804, to: 11_337_891_156, lost: 1 }
  grid.size == 10_000_001
    and grid.lost == 10
    and grid.crowded().is_empty()
    and grid.dropouts().first() == first
    and grid.get(500_000) == Slot { time: 11_337_868_480, kind: :lost }
}

// With the last of these limits, all the values are in one stretch, which has to be read.
fn needs_little_memory() -> Bool {
  [0, 1, 1_000_000].all(limit => {
    axis = audio(limit)
    limits = tasks.Limits { cpu: :total(60s), memory: 1 << 20 }
    tasks.isolated(limits, f: () => counts_lost_audio(axis))
  })
}

fn passes_over_steady_stretches() -> Bool {
  axis = audio(limit: 1)
  for start in 0..100_000 {
    part = axis.slice(start, axis.size - start) else return false
    if part.grid(Period(1_000_000_000, 44_100)).lost != 10 { return false }
  }

  true
}

// Every fourth sample is lost, so there are a million stretches and nearly as many dropouts.
fn copes_with_many_dropouts() -> Bool {
  var axis = Axis(0)
  for index in 0..3_000_000 { axis.append((index + index / 3) * 1000) }

  grid = axis.grid(Period(1000))
  for slot in 0..grid.size {
    index = slot - slot / 4
    expected = Slot { time: slot * 1000, kind: if slot % 4 == 3 { :lost } else { :filled(index) } }
    if grid.get(slot) != expected or grid.nearest(slot * 1000 + 500) != slot { return false }
    if slot % 4 != 3 and grid.slot_of(index) != slot { return false }
  }

  // A short slice's grid doesn't go over the stretches outside it.
  for start in 0..axis.size - 4 by 7 {
    part = axis.slice(start, start + 4) else return false
    if part.grid(Period(1000)).lost != 1 { return false }
  }

  grid.lost == 999_999
}

fn main() -> u8 {
  limits = tasks.Limits { cpu: :total(120s) }
  problem: LogLine = if not needs_little_memory() {
    "the audio's grid is wrong"
  } else if not tasks.isolated(limits, f: () => passes_over_steady_stretches()) {
    "a slice's grid is wrong"
  } else if not tasks.isolated(limits, f: () => copes_with_many_dropouts()) {
    "a grid with many dropouts is wrong"
  } else {
    return 0
  }

  Log.line(problem)
  1
}
