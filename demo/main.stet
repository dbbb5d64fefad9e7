// A sensor's timestamps, in microseconds. It samples at 300 Hz with a little jitter, drops out for
// a second, and later slows to 100 Hz.

import regularaxis { Axis, Period }

fn record() -> Axis {
  var axis = Axis(limit: 4)
  for tick in 0..3000 {
    if 1200 <= tick < 1500 { continue }
    jitter = tick * tick % 3
    axis.append(tick * 10_000 / 3 + jitter)
  }

  for tick in 0..500 { axis.append(10_000_000 + tick * 10_000) }
  axis
}

fn main() {
  axis = record()
  for stretch in axis.stretches() {
    step = stretch.step() else continue
    Console.print(
      "{stretch.size()} values from {stretch.start}, step {step}, corrections up to {stretch.largest_correction()}"
    )
  }

  for found in axis.breaks() {
    match found.kind {
      :gap(pause) => Console.print("index {found.index}: a gap from {pause.from} to {pause.to}")
      :new_rate => Console.print("index {found.index}: a new rate")
    }
  }

  if axis.nearest(4_900_000) is some(index) and axis.slice(index - 1, index + 2) is some(around) {
    Console.print("nearest to 4900000: index {index}, among {around.values()}")
  }

  Console.print("every 800th: {axis.every_nth(800).values()}")

  // A grid has one period, so it's made from the part before the change of speed.
  if axis.slice(0, axis.count_below(10_000_000)) is some(fast) {
    grid = fast.grid(Period(1_000_000, 300))
    Console.print("at 300 Hz: {grid.lost} of {grid.size} samples lost")
  }
}
