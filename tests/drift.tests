import random
import regularaxis { Axis, Period, Step }

// A period of 1000, with the first two stamps off by 200.
fn badly_started() -> List<Int> { [-200, 1200] + List.filled_by(998, k => 1000 * (k + 2)) }

fn expect_one_stretch(axis: Axis, step: Step, largest_correction: Int) {
  [only] = axis.stretches() else panic("there should be one stretch")
  expect only.step() == step and only.largest_correction() == largest_correction
}

test "a step that has drifted stays with a limit of 10, and changes with a limit of 11" {
  values = [-1, 101, 200, 300, 400, 500]
  expect_one_stretch(Axis.of(values, 10), Step { numerator: 102, denominator: 1 }, 9)
  expect_one_stretch(Axis.of(values, 11), Step { numerator: 401, denominator: 4 }, 2)
}

test "taking values back undoes the changes of step that they caused" {
  values = badly_started()
  settled = Step { numerator: 19_008, denominator: 19 }
  var axis = Axis.of(values, 1_000_000)
  expect_one_stretch(axis, settled, 400)

  axis.take_back(998)
  expect_one_stretch(axis, Step { numerator: 1400, denominator: 1 }, 0)

  for value in values[2..] { axis.append(value) }
  expect_one_stretch(axis, settled, 400)
}

test "with a generous limit, two stray stamps at the start don't set the step" {
  axis = Axis.of(badly_started(), each(1_000_000, Int.max_value()))
  [only] = axis.stretches() else panic("there should be one stretch")
  step = try only.step()
  expect 998 * step.denominator <= step.numerator <= 1003 * step.denominator
  expect only.largest_correction() <= 2000
}

test "after two stray stamps at the start, a grid that's made from the step finds the lost samples" {
  values = badly_started().filter(value => value % 100_000 != 50_000)
  axis = Axis.of(values, each(1_000_000, Int.max_value()))
  grid = axis.grid(Period.from_step(try axis.stretches()[0].step()))
  expect grid.size == 1000 and grid.lost == 10 and grid.crowded().is_empty()
}

// Stamps are often at the very edge of their jitter. They stay on one side of the clock for runs of
// any length, from 1 up to about as many as there have been, so that many steps look right for a
// while.
test "with jitter of j, no correction is ever over 10j, whatever the limit" (seed: Int) {
  var rng = random.new(seed)
  jitter = rng.between(1, each(2, 1000))
  var axis = Axis(each(3 * jitter, 10 * jitter + 1, 50 * jitter, Int.max_value()))
  sevenths = 7 * (2 * jitter + 1) + rng.below(10_000)
  var stray = 0, run_end = 0
  for k in 0..300 {
    if k == run_end {
      stray = rng.between(-2 * jitter, 2 * jitter)
      run_end += if rng.chance(0.5) { 1 } else { rng.between(1, k + 1) }
    }

    (least, most) = ((k * sevenths).ceil_div(7) - jitter, k * sevenths / 7 + jitter)
    axis.append((k * sevenths / 7 + stray).clamp(least, most))
    [only] = axis.stretches() else panic("the limit covers the jitter")
    expect only.largest_correction() <= 10 * jitter
  }
}
