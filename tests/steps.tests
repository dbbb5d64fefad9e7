import regularaxis { Axis, Period }

// A period of 1000, with the first two stamps off by 200.
fn badly_started() -> List<Int> { [-200, 1200] + List.filled_by(998, k => 1000 * (k + 2)) }

test "with a generous limit, two stray stamps at the start don't set the step" {
  axis = Axis.of(badly_started(), each(1_000_000, Int.max_value()))
  [only] = axis.stretches() else panic("there should be one stretch")
  step = try only.step()
  expect 998 * step.denominator <= step.numerator <= 1003 * step.denominator
  expect only.largest_correction() <= 2000
}

test "so a grid that's made from the step finds the lost samples" {
  values = badly_started().filter(value => value % 100_000 != 50_000)
  axis = Axis.of(values, each(1_000_000, Int.max_value()))
  grid = axis.grid(Period.from_step(try axis.stretches()[0].step()))
  expect grid.size == 1000 and grid.lost == 10 and grid.crowded().is_empty()
}
