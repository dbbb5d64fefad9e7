import regularaxis { Axis, Limit }
import ./model

test "an empty axis has no nearest value" {
  expect Axis(0).nearest(5) is none and Axis(0).count_below(5) == 0
}

test "a target that's halfway goes to the earlier index, within a stretch or across a break" {
  axis = Axis.of([0, 10, 20, 100, 110, 120], 0)
  expect axis.nearest(5) == 0 and axis.nearest(6) == 1
  expect axis.nearest(60) == 2 and axis.nearest(61) == 3
}

test "a target beyond either end gets that end" {
  axis = Axis.of([0, 10, 20], 0)
  expect axis.nearest(Int.min_value()) == 0 and axis.nearest(Int.max_value()) == 2
}

test "a lookup goes by the corrected values, even where the corrections outweigh the step" {
  axis = Axis.of([0, 1, 2, 3, 40, 41, 42, 43, 80], 30)
  expect axis.stretches().size == 1
  expect axis.nearest(21) == 3 and axis.nearest(22) == 4
}

fn expect_like_model(values: [Int], limit: Limit) {
  axis = Axis.of(values, limit)
  for target in model.targets(values) {
    expect axis.nearest(target) == model.nearest(values, target)
    expect axis.count_below(target) == values.count(value => value < target)
  }
}

test "lookups in every small list agree with a search" {
  limit = each(0, 1, 5)
  for values in model.small_lists(11) { expect_like_model(values, limit) }
}

test "lookups at the ends of Int's range agree with a search" {
  limit = each(0, 1, 1 << 62, Int.max_value())
  for values in model.extreme_lists() { expect_like_model(values, limit) }
}

test "lookups in a recording agree with a search" (seed: Int, limit: u8) {
  expect_like_model(model.recording(seed, 80), limit % 50)
}

test "lookups in any rising numbers agree with a search" (numbers: List<Int>, limit: Limit) {
  expect_like_model(model.rising(numbers), limit)
}
