import regularaxis { Axis, Limit, NotRising }
import ./model

test "an empty axis has nothing in it" {
  axis = Axis(0)
  expect axis.size == 0 and axis.last is none and axis.get(0) is none
  expect axis.stretches().is_empty()
}

test "a dropout and a change of speed each start a stretch" {
  axis = Axis.of([0, 101, 199, 300, 600, 700, 800, 833, 867, 900], 1)
  stretches = axis.stretches()
  expect stretches.map(each => (each.first_index, each.start, each.size()))
    == [(0, 0, 4), (4, 600, 3), (7, 833, 3)]
  expect stretches.map(each => each.largest_correction()) == [1, 0, 0]
  expect axis.get(2) == 199 and axis.get(8) == 867
  expect axis.get(each(Int.min_value(), -1, 10, Int.max_value())) is none
}

test "a value that doesn't rise is refused, and the axis carries on as before" {
  var axis = Axis.of([10, 20, 30], 0)
  value = each(30, 29, Int.min_value())
  expect axis.append(value) fails NotRising(refusal)
    and refusal == NotRising { index: 3, last: 30, value }
  axis.append(40)
  expect axis.size == 4 and axis.get(3) == 40 and axis.stretches().size == 1
}

expect Axis.of([1, 3, 2], 0) fails NotRising { index: 2, last: 3, value: 2 }
expect Axis.of([1, 3, 3, 0], 0) fails NotRising { index: 2, last: 3, value: 3 }

expect "{NotRising { index: 2, last: 3, value: 2 }}"
  == "2 can't go at index 2, since it isn't above 3"

fn expect_like_model(values: [Int], limit: Limit) {
  var axis = Axis(limit)
  for index, value in values {
    axis.append(value)
    expect axis.size == index + 1 and axis.last == value
    for earlier in 0..=index { expect axis.get(earlier) == values[earlier] }
  }

  expect axis.stretches().map(each => Int(each.first_index)) == model.first_indexes(values, limit)

  // The step that's reported is the one that the corrections are measured from.
  for stretch in axis.stretches() {
    expect (stretch.step() is none) == (stretch.size() == 1)
    step = stretch.step() else continue
    corrections = List.filled_by(stretch.size(), k => {
      rounded = (step.numerator * k).div_round(step.denominator, :half_up) else panic("it fits")
      (i128(values[stretch.first_index + k]) - stretch.start - rounded).abs()
    })

    expect corrections.max() == i128(stretch.largest_correction())
    expect stretch.largest_correction() <= limit
  }
}

test "every small list is split as the model says" {
  limit = each(0..=2)
  for values in model.small_lists(12) { expect_like_model(values, limit) }
}

test "values and limits at the ends of Int's range are split as the model says" {
  limit = each(0, 1, 1 << 62, Int.max_value())
  for values in model.extreme_lists() { expect_like_model(values, limit) }
}

test "a recording is split as the model says" (seed: Int, limit: u8) {
  expect_like_model(model.recording(seed, 80), limit % 10)
}

test "any rising numbers are split as the model says" (numbers: List<Int>, limit: Limit) {
  expect_like_model(model.rising(numbers), limit)
}

test "jitter of j each way stays in one stretch with a limit of 2j" (jitters: List<u8>) {
  var axis = Axis(2 * 5)
  for k, jitter in jitters {
    (least, most) = ((k * 1000).ceil_div(3) - 5, k * 1000 / 3 + 5)
    axis.append(least + Int(jitter) % (most - least + 1))
  }

  expect axis.stretches().size <= 1
}

test "cutting off a timestamp's fraction counts as jitter" {
  values = List.filled_by(247, k => k * 1000 / 3 + if k == 0 { 5 } else { -5 })
  expect not model.some_step_fits(values, 10) and Axis.of(values, 10).stretches().size == 2
  expect Axis.of(values, 11).stretches().size == 1
}

test "a long stretch whose rate drifts reads back, and each value finds its own index" {
  values =
    List.filled_by(50_000, k => 1_800_000_000_000_000_000 + k * 22_675 + k * k / 2_000_000 + k % 7)
  axis = Axis.of(values, 500)
  expect axis.values() == values and axis.stretches()[0].size() > 30_000
  for index, value in values { expect axis.nearest(value) == index }
}

test "a limit from outside may be 0, but not negative" {
  expect Limit.of(0) == 0 and Limit.of(-1) is none
}
