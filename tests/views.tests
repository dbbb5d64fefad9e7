import regularaxis { Axis, Stride, View }
import ./model

fn tens() -> Axis { Axis.of([0, 10, 20, 30, 100, 110, 120], 0) }

test "a slice has its own indexes, and looks only among its own values" {
  axis = tens()
  slice = try axis.slice(2, 5)
  expect slice.values() == [20, 30, 100] and slice.get(0) == 20 and slice.get(3) is none
  expect slice.nearest(0) == 0 and slice.nearest(120) == 2
}

test "a slice may be empty, but can't be backward or out of range" {
  axis = tens()
  expect axis.slice(7, 7)?.size == 0 and (try axis.slice(3, 3)).nearest(30) is none
  expect axis.slice(-1, 2) is none and axis.slice(3, 2) is none and axis.slice(0, 8) is none
}

test "every nth entry starts with the first, and halfway goes to the earlier one" {
  axis = tens()
  thirds = axis.every_nth(3)
  expect thirds.values() == [0, 30, 120]
  expect thirds.nearest(75) == 1 and thirds.nearest(76) == 2
}

test "a stride from outside has to be at least 1" {
  expect Stride.of(1) == 1 and Stride.of(0) is none
}

test "huge strides don't overflow" {
  axis = tens()
  expect axis.every_nth(2).every_nth(Int.max_value()).every_nth(Int.max_value()).values() == [0]
  empty = Axis(0)
  expect empty.every_nth(Int.max_value()).values() == [] and empty.values() == []
}

fn expect_same(view: View, values: [Int]) {
  expect view.size == values.size and view.values() == values
  for index in -1..=values.size { expect view.get(index) == values.get(index) }
  for target in model.targets(values) {
    expect view.nearest(target) == model.nearest(values, target)
    expect view.count_below(target) == values.count(value => value < target)
  }
}

fn plain_every_nth(values: [Int], n: Stride) -> List<Int> {
  values.chunks(n).map(chunk => chunk[0])
}

type Cut = trim(u8, u8) | every_nth(u8)

test "views of views agree with plain lists" (seed: Int, cuts: List<Cut>) {
  var values = model.recording(seed, 100)
  axis = Axis.of(values, 3)
  var view = axis.view()
  expect_same(view, values)
  for cut in cuts {
    match cut {
      :trim(front, back) => {
        start = min(Int(front % 9), values.size)
        end = max(start, values.size - Int(back % 9))
        view = try view.slice(start, end)
        values = copy values[start..end]
      }
      :every_nth(pick) => {
        view = view.every_nth(1 + pick % 4)
        values = plain_every_nth(values, 1 + pick % 4)
      }
    }

    expect_same(view, values)
  }
}

test "every slice and stride of a short recording agrees with a plain list" {
  values = model.recording(1, 12)
  axis = Axis.of(values, 0)
  n = each(1..=13)
  for start in 0..=12 {
    for end in start..=12 {
      expect_same((try axis.slice(start, end)).every_nth(n), plain_every_nth(values[start..end], n))
    }
  }
}
