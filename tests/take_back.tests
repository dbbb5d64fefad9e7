import regularaxis { Axis, Break, CannotTakeBack, Limit, NotRising, Pause, Period, Step }
import /test/support/axes { outline }
import ./model

test "a recording is rescued from a wild stamp" {
  var axis = Axis.of([0, 10, 20, 30, 9_000_000], 0)
  expect axis.append(100) fails NotRising { .. }

  axis.take_back(1)
  expect axis.size == 4 and axis.last == 30 and axis.get(4) is none
  expect axis.nearest(9_000_000) == 3 and axis.breaks().is_empty()

  for value in [100, 110, 120] { axis.append(value) }
  expect axis.breaks() == [Break { index: 4, kind: :gap(Pause { from: 30, to: 100 }) }]
}

test "breaks, lookups, views and appending go by the values that are kept" {
  var axis = Axis.of([0, 101, 199, 300, 700, 800, 900, 950, 1000, 1050], 2)
  axis.take_back(3)
  expect axis.breaks() == [Break { index: 4, kind: :gap(Pause { from: 300, to: 700 }) }]
  expect axis.count_below(2000) == 7
  expect axis.every_nth(4).values() == [0, 700] and axis.slice(0, 8) is none
  expect axis.append(900) fails NotRising { index: 7, last: 900, value: 900 }
}

test "a new grid covers only the values that are kept" {
  var axis = Axis.of([0, 33, 66, 166, 200], 2)
  axis.take_back(1)
  longer = axis.grid(Period(100, 3))
  expect longer.size == 6 and longer.lost == 2

  axis.take_back(1)
  shorter = axis.grid(Period(100, 3))
  expect shorter.size == 3 and shorter.dropouts().is_empty()
}

test "taking back 0 is accepted, and too many or a negative number is refused" {
  var axis = Axis.of([5, 6, 7], 3)
  axis.take_back(0)
  n = each(4, -1, Int.min_value(), Int.max_value())
  expect axis.take_back(n) fails CannotTakeBack(refusal)
    and refusal == CannotTakeBack { n, size: 3 }
  expect axis.values() == [5, 6, 7]
}

expect "{CannotTakeBack { n: 4, size: 3 }}" == "can't take back 4 from an axis of size 3"

test "taking back everything leaves an empty axis with the same limit" {
  var axis = Axis.of([5, 6, 7], 3)
  axis.take_back(3)
  expect axis.limit == 3 and axis.size == 0 and axis.values().is_empty() and axis.last is none
  expect axis.stretches().is_empty() and axis.nearest(6) is none

  axis.take_back(0)
  expect axis.take_back(1) fails CannotTakeBack { n: 1, size: 0 }
  axis.append(-100)
  expect axis.size == 1 and axis.get(0) == -100
}

test "values at the ends of Int's range can be taken back and appended again" {
  values: List<Int> = [Int.min_value(), 0, Int.max_value()]
  var axis = Axis.of(values, 0)
  axis.take_back(2)
  [only] = axis.stretches() else panic("there should be one stretch")
  expect only.start == Int.min_value() and only.size() == 1 and only.step() is none

  for value in values[1..] { axis.append(value) }
  expect axis.values() == values
}

test "a stretch that a wild stamp closed goes on growing once that's taken back" {
  var axis = Axis.of([0, 10, 20, 30, 9_000_000], 0)
  axis.take_back(1)
  axis.append(40)
  expect axis.stretches().size == 1
}

test "a gap that becomes a new rate when a value is taken back is a gap again once it's appended" {
  gap = Break { index: 3, kind: :gap(Pause { from: 20, to: 33 }) }
  var axis = Axis.of([0, 10, 20, 33, 43, 53], 0)
  expect axis.breaks() == [gap]

  axis.take_back(1)
  expect axis.breaks() == [Break { index: 3, kind: :new_rate }]

  axis.append(53)
  expect axis.breaks() == [gap]
}

test "a wild stamp that the limit could hold leaves no correction once it's taken back" {
  ten = Step { numerator: 10, denominator: 1 }
  var axis = Axis.of([0, 10, 20, 30, Int.max_value()], Int.max_value())
  expect outline(axis) == [(0, 5, ten, Int.max_value() - 40)]

  axis.take_back(1)
  expect outline(axis) == [(0, 4, ten, 0)]
}

test "an axis and its copy are each rescued without changing the other" {
  var original = Axis.of([0, 10, 20, 30, 9_000_000], 0)
  var copied = copy original
  copied.take_back(1)
  copied.append(40)
  expect copied.stretches().size == 1
  expect original.values() == [0, 10, 20, 30, 9_000_000] and original.stretches().size == 2

  original.take_back(1)
  original.append(70)
  expect original.breaks() == [Break { index: 4, kind: :gap(Pause { from: 30, to: 70 }) }]
  expect copied.values() == [0, 10, 20, 30, 40]
}

// Checks it against the model, and against an axis that never had any other values.
fn expect_just(axis: Axis, values: [Int], limit: Limit) {
  expect axis.size == values.size and axis.last == values.last() and axis.limit == limit
  expect axis.values() == values and axis.get(values.size) is none
  expect axis.nearest(Int.max_value()) == model.nearest(values, Int.max_value())
  expect axis.stretches().map(each => Int(each.first_index)) == model.first_indexes(values, limit)

  fresh = Axis.of(values, limit)
  expect outline(axis) == outline(fresh) and axis.breaks() == fresh.breaks()
}

fn expect_every_cut(values: [Int], limit: Limit) {
  for kept in 0..=values.size {
    var axis = Axis.of(values, limit)
    axis.take_back(values.size - kept)
    expect_just(axis, values[..kept], limit)

    for value in values[kept..] { axis.append(value) }
    expect_just(axis, values, limit)
  }
}

test "every small list can be cut anywhere, and have its values appended again" {
  limit = each(0..=2)
  for values in model.small_lists(10) { expect_every_cut(values, limit) }
}

test "lists and limits at the ends of Int's range can be cut anywhere" {
  limit = each(0, 1, 1 << 62, Int.max_value())
  for values in model.extreme_lists() { expect_every_cut(values, limit) }
}

test "a recording can be cut anywhere" (seed: Int, limit: u8) {
  expect_every_cut(model.recording(seed, 30), limit % 10)
}

// With the larger limits, a stretch also keeps track of whether its step has drifted.
test "wild stamps that are taken back leave no trace on later steps" (seed: Int) {
  limit = each(0, 6, 40, 1_000_000)
  values = model.recording(seed, 60)
  var axis = Axis(limit)
  for index, value in values {
    axis.append(value)
    wild_count = 1 + index % 4
    for k in reverse 0..wild_count { axis.append(Int.max_value() >> (8 * k)) }

    if index % 3 == 0 {
      axis.take_back(wild_count)
    } else {
      for _ in 0..wild_count { axis.take_back(1) }
    }

    expect outline(axis) == outline(Axis.of(values[..index + 1], limit))
  }
}

type Change = append(Int) | append_run(u8, u8) | take_back(Int) | take_back_some(u8)
type Changes = List<Change> where it.size <= 64

test "any mix of appending and taking back agrees with a plain list" (changes: Changes, small: u8) {
  set_time_limit(120s)
  limit = small % 4
  var axis = Axis(limit), values = List<Int>()
  for change in changes {
    match change {
      :append(value) => append_to_both(edit axis, edit values, value)
      :append_run(count, spacing) => for k in 0..count % 12 {
        value = (values.last() else 0).checked_add(Int(spacing % 20) + k * k % 3) else break
        append_to_both(edit axis, edit values, value)
      }
      :take_back(n) => take_back_from_both(edit axis, edit values, n)
      :take_back_some(n) => take_back_from_both(edit axis, edit values, Int(n) % (values.size + 2))
    }

    expect_just(axis, values, limit)
  }
}

fn append_to_both(edit axis: Axis, edit values: List<Int>, value: Int) {
  if values.last() is some(last) and value <= last {
    expect axis.append(value) fails NotRising(refusal)
      and refusal == NotRising { index: values.size, last, value }
  } else {
    axis.append(value)
    values.push(value)
  }
}

fn take_back_from_both(edit axis: Axis, edit values: List<Int>, n: Int) {
  if n < 0 or n > values.size {
    expect axis.take_back(n) fails CannotTakeBack(refusal)
      and refusal == CannotTakeBack { n, size: values.size }
  } else {
    axis.take_back(n)
    values.truncate(values.size - n)
  }
}
