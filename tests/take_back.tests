import regularaxis { Axis, Break, CannotTakeBack, NotRising, Pause, Period }

test "a recording is rescued from a wild stamp" {
  var axis = Axis.of([0, 10, 20, 30, 9_000_000], 0)
  expect axis.append(100) fails NotRising { .. }

  axis.take_back(1)
  expect axis.size == 4 and axis.last == 30 and axis.get(4) is none
  expect axis.nearest(9_000_000) == 3 and axis.breaks().is_empty()

  for value in [100, 110, 120] { axis.append(value) }
  expect axis.breaks() == [Break { index: 4, kind: :gap(Pause { from: 30, to: 100 }) }]
}

test "breaks, lookups, views and appending go by the values that are kept" {
  var axis = Axis.of([0, 101, 199, 300, 700, 800, 900, 950, 1000, 1050], 2)
  axis.take_back(3)
  expect axis.breaks() == [Break { index: 4, kind: :gap(Pause { from: 300, to: 700 }) }]
  expect axis.count_below(2000) == 7
  expect axis.every_nth(4).values() == [0, 700] and axis.slice(0, 8) is none
  expect axis.append(900) fails NotRising { index: 7, last: 900, value: 900 }
}

test "a new grid covers only the values that are kept" {
  var axis = Axis.of([0, 33, 66, 166, 200], 2)
  axis.take_back(1)
  longer = axis.grid(Period(100, 3))
  expect longer.size == 6 and longer.lost == 2

  axis.take_back(1)
  shorter = axis.grid(Period(100, 3))
  expect shorter.size == 3 and shorter.dropouts().is_empty()
}

test "taking back 0 is accepted, and too many or a negative number is refused" {
  var axis = Axis.of([5, 6, 7], 3)
  axis.take_back(0)
  n = each(4, -1, Int.min_value(), Int.max_value())
  expect axis.take_back(n) fails CannotTakeBack(refusal)
    and refusal == CannotTakeBack { n, size: 3 }
  expect axis.values() == [5, 6, 7]
}

expect "{CannotTakeBack { n: 4, size: 3 }}" == "can't take back 4 from an axis of size 3"

test "taking back everything leaves an empty axis with the same limit" {
  var axis = Axis.of([5, 6, 7], 3)
  axis.take_back(3)
  expect axis.limit == 3 and axis.size == 0 and axis.values().is_empty() and axis.last is none
  expect axis.stretches().is_empty() and axis.nearest(6) is none

  axis.take_back(0)
  expect axis.take_back(1) fails CannotTakeBack { n: 1, size: 0 }
  axis.append(-100)
  expect axis.size == 1 and axis.get(0) == -100
}

test "values at the ends of Int's range can be taken back and appended again" {
  values: List<Int> = [Int.min_value(), 0, Int.max_value()]
  var axis = Axis.of(values, 0)
  axis.take_back(2)
  [only] = axis.stretches() else panic("there should be one stretch")
  expect only.start == Int.min_value() and only.size() == 1 and only.step() is none

  for value in values[1..] { axis.append(value) }
  expect axis.values() == values
}

test "a stretch that a wild stamp closed goes on growing once that's taken back" {
  var axis = Axis.of([0, 10, 20, 30, 9_000_000], 0)
  axis.take_back(1)
  axis.append(40)
  expect axis.stretches().size == 1
}
