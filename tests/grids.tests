import random
import regularaxis { Axis, Grid, Pause, Period, Slot, TooManySlots, View }
import ./model

// Each answer is the same with any limit.
fn axis_of(values: [Int]) -> Axis { Axis.of(values, each(0, 1, 4, 1000, Int.max_value())) }

fn dropouts(grid: Grid) -> List<(Int, Int, Int, Int)> {
  grid.dropouts().map(each => (Int(each.index), each.from, each.to, each.lost))
}

fn crowded(grid: Grid) -> List<Int> { grid.crowded().map(index => Int(index)) }
fn filled(time: Int, index: Size) -> Slot { Slot { time, kind: :filled(index) } }
fn lost(time: Int) -> Slot { Slot { time, kind: :lost } }

fn slots(grid: Grid) -> List<Slot> {
  List.filled_by(grid.size, slot => grid.get(slot) else panic("slot {slot} is in range"))
}

test "a counter that skips a number has lost a sample, though it has no break" {
  values = [0, 1, 2, 3, 4, 6, 7, 8, 9]
  axis = axis_of(values)
  grid = axis.grid(Period(1))
  expect grid.size == 10 and grid.lost == 1 and dropouts(grid) == [(5, 4, 6, 1)]
  expect grid.get(5) == lost(5) and grid.slot_of(5) == 6 and grid.get(6) == filled(6, 5)
  expect grid.get(-1) is none and grid.get(10) is none and grid.slot_of(9) is none
  expect Axis.of(values, 0).stretches().size == 1 and Axis.of(values, 0).breaks() == []
}

test "dropouts in quick succession are each counted, up to the last value" {
  axis = axis_of([0, 10, 20, 50, 90, 120, 170, 200, 100_000])
  grid = axis.grid(Period(10))
  expect grid.size == 10_001 and grid.lost == 9992
  expect grid.dropouts().map(each => each.index) == [3, 4, 5, 6, 7, 8]
  expect grid.dropouts().map(each => each.lost) == [2, 3, 2, 4, 2, 9979]
  expect List.filled_by(9, index => grid.slot_of(index)) == [0, 1, 2, 5, 9, 12, 17, 20, 10_000]
}

test "half a period rounds down, and a crowded value makes up for no loss" {
  axis = axis_of([0, 15, 31, 36, 42])
  grid = axis.grid(Period(10))
  expect grid.size == 6 and dropouts(grid) == [(2, 15, 31, 1)] and grid.crowded() == [3]
  expect slots(grid)
    == [filled(0, 0), filled(15, 1), lost(23), filled(31, 2), filled(36, 3), filled(42, 4)]
}

test "the nearest slot may be a lost one, and is the earlier of a tie" {
  axis = axis_of([0, 15, 31, 36, 42])
  grid = axis.grid(Period(10))
  expect [19, 20, -100, 100].map(target => grid.nearest(target)) == [1, 2, 0, 5]
}

test "a period may be a fraction" {
  axis = axis_of([0, 33, 66, 166, 200])
  grid = axis.grid(Period(100, 3))
  expect dropouts(grid) == [(3, 66, 166, 2)]
  expect grid.get(3) == lost(99) and grid.get(4) == lost(133)
}

test "a lost slot's time has its half rounded up, even below 0" {
  axis = axis_of([-25, 0])
  expect slots(axis.grid(Period(12))) == [filled(-25, 0), lost(-12), filled(0, 1)]
}

test "a period may be a stretch's step" {
  axis = Axis.of([0, 33, 67, 100, 200, 233], 0)
  grid = axis.grid(Period.from_step(try axis.stretches()[0].step()))
  expect dropouts(grid) == [(4, 100, 200, 2)]
}

test "a view's grid comes from its own values, and uses its indexes" {
  axis = axis_of([0, 10, 20, 40, 50, 55, 60, 70, 75])
  faster = (try axis.slice(4, axis.size)).grid(Period(5))
  expect faster.size == 6 and dropouts(faster) == [(3, 60, 70, 1)]
  halved = axis.every_nth(2).grid(Period(10))
  expect halved.size == 8 and dropouts(halved) == [(1, 0, 20, 1), (2, 20, 50, 2)]
}

test "with no values there are no slots" {
  axis = axis_of([])
  grid = axis.grid(Period(1))
  expect grid.size == 0 and grid.lost == 0
  expect grid.get(0) is none and grid.slot_of(0) is none and grid.nearest(0) is none
}

test "a period of 1, or of 2 or more, counts stamps whose fractions are cut off" {
  (numerator, denominator) = each((1, 1), (3, 3), (2, 1), (9, 4))
  ticks = List.filled_by(801, k => k).filter(k => k != 400)
  axis = axis_of(ticks.map(k => k * numerator / denominator))
  grid = axis.grid(Period(numerator, denominator))
  expect grid.size == 801 and grid.lost == 1 and grid.crowded().is_empty()
}

test "stamps that are rounded down are counted exactly across 0" {
  // The true times are -4.9, -2.9 and so on up to 5.1.
  axis = axis_of([-5, -3, -1, 1, 3, 5])
  grid = axis.grid(Period(2))
  expect grid.size == 6 and grid.lost == 0 and grid.crowded().is_empty()
}

test "stamps that are cut toward 0 can be miscounted across 0" {
  // The true times are -4.9, -2.9 and so on up to 5.1.
  axis = axis_of([-4, -2, 0, 1, 3, 5])
  grid = axis.grid(Period(2))
  expect grid.size == 6 and grid.lost == 0 and grid.crowded() == [3]
}

test "one value has one slot, which is nearest to any target" {
  axis = axis_of([7])
  grid = axis.grid(Period(1))
  expect slots(grid) == [filled(7, 0)] and grid.lost == 0
  expect grid.nearest(each(Int.min_value(), 7, 8, Int.max_value())) == 0
}

test "a grid may have as many slots as an Int can count" {
  axis = axis_of([0, Int.max_value() - 1])
  grid = axis.grid(Period(1))
  expect grid.size == Int.max_value()
  expect grid.get(grid.size - 2) == lost(Int.max_value() - 2) and grid.slot_of(1) == grid.size - 1
  far = Int(10).pow(15)
  expect grid.nearest(far) == far and grid.get(far) == lost(far)
}

test "a grid with more slots than an Int can count is refused, whether the last is lost or filled" {
  most = Int.max_value()
  expect axis_of([0, most]).grid(Period(1)) fails TooManySlots {
    from: 0,
    to: 0x7fff_ffff_ffff_ffff,
  }

  expect Axis.of([0, most - 1, most], 0).grid(Period(1)) fails TooManySlots { from: 0, .. }
  expect Axis.of([-10, 0, most - 10], 0).grid(Period(1)) fails TooManySlots { from: 0, .. }
  expect Axis.of([Int.min_value(), most], 0).grid(Period(1)) fails TooManySlots { .. }
  expect "{TooManySlots { from: 0, to: 9 }}"
    == "with the dropout from 0 to 9, the grid would have more than 2^63 - 1 slots"
}

test "a dropout may span all the Ints" {
  axis = axis_of([Int.min_value(), Int.max_value()])
  grid = axis.grid(Period(1 << 62))
  expect grid.size == 5 and grid.lost == 3
  expect slots(grid)[1..4] == [lost(-(1 << 62)), lost(0), lost((1 << 62) - 1)]
}

test "a grid with the most slots may have a dropout that spans nearly all the Ints" {
  axis = axis_of([Int.min_value(), Int.max_value() - 3])
  grid = axis.grid(Period(2))
  expect grid.size == Int.max_value() and grid.get(grid.size - 2) == lost(Int.max_value() - 5)
  expect grid.nearest(Int.max_value() - 4) == grid.size - 2
}

fn expect_like_model(view: View, period: Period) {
  grid = view.grid(period)
  plain = model.grid(view.values(), period.numerator, period.denominator)
  expect grid.size == plain.times.size and grid.lost == plain.indexes.count(index => index is none)
  expect dropouts(grid) == plain.dropouts and crowded(grid) == plain.crowded
  for slot, time in plain.times {
    if plain.indexes[slot] is some(index) {
      expect grid.get(slot) == filled(time, index) and grid.slot_of(index) == slot
    } else {
      expect grid.get(slot) == lost(time)
    }
  }

  expect grid.get(-1) is none and grid.get(grid.size) is none
  expect grid.slot_of(-1) is none and grid.slot_of(view.size) is none
  for target in model.targets(plain.times) {
    expect grid.nearest(target) == model.nearest(plain.times, target)
  }
}

test "the grid of every small list agrees with a plain one" {
  limit = each(0, 1, 5)
  period = Period(each(3, 6, 7, 8, 12), 3)
  for values in model.small_lists(10) { expect_like_model(Axis.of(values, limit).view(), period) }
}

test "a grid at the ends of Int's range agrees with a plain one" {
  limit = each(0, 1 << 62, Int.max_value())
  period = Period((i128(1) << each(63, 66, 100)) + 1, 3)
  for values in model.extreme_lists() { expect_like_model(Axis.of(values, limit).view(), period) }
}

test "any view's grid agrees with a plain one" (seed: Int, limit: u8, sevenths: u8, start: u8) {
  axis = Axis.of(model.recording(seed, 60), limit % 50)
  period = Period(14 + Int(sevenths), 7)
  expect_like_model(axis.view(), period)
  part = try axis.slice(start % 30, 60 - start % 7)
  for n in 1..=3 { expect_like_model(part.every_nth(n), period) }
}

test "the count is right if stamps stray by under a quarter of the period" (seed: Int, limit: u8) {
  var rng = random.new(seed), ticks: List<Int> = [0]
  for _ in 0..100 {
    ticks.push(ticks[ticks.size - 1] + if rng.chance(0.3) { rng.between(2, 9) } else { 1 })
  }

  // Cutting off the fraction takes the stray up to 7 2/3, and a quarter of the period is 8 1/3.
  axis = Axis.of(ticks.map(tick => tick * 100 / 3 + 7 * rng.between(-1, 1)), limit)
  grid = axis.grid(Period(100, 3))
  expect grid.lost == ticks[100] - 100 and grid.crowded().is_empty()
  for index, tick in ticks { expect grid.slot_of(index) == tick }
}

test "any period that's accepted gives a perfect clock an exact count" (seed: Int, limit: u8) {
  var rng = random.new(seed)
  denominator = rng.between(1, 12)
  origin = rng.between(-500, 500)
  ticks = List.filled_by(40, k => k).filter(k => k == 0 or k == 39 or rng.chance(0.8))
  for numerator in 1..=4 * denominator {
    period = Period(numerator, denominator) catch _ { continue }
    axis = Axis.of(ticks.map(k => (origin + k * numerator).floor_div(denominator)), limit % 4)
    grid = axis.grid(period)
    expect grid.lost == 40 - ticks.size and grid.crowded().is_empty()
    for index, tick in ticks { expect grid.slot_of(index) == tick }
  }
}

test "stamps that stray by just a quarter can hide a loss" {
  // The true times are 0 and 40.
  axis = axis_of([5, 35])
  expect axis.grid(Period(20)).lost == 0
}

test "one stray stamp can make a gap among the breaks, though nothing was lost" {
  axis = Axis.of([0, 10, 20, 26, 40, 50, 60], 0)
  expect axis.breaks()[1].kind == :gap(Pause { from: 26, to: 40 })
  expect axis.grid(Period(10)).lost == 0
}

// The periods run past both points where a stretch stops being passed over, at two thirds of its
// longest interval and twice its shortest.
test "passing over a stretch hides nothing, however near the period is to showing it" (seed: Int) {
  var rng = random.new(seed)
  (sevenths, jitter) = (rng.between(42, 100), rng.below(3))
  values = List.filled_by(12, k => k * sevenths / 7 + rng.between(-jitter, jitter))
  axis = Axis.of(values, 2 * jitter + 1)
  for n in 1..=2 {
    view = axis.every_nth(n)
    for thirds in 3..100 * n {
      if thirds is 4 | 5 { continue }  // These periods are refused.
      grid = view.grid(Period(thirds, 3))
      plain = model.grid(view.values(), thirds, 3)
      expect dropouts(grid) == plain.dropouts and crowded(grid) == plain.crowded
    }
  }
}

test "after more values are appended, a new grid agrees with the old one" (seed: Int, limit: u8) {
  values = model.recording(seed, 30)
  var axis = Axis(limit % 50)
  for value in values {
    before = copy axis
    axis.append(value)
    (earlier, later) = (before.grid(Period(20)), axis.grid(Period(20)))
    expect slots(later).first_items(earlier.size) == slots(earlier)
    expect later.dropouts().filter(each => each.index < before.size) == earlier.dropouts()
    expect later.crowded().filter(index => index < before.size) == earlier.crowded()
  }
}
