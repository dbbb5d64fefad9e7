// Slow, plain versions of the spec's rules, and inputs to try them on. Nothing here calls the
// package.

import random

// Whether some step from the first value keeps every correction within the limit.
//
// Each value allows the steps from a least one up to a bound. So if any step suits them all, the
// greatest of those least steps does, and it's enough to try each of them.
pub fn some_step_fits(values: [Int], limit: Int) -> Bool {
  values.size == 1 or List.filled_by(values.size - 1, i => i + 1).any(k => {
    step_fits(values, limit, 2 * (i128(values[k]) - values[0] - limit) - 1, 2 * k)
  })
}

fn step_fits(values: [Int], limit: Int, numerator: i128, denominator: Int) -> Bool {
  for k, value in values {
    rounded = (2 * k * numerator + denominator).floor_div(2 * denominator)
    if (i128(value) - values[0] - rounded).abs() > limit { return false }
  }

  true
}

// The index at which each stretch starts.
pub fn first_indexes(values: [Int], limit: Int) -> List<Int> {
  var firsts = List<Int>()
  for index in 0..values.size {
    if firsts.last() is some(first) and some_step_fits(values[first..index + 1], limit) { continue }
    firsts.push(index)
  }

  firsts
}

// The pause at each break, as the values at its two ends, or none if the break is a new rate.
pub fn pauses(values: [Int], limit: Int) -> List<(Int, Int)?> {
  firsts = first_indexes(values, limit)
  runs =
    List.filled_by(firsts.size, i => copy values[firsts[i]..(firsts.get(i + 1) else values.size)])

  // An interval is named by the index of the value that ends it.
  var found = List<(Int, Int)?>(), paused = List<Int>()
  for i in 1..runs.size {
    at = firsts[i]
    ends: List<Int> = if runs[i - 1].size == 2 { [at - 1, at] } else { [at] }
    is_exempt = runs[i - 1].size >= 3 and runs[i].size >= 3
    for end in ends {
      is_long = rates_around(runs, i).all(rate => interval(values, end) - rate > 2 * i128(limit))
      if is_long and (is_exempt or is_sudden(values, end, paused)) { paused.push(end) }
    }

    long = ends.filter(end => paused.has(end))
    if long.is_empty() {
      found.push(none)
    } else {
      found.push((values[long[0] - 1], values[long[long.size - 1]]))
    }
  }

  found
}

fn interval(values: [Int], end: Int) -> i128 { i128(values[end]) - values[end - 1] }

// Whether an interval is more than one and a half times the latest earlier one that wasn't a pause.
// The first is compared with the second.
fn is_sudden(values: [Int], end: Int, paused: [Int]) -> Bool {
  others: List<Int> = if end == 1 {
    [2]
  } else {
    List.filled_by(end - 1, i => i + 1).filter(i => not paused.has(i))
  }

  others.last() is some(other) and 2 * interval(values, end) > 3 * interval(values, other)
}

// The rates on the two sides of the break that comes before run i.
fn rates_around(runs: [List<Int>], i: Int) -> List<i128> {
  steady = List.filled_by(runs.size, j => j).filter(j => {
    runs[j].size >= 3 or (runs[j].size == 2 and j == runs.size - 1)
  })

  var sides = List<Int>()
  if steady.last_where(j => j < i) is some(j) { sides.push(j) }
  if steady.first_where(j => j >= i) is some(j) { sides.push(j) }
  if steady.is_empty() { sides.push(i - 1) }
  sides.map(j => -((i128(runs[j][0]) - runs[j][runs[j].size - 1]).floor_div(runs[j].size - 1)))
}

pub fn nearest(values: [Int], target: Int) -> Int? {
  var best: Int? = none
  for index, value in values {
    if best is some(at) and (i128(values[at]) - target).abs() <= (i128(value) - target).abs() {
      continue
    }

    best = index
  }

  best
}

// The targets at which a lookup's answer may change: around each value, and halfway to the next.
pub fn targets(values: [Int]) -> List<Int> {
  var marks: List<i128> = [Int.min_value(), Int.max_value()]
  for index, value in values {
    marks.push(value)
    if index > 0 { marks.push((i128(values[index - 1]) + value) / 2) }
  }

  marks.flat_map(mark => [mark - 1, mark, mark + 1].filter_map(target => Int.of(target)))
}

// A grid with every slot written out. A dropout is (index, from, to, lost).
pub data PlainGrid {
  times: List<Int> = [],
  // The index of each slot's value, or none if it was lost.
  indexes: List<Int?> = [],
  dropouts: List<(Int, Int, Int, Int)> = [],
  crowded: List<Int> = [],
}

pub fn grid(values: [Int], numerator: i128, denominator: Int) -> PlainGrid {
  var plain = PlainGrid {}
  for index, to in values {
    if values.get(index - 1) is some(from) {
      interval = i128(to) - from

      // Count up while the interval is more than n and a half periods.
      var n = 0
      while 2 * interval * denominator > (2 * n + 1) * numerator { n += 1 }

      if n == 0 { plain.crowded.push(index) }
      if n >= 2 { plain.dropouts.push((index, from, to, n - 1)) }
      for k in 1..n {
        plain.times.push(Int((2 * (i128(from) * n + k * interval) + n).floor_div(2 * n)))
        plain.indexes.push(none)
      }
    }

    plain.times.push(to)
    plain.indexes.push(index)
  }

  plain
}

pub fn rising(numbers: [Int]) -> List<Int> {
  var values = numbers.sorted()
  values.dedup()
  values
}

// Timestamps with fractional rates, jitter, dropouts and changes of speed.
pub fn recording(seed: Int, size: Size) -> List<Int> {
  var rng = random.new(seed), values = List<Int>()
  jitter = rng.below(4)
  var sevenths = rng.between(-9000, 9000), rate = rng.between(7, 300)
  while values.size < size {
    if rng.chance(0.02) { rate = rng.between(7, 300) }
    sevenths += rate
    value = sevenths.floor_div(7) + rng.between(-jitter, jitter)
    if not rng.chance(0.03) and (values.last() else Int.min_value()) < value { values.push(value) }
  }

  values
}

// A few values at a time, at spacings that are close enough to tie. Many of its stretches are
// pairs.
pub fn bursts(seed: Int, size: Size) -> List<Int> {
  var rng = random.new(seed), values: List<Int> = [rng.between(-50, 50)]
  while values.size < size {
    spacing = rng.between(1, 16)
    for _ in 0..rng.between(1, 4) {
      values.push(values[values.size - 1] + spacing + if rng.chance(0.2) { 1 } else { 0 })
    }
  }

  values
}

// Every rising list of numbers below `end` that starts with 0.
pub fn small_lists(end: Size) -> List<List<Int>> {
  var lists: List<List<Int>> = [[0]]
  for value in 1..end { lists.append(lists.map(list => list + [value])) }
  lists
}

// Every rising list of the Ints at which arithmetic is likeliest to overflow.
pub fn extreme_lists() -> List<List<Int>> {
  (least, most) = (Int.min_value(), Int.max_value())
  var lists: List<List<Int>> = [[]]
  for value in [least, least + 1, least / 2, -1, 0, most / 2, most - 1, most] {
    lists.append(lists.map(list => list + [value]))
  }

  lists
}
