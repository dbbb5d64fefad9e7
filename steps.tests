fn step(numerator: Int, denominator: Int) -> Step { Step { numerator, denominator } }

// Every fraction from 1 to 4 with a denominator up to 7, whether or not it's in lowest terms.
fn small_steps() -> List<Step> {
  var found = List<Step>()
  for denominator in 1..=7 {
    for numerator in denominator..=4 * denominator { found.push(step(numerator, denominator)) }
  }

  found
}

fn small_ranges() -> List<StepRange> {
  ends = small_steps()
  ends.flat_map(low => ends.filter(high => low.is_below(high)).map(high => StepRange { low, high }))
}

expect "{step(10, 1)} {step(100, 3)}" == "10 100/3"

test "a distance is rounded to the nearest whole number, and a half goes up" {
  expect List.filled_by(5, count => step(100, 3).distance(count)) == [0, 33, 67, 100, 133]
  expect List.filled_by(4, count => step(5, 2).distance(count)) == [0, 3, 5, 8]
}

test "the count that reaches a distance is the first that does" {
  distance = each(-2..=20)
  for candidate in small_steps() {
    count = Int(candidate.count_to_reach(distance))
    expect candidate.distance(count) >= distance
    expect count == 0 or candidate.distance(count - 1) < distance
  }
}

test "narrowing keeps just the steps that end within the limit" {
  count = each(1..=4)
  limit = each(0..=2)
  for distance in count..=16 {
    range = all_steps.narrowed(count, distance, limit) else panic("one value always fits")
    for candidate in small_steps() {
      expect range.has(candidate) == ((candidate.distance(count) - distance).abs() <= limit)
    }
  }
}

test "narrowing gives none when two values need steps that only touch" {
  range = try all_steps.narrowed(1, 10, 0)
  expect range.narrowed(2, 21, 0) is not none
  expect (try range.narrowed(2, 21, 0)).narrowed(4, 40, 0) is none
  expect StepRange { low: step(1, 1), high: step(19, 2) }.narrowed(1, 10, 0) is none
}

fn simplest_by_search(range: StepRange) -> Step {
  for denominator in 1..=14 {
    for numerator in denominator..=4 * denominator {
      if range.has(step(numerator, denominator)) { return step(numerator, denominator) }
    }
  }

  panic("the two ends' mediant is in the range")
}

test "the simplest step is the first that a search by denominator finds" {
  for range in small_ranges() { expect range.simplest() == simplest_by_search(range) }
}

// The step that's so many fifths of the way through the range.
fn fifths_through(range: StepRange, fifths: Int) -> Step {
  StepRange { low, high } = range
  Step {
    numerator: (5 - fifths) * low.numerator * high.denominator
      + fifths * high.numerator * low.denominator,
    denominator: 5 * low.denominator * high.denominator,
  }
}

test "the middle of a range isn't empty, and is a fifth of the way in from each end" {
  for range in small_ranges() {
    middle = range.middle()
    expect middle.low.is_below(middle.high)
    expect not middle.low.is_below(fifths_through(range, 1))
    expect not fifths_through(range, 4).is_below(middle.high)
  }
}

test "the longest and widest stretch that there could be doesn't overflow" {
  count = each(1, 3, 1 << 48, Size.largest())
  limit = each(0, Int.max_value())
  distance = i128(Int.max_value()) - Int.min_value()
  range = try all_steps.narrowed(count, distance, limit)
  for chosen in [range.simplest(), range.middle().simplest()] {
    expect range.has(chosen) and (chosen.distance(count) - distance).abs() <= limit
  }
}
