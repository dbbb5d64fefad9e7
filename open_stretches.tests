// Grows a stretch from values that should all fit in it.
fn grown(values: [Int], limit: Int) -> OpenStretch {
  var open = OpenStretch(0, values[0], limit)
  for value in values[1..] { expect open.extend(value) }
  expect List.filled_by(values.size, position => open.stretch.value(position)) == values
  expect open.stretch.largest_correction() <= limit
  open
}

fn expect_same(open: OpenStretch, before: OpenStretch) {
  expect open.limit == before.limit
  (fit, earlier_fit) = (open.fit, before.fit)
  expect fit.fitting == earlier_fit.fitting
  expect fit.refits.size_at_latest == earlier_fit.refits.size_at_latest
    and fit.drift == earlier_fit.drift
  (after, earlier) = (open.stretch, before.stretch)
  expect after.first_index == earlier.first_index and after.start == earlier.start
  expect after.current_step == earlier.current_step and after.corrections == earlier.corrections
}

test "one value has no step yet" { expect grown([7], 0).stretch.step() is none }

test "evenly stepped values get their own step and no corrections, whatever the limit" {
  (numerator, denominator) = each((1, 1), (1000, 1), (5, 2), (100, 3), (10_000_000, 441))
  step = Step { numerator, denominator }
  stretch =
    grown(List.filled_by(1000, k => Int(step.distance(k)) - 500), each(0, 3, 1 << 40)).stretch
  expect stretch.step() == step and stretch.largest_correction() == 0
}

test "the step changes when that saves the stretch" {
  // The first two values suggest 12, which would be 8 too high at the end.
  stretch = grown([0, 12, 20, 30, 40], 2).stretch
  expect stretch.step() == Step { numerator: 10, denominator: 1 }
}

test "a value that no step fits changes nothing" {
  var open = grown([0, 11, 19, 30], 1)
  before = open
  expect not open.extend(each(31, 36, 44, 1000))
  expect_same(open, before)
}

test "a generous limit doesn't pull the step away from the values" {
  stretch = grown(List.filled_by(500, k => 5 * k + k % 2), 50).stretch
  step = try stretch.step()
  expect (step.distance(499) - 5 * 499).abs() <= 1
}

test "a step that keeps meeting the values stays, whatever stray stamps come between" {
  values = List.filled_by(1000, k => 1000 * k + if k % 100 == 50 { k / 2 } else { 0 })
  expect grown(values, 1_000_000).stretch.step() == Step { numerator: 1000, denominator: 1 }
}

test "a stretch that's regrown is as it was when it had just those values" {
  values = [0, 12, 20, 30, 40, 49, 61, 72, 80]
  count = each(1..=9)
  expect_same(grown(values, 2).close().regrown(count, 2), grown(values[..count], 2))
}

test "a stretch that's regrown takes a value that its later ones had ruled out" {
  var open = grown([0, 10, 20, 30], 1)
  expect not open.extend(46)
  open = open.close().regrown(2, 1)
  for value in [23, 34, 46] { expect open.extend(value) }
}

// Whether the value cost a pass over the stretch. It goes by the step that a user would see.
fn OpenStretch.refits_for(edit self, value: Int) -> Bool? {
  before = @stretch.step()
  if not @extend(value) { return none }
  @stretch.step() != before and @stretch.largest_correction() > 0
}

test "values that keep ruling out the step cause few passes over the stretch" {
  // After a slip, each value moves one end of the allowed range a little closer to the other.
  slip = each(-21, -39, 21, 39)
  var open = OpenStretch(0, 0, 20), passes = 0
  for k in 1..20_000 {
    is_refitted = open.refits_for(1000 * k + if k >= 100 { slip } else { 0 }) else break
    expect is_refitted == (open.fit.refits.size_at_latest == k)
    if is_refitted { passes += 1 }
  }

  // The size can double 15 times. The range starts 41 wide, and its ends are fractions that can't
  // be within 1 / 40,000^2 of each other, so it can lose a fifth 112 times.
  expect 1 <= passes <= 15 + 112
}

test "values that are each chosen to rule out the step in use cause few passes over the stretch" {
  side = each(-1, 1)
  var open = grown([0, 1000, 2001], 20), passes = 0
  for k in 3..5000 {
    // Each is just too far from the step in use, if the stretch can take that.
    on_step = Int((try open.stretch.step()).distance(k))
    if open.refits_for(on_step + 21 * side) is some(is_refitted) {
      expect is_refitted
      passes += 1
    } else {
      expect open.extend(on_step)
    }
  }

  // Each pass follows a doubling or a shrink. The size can double 13 times, and the range can lose
  // a fifth 100 times.
  expect 1 <= passes <= 13 + 100
}

test "with a limit that rules nothing out, a drifting rate costs a pass only when the size doubles" {
  var open = grown([0], Int.max_value()), passes = 0
  for k in 1..20_000 {
    if try open.refits_for(1000 * k + k * k) { passes += 1 }
  }

  expect 1 <= passes <= 15
}
