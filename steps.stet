// Fractional steps, and the ranges of them that fit some values.
//
// Two Ints can be 2^64 apart, so distances and numerators are i128s. A numerator stays below 2^69
// and a denominator is a small multiple of a stretch's size, so their products fit too.

// The distance from one value to the next, as an exact fraction.
pub data Step { numerator: i128, denominator: Int } where numerator >= 1 and denominator >= 1

// A whole step is shown as "10", and any other as "100/3".
pub Step is Shown {
  fn text(self) -> Text {
    if @denominator == 1 { "{@numerator}" } else { "{@numerator}/{@denominator}" }
  }
}

internal const unit_step = Step { numerator: 1, denominator: 1 }

// How far `count` steps go, to the nearest whole number. A half is rounded up.
internal fn Step.distance(self, count: Size) -> i128 {
  (2 * @numerator * count + @denominator) / (2 * i128(@denominator))
}

// The fewest steps that go at least this far.
internal fn Step.count_to_reach(self, distance: i128) -> i128 {
  if distance <= 0 { return 0 }
  ((2 * distance - 1) * @denominator - 1) / (2 * @numerator) + 1
}

fn Step.is_below(self, other: Step) -> Bool {
  @numerator * other.denominator < other.numerator * @denominator
}

// The steps from `low` up to `high`, including `low` but not `high`.
internal type StepRange { low: Step, high: Step }

// All the steps worth trying. Rising integers are at least 1 apart, so if a smaller step fits them
// then so does 1. A step of 2^66 overshoots any Int by more than any limit.
internal const all_steps = StepRange {
  low: unit_step,
  high: Step { numerator: 1 << 66, denominator: 1 },
}

internal fn StepRange.has(self, step: Step) -> Bool {
  not step.is_below(@low) and step.is_below(@high)
}

// Keeps the steps that end within `limit` of `distance` when they're taken `count` times. Returns
// none if there are no such steps.
internal fn StepRange.narrowed(self, count: Size, distance: i128, limit: Int) -> StepRange? {
  require count >= 1, distance >= 1, limit >= 0

  // Rounding gives half a unit of room on each side, so the bounds are counted in halves.
  var low = @low, high = @high
  if distance > limit {
    least = Step { numerator: 2 * (distance - limit) - 1, denominator: 2 * count }
    if low.is_below(least) { low = least }
  }

  too_far = Step { numerator: 2 * (distance + limit) + 1, denominator: 2 * count }
  if too_far.is_below(high) { high = too_far }
  if low.is_below(high) { StepRange { low, high } } else { none }
}

// A part of the range that leaves out at least a fifth of it at each end.
internal fn StepRange.middle(self) -> StepRange {
  // Adding numerators and denominators gives a mean that's weighted by the denominators, so those
  // are first brought within a factor of two. An exact mean would multiply them.
  low = @low.expanded_toward(@high.denominator)
  high = @high.expanded_toward(@low.denominator)
  StepRange { low: low.leaning_toward(high), high: high.leaning_toward(low) }
}

// The same fraction, written with a denominator that's more than half of the given one.
fn Step.expanded_toward(self, denominator: Int) -> Step {
  factor = max(1, denominator / @denominator)
  Step { numerator: @numerator * factor, denominator: @denominator * factor }
}

fn Step.leaning_toward(self, other: Step) -> Step {
  Step {
    numerator: 2 * @numerator + other.numerator,
    denominator: 2 * @denominator + other.denominator,
  }
}

// The step in the range with the smallest denominator, and the least of those. It's in lowest
// terms.
internal fn StepRange.simplest(self) -> Step { simplest_between(@low, @high, includes_low: true) }

// Finds a continued fraction, one term in each call. The range includes just one of its ends.
// allow(may-not-terminate): the denominators shrink as in Euclid's algorithm, so it goes under 100 deep.
fn simplest_between(low: Step, high: Step, includes_low: Bool) -> Step {
  whole = low.numerator / low.denominator
  low_rest = low.numerator % low.denominator
  if includes_low and low_rest == 0 { return Step { numerator: whole, denominator: 1 } }

  next = Step { numerator: whole + 1, denominator: 1 }
  if next.is_below(high) or (not includes_low and not high.is_below(next)) { return next }

  // Both ends have the same whole part. Taking the reciprocals of what's left swaps them.
  high_rest = Int(high.numerator - whole * high.denominator)
  inner = if low_rest == 0 {
    // The reciprocals have no upper end, so the first whole number among them will do.
    Step { numerator: high.denominator.ceil_div(high_rest), denominator: 1 }
  } else {
    inner_low = Step { numerator: high.denominator, denominator: high_rest }
    inner_high = Step { numerator: low.denominator, denominator: Int(low_rest) }
    simplest_between(inner_low, inner_high, not includes_low)
  }

  Step { numerator: whole * inner.numerator + inner.denominator, denominator: Int(inner.numerator) }
}
