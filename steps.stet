// Fractional steps, and the ranges of them that fit some values.
//
// Two Ints can be 2^64 apart, so distances and numerators are i128s. `Ratio.is_bounded` says how
// large a step's parts can get, and their products fit too.

part proofs/steps, proofs/shrinking

// The distance from one value to the next, as an exact fraction.
pub data Step { numerator: i128, denominator: Int } where numerator >= 1 and denominator >= 1

// A whole step is shown as "10", and any other as "100/3".
pub Step is Shown {
  fn text(self) -> Text {
    if @denominator == 1 { "{@numerator}" } else { "{@numerator}/{@denominator}" }
  }
}

internal const unit_step = Step { numerator: 1, denominator: 1 }

// How far `count` steps go, to the nearest whole number. A half is rounded up.
internal fn Step.distance(self, count: Size) -> i128 {
  proved require @ratio().is_bounded()
  claim never panics
  claim result == @ratio().rounded(count)

  (2 * @numerator * count + @denominator) / (2 * i128(@denominator))
}

// The fewest steps that go at least this far.
internal fn Step.count_to_reach(self, distance: i128) -> i128 {
  proved require @ratio().is_bounded(), distance < 1 << 65
  claim never panics
  claim result >= 0
  claim every count: Size { (count >= result) == (@ratio().rounded(count) >= distance) }

  if distance <= 0 { return 0 }
  ((2 * distance - 1) * @denominator - 1) / (2 * @numerator) + 1
}

fn Step.is_below(self, other: Step) -> Bool {
  proved require @ratio().is_bounded(), other.ratio().is_bounded()
  claim never panics
  claim result == @ratio().is_below(other.ratio())

  @numerator * other.denominator < other.numerator * @denominator
}

// The steps from `low` up to `high`, including `low` but not `high`.
internal type StepRange { low: Step, high: Step }
  claim @low.ratio().is_bounded() and @high.ratio().is_bounded()
  claim @low.numerator >= @low.denominator and @low.ratio().is_below(@high.ratio())

// All the steps worth trying. Rising integers are at least 1 apart, so if a smaller step fits them
// then so does 1. A step of 2^66 overshoots any Int by more than any limit.
internal const all_steps = StepRange {
  low: unit_step,
  high: Step { numerator: 1 << 66, denominator: 1 },
}

internal fn StepRange.has(self, step: Step) -> Bool {
  proved require step.ratio().is_bounded()
  claim never panics
  claim result == @contains(step.ratio())

  not step.is_below(@low) and step.is_below(@high)
}

// Keeps the steps that end within `limit` of `distance` when they're taken `count` times. Returns
// none if there are no such steps.
internal fn StepRange.narrowed(self, count: Size, distance: i128, limit: Int) -> StepRange? {
  require count >= 1, distance >= 1, limit >= 0
  proved require @is_from_values(), distance < 1 << 64
  claim never panics
  claim if result is some(kept) {
    kept.is_from_values()
      and kept.is_within(self)
      and kept.largest_denominator() <= max(@largest_denominator(), 2 * count)
  }

  claim every step: Ratio {
    (result is some(kept) and kept.contains(step))
      == (@contains(step) and step.ends_near(count, distance, limit))
  }

  // Rounding gives half a unit of room on each side, so the bounds are counted in halves.
  var low = @low, high = @high
  if distance > limit {
    least = Step { numerator: 2 * (distance - limit) - 1, denominator: 2 * count }
    if low.is_below(least) { low = least }
  }

  too_far = Step { numerator: 2 * (distance + limit) + 1, denominator: 2 * count }
  if too_far.is_below(high) { high = too_far }

  // The new bounds are exactly where a step's rounded distance enters and leaves the limit.
  prove every step: Ratio {
    (not step.is_below(low.ratio()) and step.is_below(high.ratio()))
      == (@contains(step) and step.ends_near(count, distance, limit))
  } by {
    spec least = Ratio { numerator: 2 * (distance - limit) - 1, denominator: 2 * count }
    rounded_reaches(step, count, distance - limit)
    rounded_reaches(step, count, distance + limit + 1)
    prove (step.rounded(count) <= distance + limit) == step.is_below(too_far.ratio())
    order_is_transitive(step, least, @low.ratio())
  }

  proof ends_stay_small(self, low.ratio(), high.ratio(), too_far.ratio())
  if low.is_below(high) { StepRange { low, high } } else { none }
}

// A part of the range that leaves out at least a fifth of it at each end.
internal fn StepRange.middle(self) -> StepRange {
  proved require @is_from_values()
  claim never panics
  claim every step: Ratio {
    if result.contains(step) { @contains(step) }
  }

  claim result.is_central_in(self)

  // Adding numerators and denominators gives a mean that's weighted by the denominators, so those
  // are first brought within a factor of two. An exact mean would multiply them.
  low = @low.expanded_toward(@high.denominator)
  high = @high.expanded_toward(@low.denominator)
  inner_low = low.leaning_toward(high)
  inner_high = high.leaning_toward(low)
  proof means_are_in_order(low.ratio(), high.ratio(), inner_low.ratio(), inner_high.ratio())

  // The middle is above the low end, so it's at least 1 too.
  proof order_is_transitive(low.ratio(), whole_ratio(1), @low.ratio())
  proof order_is_transitive(whole_ratio(1), low.ratio(), inner_low.ratio())
  proof means_are_central(self, low.ratio(), high.ratio(), inner_low.ratio(), inner_high.ratio())

  StepRange { low: inner_low, high: inner_high }
}

// The same fraction, written with a denominator that's more than half of the given one.
fn Step.expanded_toward(self, denominator: Int) -> Step {
  proved require 1 <= denominator <= 1 << 57, @numerator <= 1 << 66, @denominator <= 1 << 57
  proved require @numerator * denominator <= (1 << 66) * @denominator
  claim never panics
  claim result.numerator <= 1 << 66 and result.denominator <= 1 << 57
  claim denominator < 2 * result.denominator
    and result.denominator <= max(denominator, @denominator)
  claim @denominator <= result.denominator
  claim not result.ratio().is_below(@ratio()) and not @ratio().is_below(result.ratio())

  factor = max(1, denominator / @denominator)
  Step { numerator: @numerator * factor, denominator: @denominator * factor }
}

fn Step.leaning_toward(self, other: Step) -> Step {
  Step {
    numerator: 2 * @numerator + other.numerator,
    denominator: 2 * @denominator + other.denominator,
  }
}

// The step in the range with the smallest denominator, and the least of those. It's in lowest
// terms.
internal fn StepRange.simplest(self) -> Step {
  claim never panics
  claim Terms.and_then.calls.size <= 128
  claim result.ratio().is_bounded()
  claim @contains(result.ratio()) and @has_none_simpler(result.ratio())
  claim result.ratio().is_in_lowest_terms()

  proof area_is_bounded(@low.ratio())

  // Each pass finds one term of a continued fraction. The range includes just one of its ends.
  var low = @low, high = @high, includes_low = true, terms = Terms {}
  loop {
    invariant low.numerator >= low.denominator and low.ratio().is_below(high.ratio())
    invariant terms.lead_to(self, low.ratio(), high.ratio(), includes_low)
    invariant terms.completed((if includes_low { low } else { high }).ratio()) == @low.ratio()
    invariant Terms.and_then.calls.size
        + halvings((if includes_low { low } else { high }).ratio().area())
      <= 127
    decreases low.denominator + high.denominator

    whole = low.numerator / low.denominator
    low_rest = Int(low.numerator % low.denominator)
    proof whole_part_is_least(low.ratio(), high.ratio(), includes_low, whole)
    if includes_low and low_rest == 0 {
      // A whole number at the low end is the simplest fraction in the range.
      prove whole_ratio(whole).is_simplest(low.ratio(), high.ratio(), includes_low)
      return terms.ending_in(whole)
    }

    next = Step { numerator: whole + 1, denominator: 1 }
    if next.is_below(high) or (not includes_low and not high.is_below(next)) {
      prove next.ratio().is_simplest(low.ratio(), high.ratio(), includes_low)
      return terms.ending_in(whole + 1)
    }

    prove low.numerator == whole * low.denominator + low_rest
    proof order_is_transitive(whole_ratio(whole), low.ratio(), high.ratio())

    // Both ends have the same whole part. Taking the reciprocals of what's left swaps them.
    high_rest = Int(high.numerator - whole * high.denominator)
    spec included = (if includes_low { low } else { high }).ratio()
    prove 1 <= whole <= included.numerator and included.numerator > whole * included.denominator

    // A convergent is no larger than the fraction that it leads to, so it can't overflow.
    prove terms.completed(whole_ratio(whole)).is_as_simple_as(terms.completed(included))
    longer = terms.and_then(whole)
    if low_rest == 0 {
      // The reciprocals have no upper end, so the first whole number among them will do.
      last = high.denominator.ceil_div(high_rest)
      proof last_term_is_simplest(high.ratio(), whole, last, low.ratio())
      proof terms_compose(terms, longer, whole, whole_ratio(last))
      return longer.ending_in(last)
    }

    inner_low = Step { numerator: high.denominator, denominator: high_rest }
    inner_high = Step { numerator: low.denominator, denominator: low_rest }
    proof reciprocals_swap_order(high.ratio(), low.ratio(), whole, inner_high.ratio())
    proof area_is_halved(included, whole)
    proof terms_still_lead(self, terms, longer, low.ratio(), high.ratio(), includes_low, whole)
    (low, high, includes_low, terms) = (inner_low, inner_high, not includes_low, longer)
  }
}

// The first terms of a continued fraction, kept as its last two convergents.
type Terms {
  numerator: i128 = 1,
  denominator: i128 = 0,
  earlier_numerator: i128 = 0,
  earlier_denominator: i128 = 1,
}
  claim @numerator >= 0, @earlier_numerator >= 0, @numerator + @earlier_numerator >= 1
  claim @denominator >= 0, @earlier_denominator >= 0, @denominator + @earlier_denominator >= 1

fn Terms.and_then(self, term: i128) -> Terms {
  proved require term >= 1
  proved require @completed(whole_ratio(term)).is_bounded()
  claim never panics
  claim result.are(self, term)

  Terms {
    numerator: term * @numerator + @earlier_numerator,
    denominator: term * @denominator + @earlier_denominator,
    earlier_numerator: @numerator,
    earlier_denominator: @denominator,
  }
}

fn Terms.ending_in(self, term: i128) -> Step {
  proved require term >= 1
  proved require @completed(whole_ratio(term)).is_bounded()
  claim never panics
  claim result.ratio() == @completed(whole_ratio(term))

  all = @and_then(term)
  Step { numerator: all.numerator, denominator: Int(all.denominator) }
}

// The claims are written in terms of these definitions.

// Any fraction at all, however large its parts are, and even if it's 0 or negative.
internal spec data Ratio { numerator: Int, denominator: Int } where denominator >= 1

internal spec fn Step.ratio(self) -> Ratio {
  Ratio { numerator: @numerator, denominator: @denominator }
}

// Whether its parts are small enough that no product of them, or with a Size, overflows an i128.
internal spec fn Ratio.is_bounded(self) -> Bool {
  @numerator <= 3 << 66 and @denominator <= 3 << 57
}

// Whether its ends are as small as narrowing leaves them, which gives `middle` room to work.
internal spec fn StepRange.is_from_values(self) -> Bool {
  max(@low.numerator, @high.numerator) <= 1 << 66
    and max(@low.denominator, @high.denominator) <= 1 << 57
    and @high.numerator * @low.denominator <= (1 << 66) * @high.denominator
}

internal spec fn StepRange.is_within(self, outer: StepRange) -> Bool {
  not @low.ratio().is_below(outer.low.ratio()) and not outer.high.ratio().is_below(@high.ratio())
}

internal spec fn StepRange.largest_denominator(self) -> Int {
  max(@low.denominator, @high.denominator)
}

// How many times a number can be halved before it's 0, which is the work of a binary search.
internal spec fn halvings(number: Int) -> Int {
  claim result >= 0

  if number <= 0 { 0 } else { 1 + halvings(number / 2) }
}

internal spec fn Ratio.rounded(self, count: Int) -> Int {
  opaque

  claim if count == 0 { result == 0 }

  (2 * @numerator * count + @denominator).floor_div(2 * @denominator)
}

internal spec fn Ratio.ends_near(self, count: Int, distance: Int, limit: Int) -> Bool {
  distance - limit <= @rounded(count) <= distance + limit
}

internal spec fn Ratio.is_below(self, other: Ratio) -> Bool {
  @numerator * other.denominator < other.numerator * @denominator
}

internal spec fn StepRange.contains(self, step: Ratio) -> Bool {
  not step.is_below(@low.ratio()) and step.is_below(@high.ratio())
}

internal spec fn Ratio.is_as_simple_as(self, other: Ratio) -> Bool {
  @numerator <= other.numerator and @denominator <= other.denominator
}

internal spec fn StepRange.has_none_simpler(self, step: Ratio) -> Bool {
  every other: Ratio {
    if @contains(other) { step.is_as_simple_as(other) }
  }
}

internal spec fn Ratio.is_in_lowest_terms(self) -> Bool {
  opaque

  claim if @denominator == 1 { result }

  every other: Ratio {
    if not @is_below(other) and not other.is_below(self) { @denominator <= other.denominator }
  }
}
