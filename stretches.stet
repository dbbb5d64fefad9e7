// One evenly stepped run of values. open_stretches.stet says how the last one grows.

part open_stretches, fitting_steps, refits, drift
part proofs/stretches, proofs/open_stretches, proofs/drift

import ./clocks { SteadyClock }
import ./corrections { Corrections }
import ./lists { is_rising, splits_at }
import ./steps { Ratio, Step, StepRange, halvings, halvings_are_monotonic }

// The value at position k is `start`, plus k steps rounded to a whole number, plus a correction.
pub type Stretch {
  // The index of its first value in the whole axis.
  pub readonly first_index: Size,
  pub readonly start: Int,
  current_step: Step,
  corrections: Corrections,
  // The values that it was given.
  internal readonly given: ProofOnly<List<Int>>,
}
  claim @given.size == @corrections.size
  claim @current_step.numerator >= @current_step.denominator and @current_step.ratio().is_bounded()
  claim every k in 0..@given.size {
    @given[k] == @start + @current_step.ratio().rounded(k) + @corrections.at(k)
  }

pub fn Stretch.size(self) -> Size {
  claim never panics
  claim result == @given.size

  @corrections.size
}

// Returns none if the stretch has only one value so far.
pub fn Stretch.step(self) -> Step? {
  claim never panics
  claim if result is some(step) {
    @given.size > 1 and step == @current_step
  } else {
    @given.size <= 1
  }

  if @size() > 1 { @current_step } else { none }
}

// How far its values stray from the step, in either direction. If it's 0, none are stored.
pub fn Stretch.largest_correction(self) -> Int {
  claim never panics
  claim every k in 0..@given.size { -result <= @correction(k) <= result }
  claim result == 0 or any k in 0..@given.size { @correction(k).abs() == result }

  @corrections.largest
}

internal fn Stretch.value(self, position: Size) -> Int {
  proved require position < @given.size
  claim never panics
  claim result == @given[position]

  Int(@start + @current_step.distance(position) + @corrections.get(position))
}

// The shortest and the longest interval that its step and largest correction allow, between values
// that are `count` positions apart.
internal fn Stretch.interval_bounds(self, count: Size) -> (i128, i128) {
  claim never panics
  claim every k in count..@given.size { result.0 <= @given[k] - @given[k - count] <= result.1 }

  (numerator, denominator) = (@current_step.numerator * count, @current_step.denominator)
  (least, most) = (numerator / denominator, (numerator + denominator - 1) / denominator)
  slack = 2 * i128(@corrections.largest)
  prove every k in count..@given.size {
    least - slack <= @given[k] - @given[k - count] <= most + slack
  } by {
    steps.rounding_moves_by_under_one(@current_step.ratio(), k, count, least, most)
  }

  (least - slack, most + slack)
}

// How many of its values are below the target.
internal fn Stretch.count_below(self, target: Int) -> Size {
  proved require is_rising(@given)
  claim never panics
  claim Stretch.value.calls.size <= halvings(@uncertain_positions())
  claim Stretch.value.calls.size <= halvings(2 * @corrections.largest)
  claim splits_at(@given, target, result)

  // The step places the answer to within the largest correction. That leaves nothing to search if
  // there are no corrections, and at most one value if they're under half a step.
  distance = i128(target) - @start
  var low = @position_reaching(distance - @corrections.largest)
  var high = @position_reaching(distance + @corrections.largest)
  proof few_positions_are_uncertain(self, distance, low, high)
  proof halvings_are_monotonic(high - low, @uncertain_positions())
  proof halvings_are_monotonic(high - low, 2 * @corrections.largest)
  spec most = halvings(high - low)
  while low < high {
    invariant Stretch.value.calls.size + halvings(high - low) <= most
    invariant low <= high <= @given.size
    invariant every k in 0..low { @given[k] < target }
    invariant every k in high..@given.size { @given[k] >= target }

    middle = (low + high) / 2
    proof halvings_are_monotonic(high - middle - 1, (high - low) / 2)
    if @value(middle) < target { low = middle + 1 } else { high = middle }
  }

  low
}

// The first position that's this far from the start before it's corrected, or else the size.
fn Stretch.position_reaching(self, distance: i128) -> Size {
  proved require distance < 1 << 65
  claim never panics
  claim result <= @given.size
  claim every k in 0..@given.size {
    (k >= result) == (@current_step.ratio().rounded(k) >= distance)
  }

  Size(min(@current_step.count_to_reach(distance), @size()))
}

fn Stretch.new(first_index: Size, start: Int, step: Step) -> Stretch {
  proved require step.numerator >= step.denominator, step.ratio().is_bounded()

  Stretch {
    first_index,
    start,
    current_step: step,
    corrections: Corrections.new(),
    given: proof_only([]),
  }
}

// Returns the value's correction.
fn Stretch.push(edit self, value: Int) -> Int {
  spec correction = value - (old @start) - (old @current_step).ratio().rounded(old @given.size)
  proved require @given.size < Size.largest(), -(1 << 63) < correction < 1 << 63
  claim never panics
  claim @widenings() >= (old self).widenings()
  claim corrections.push_packed.calls.size
    <= if @widenings() > (old self).widenings() { @given.size } else { 1 }
  claim @given == old @given + [value] and result == correction
  claim @first_index == old @first_index
    and @start == old @start
    and @current_step == old @current_step
  claim @corrections.largest == max(old @corrections.largest, max(correction, -correction))

  needed = Int(i128(value) - @start - @current_step.distance(@size()))
  @corrections.push(needed)
  @given = proof_only(@given + [value])
  needed
}

// The same values, with their corrections measured from another step.
fn Stretch.with_step(self, step: Step) -> Stretch {
  proved require @given.size >= 1, @given[0] == @start
  proved require step.numerator >= step.denominator, step.ratio().is_bounded()
  proved require fits(@given, step.ratio(), Int.max_value())
  claim never panics
  claim Stretch.value.calls.size <= @given.size
  claim corrections.push_packed.calls.size <= 7 * @given.size
  claim result.current_step == step and result.is_refit_of(self)

  var refitted = Stretch(@first_index, @start, step)
  for position in 0..@size() {
    invariant corrections.push_packed.calls.size <= position + refitted.widenings() * @given.size

    _ = refitted.push(@value(position))
  }

  refitted
}

// The claims are written in terms of these definitions.

// Whether this step from the first value keeps every correction within the limit.
internal spec fn fits(values: [Int], step: Ratio, limit: Int) -> Bool {
  every k in 0..values.size { step.ends_near(k, values[k] - values[0], limit) }
}

internal spec fn no_step_fits(values: [Int], limit: Int) -> Bool {
  every step: Ratio { not fits(values, step, limit) }
}

// Whether it has values, they rise from its start, and no correction is beyond the limit.
internal spec fn Stretch.is_sound(self, limit: Int) -> Bool {
  @given.size >= 1 and @given[0] == @start and is_rising(@given) and @corrections.largest <= limit
}

// Whether it has the same values as the other, with no larger corrections than its own step needs.
spec fn Stretch.is_refit_of(self, other: Stretch) -> Bool {
  @given == other.given
    and @first_index == other.first_index
    and @start == other.start
    and every limit: Int {
      if fits(other.given, @current_step.ratio(), limit) { @corrections.largest <= limit }
    }
}

// How many positions the corrections' whole range can span. That's 0 if there are none, and 1 if
// they're within half a step.
spec fn Stretch.uncertain_positions(self) -> Int {
  (2 * @corrections.largest * @current_step.denominator).ceil_div(@current_step.numerator)
}

spec fn Stretch.correction(self, position: Int) -> Int {
  require 0 <= position < @given.size

  @given[position] - @start - @current_step.ratio().rounded(position)
}

// Whether all that a user can read of it is true of its values. Its step keeps them within its
// largest correction, and wouldn't keep them within any less.
internal spec fn Stretch.reports_truly(self) -> Bool {
  largest = @largest_correction()
  @given.size == @size()
    and @given.first() == @start
    and if @step() is some(step) {
      @given.size >= 2
        and fits(@given, step.ratio(), largest)
        and not fits(@given, step.ratio(), largest - 1)
    } else {
      @given.size == 1 and largest == 0
    }
}

// Whether its step is in lowest terms, and it has corrections only if every step would need them.
// If some steps need none, it has the one of those with the smallest denominator.
internal spec fn Stretch.has_simplest_step(self) -> Bool {
  opaque

  @current_step.ratio().is_in_lowest_terms() and every other: Ratio {
    if fits(@given, other, 0) {
      @corrections.largest == 0 and @current_step.denominator <= other.denominator
    }
  }
}

// Whether this is at most ten times any jitter, of at least 1, with which a steady clock could have
// given the values.
spec fn is_within_ten_jitters(amount: Int, values: [Int]) -> Bool {
  opaque

  every clock: SteadyClock, jitter: Int {
    if jitter >= clock.scale and clock.could_give(values, jitter) {
      amount * clock.scale <= 10 * jitter
    }
  }
}

internal spec fn Stretch.is_near_every_clock(self) -> Bool {
  is_within_ten_jitters(@corrections.largest, @given)
}

spec fn Stretch.widenings(self) -> Int { @corrections.widenings() }

internal spec fn Stretch.end(self) -> Int { @first_index + @given.size }

// Whether its values are those that the axis has at its indexes.
internal spec fn Stretch.is_part_of(self, values: [Int]) -> Bool {
  @end() <= values.size and every k in 0..@given.size { @given[k] == values[@first_index + k] }
}
