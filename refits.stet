// A refit gives a stretch with corrections another step, and works them all out again. Each one
// costs a pass over the stretch, so the new step is chosen to make them rare.

part of stretches

// A stretch's refits so far.
type Refits {
  // The stretch's size at the latest one, or 0 if there has been none.
  size_at_latest: Size = 0,
  // How many there have been, and how many of those came before the stretch had doubled. They're
  // only for claims, and take no memory.
  total: ProofOnly<Int> = proof_only(0),
  early: ProofOnly<Int> = proof_only(0),
}
  claim 0 <= @early <= @total <= @size_at_latest
  claim @total <= @early + halvings(@size_at_latest)

// Whether a stretch of this size has at least doubled since its latest refit.
fn Refits.has_doubled(self, size: Size) -> Bool { size >= 2 * @size_at_latest }

// Records a refit of a stretch of this size.
fn Refits.record(edit self, size: Size) {
  proved require size > @size_at_latest
  claim never panics
  claim @size_at_latest == size and @total == old @total + 1
  claim @early == old @early + if size >= 2 * old @size_at_latest { 0 } else { 1 }

  spec is_early = not @has_doubled(size)
  proof halvings_are_monotonic(@size_at_latest, if is_early { size } else { size / 2 })
  @size_at_latest = size
  @total = proof_only(@total + 1)
  @early = proof_only(@early + if is_early { 1 } else { 0 })
}

// Whether a stretch with corrections needs another step before it takes its next value, which is at
// this distance from its start. The fitting steps have already been narrowed for that value.
inline fn Fit.needs_refit(self, stretch: Stretch, distance: i128) -> Bool {
  proved require @fitting.allowed.is_from_values(), stretch.given.size >= 1, 1 <= distance < 1 << 64

  not @fitting.allowed.has(stretch.current_step)
    or @drift.sees_drift(stretch, @fitting.allowed, distance)
}

// Gives a stretch an allowed step, for a next value that's at this distance from its start.
inline fn Fit.refit(edit self, edit stretch: Stretch, distance: i128) {
  spec allowed = old @fitting.allowed
  spec values = old stretch.given

  proved require values.size > @refits.size_at_latest, values[0] == stretch.start
  proved require 1 <= distance < 1 << 64
  proved require allowed.is_from_values(), allowed.largest_denominator() <= 2 * (values.size + 1)
  proved require allowed.has_shrunk(@refits.early)
  proved require every step: Ratio {
    if allowed.contains(step) { fits(values, step, Int.max_value()) }
  }

  claim never panics
  claim steps.Terms.and_then.calls.size <= 128
  claim Stretch.value.calls.size <= values.size
  claim corrections.push_packed.calls.size <= 7 * values.size
  claim stretch.is_refit_of(old stretch) and identical(@fitting, old @fitting)
  claim allowed.contains(stretch.current_step.ratio())
  claim stretch.current_step.ratio().is_in_lowest_terms()
  claim @refits.size_at_latest == values.size and @refits.total == old @refits.total + 1
  claim @refits.are_rare(values.size + 1, stretch.current_step, allowed)

  // The watch for drift goes on just when the stretch has doubled and the step ends at the value.
  claim if values.size >= 2 * old @refits.size_at_latest
      and can_end_at(allowed, values.size, distance) {
    stretch.current_step.ratio().rounded(values.size) == distance
      and @drift == old @drift
      and @refits.early == old @refits.early
  } else {
    @drift is :off
  }

  count = stretch.size()
  has_doubled = @refits.has_doubled(count)
  step = next_step(@fitting.allowed, count, distance, has_doubled)
  proof steps.a_range_is_around_its_steps(allowed, step, @refits.early)
  proof steps.a_range_seldom_shrinks(allowed, count + 1, @refits.early)
  stretch = stretch.with_step(step)
  @refits.record(count)

  // A step that has to change so soon, or can't end at this value, shows that the limit is tight.
  if not has_doubled or step.distance(count) != distance { @drift = :off }
}

// Chooses an allowed step.
//
// A step that ends at the newest value is the best guess at the real rate. But it may be at the
// edge of what's allowed, where the very next value could rule it out, so it's only tried when the
// stretch has doubled. A step from the middle lasts until the range has shrunk by a fifth.
fn next_step(allowed: StepRange, count: Size, distance: i128, has_doubled: Bool) -> Step {
  proved require allowed.is_from_values(), count >= 1, 1 <= distance < 1 << 64
  claim never panics
  claim steps.Terms.and_then.calls.size <= 128
  claim result.ratio().is_bounded()
  claim allowed.contains(result.ratio()) and result.ratio().is_in_lowest_terms()
  claim if has_doubled and can_end_at(allowed, count, distance) {
    result.ratio().rounded(count) == distance
  }

  claim has_doubled or every shrinks: Size {
    if allowed.has_shrunk(shrinks) { allowed.is_around(result, shrinks + 1) }
  }

  if has_doubled and allowed.narrowed(count, distance, 0) is some(on_target) {
    return on_target.simplest()
  }

  middle = allowed.middle()
  step = middle.simplest()
  proof steps.a_central_step_gains_a_shrink(allowed, middle, step)
  step
}

// The claims are written in terms of these definitions.

// The most refits that a stretch of this size can have had, which comes to 276, plus 9 for each bit
// in the size. Each one either uses up a fifth of the allowed steps, or follows a doubling.
spec fn most_refits(size: Int) -> Int { steps.most_shrinks(size) + halvings(size) }

// The most reads that it takes to grow a stretch of this size again. Each value is read once to be
// added, and once in each refit. One more refit may be under way, and not yet counted.
internal spec fn most_reads_to_regrow(size: Int) -> Int {
  claim if size >= 0 { result >= size }

  size * (1 + most_refits(size) + 1)
}

// Whether they suit a stretch of this size, with this step. Once the step is no longer allowed, the
// allowed steps will have lost a fifth for each early refit.
spec fn Refits.are_rare(self, size: Int, step: Step, allowed: StepRange) -> Bool {
  @size_at_latest < size and @early <= steps.most_shrinks(size) and allowed.is_around(step, @early)
}
