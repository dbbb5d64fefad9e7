// The last stretch of an axis, and how it grows.

part of stretches

// A stretch that can still grow.
internal type OpenStretch {
  internal readonly stretch: Stretch,
  internal readonly limit: Int,
  internal readonly fit: Fit,
}
  claim @fit.is_for(@stretch, @limit)

// What a stretch needs in order to grow, which takes the same room however long it is.
internal type Fit { fitting: FittingSteps, refits: Refits, drift: DriftWatch }

internal fn OpenStretch.new(first_index: Size, start: Int, limit: Int) -> OpenStretch {
  proved require limit >= 0
  claim never panics
  claim corrections.push_packed.calls.size <= 1
  claim result.stretch.given == [start] and result.stretch.first_index == first_index
  claim result.limit == limit and result.fit.refits.total == 0

  var stretch = Stretch(first_index, start, steps.unit_step)
  _ = stretch.push(start)
  proof ten_is_within_ten_jitters(stretch.given, 0)
  fit = Fit { fitting: FittingSteps {}, refits: Refits {}, drift: DriftWatch.for_limit(limit) }
  OpenStretch { stretch, limit, fit }
}

// Adds a value that's above the last. Returns false, and changes nothing, if no step would keep
// all the corrections within the limit.
//
// It's inline because it has two callers, and a call would make each append about 3% slower. The
// helpers that it calls are inline for speed too.
internal inline fn OpenStretch.extend(edit self, value: Int) -> Bool {
  proved require value > @stretch.given[@stretch.given.size - 1]
  proved require @stretch.given.size < Size.largest()
  claim never panics
  claim steps.Terms.and_then.calls.size <= 128
  claim Stretch.value.calls.size
    <= if @stretch.was_refitted(old @stretch) { @stretch.given.size } else { 0 }
  claim corrections.push_packed.calls.size
    <= if @stretch.took_a_pass(old @stretch) {
      8 * @stretch.given.size
    } else if result {
      1
    } else {
      0
    }

  claim @fit.refits.size_at_latest
    == if @stretch.was_refitted(old @stretch) {
      old @stretch.given.size
    } else {
      old @fit.refits.size_at_latest
    }

  claim if result {
    @stretch.given == old @stretch.given + [value]
  } else {
    identical(self, old self) and no_step_fits(@stretch.given + [value], @limit)
  }

  claim if @stretch.was_refitted(old @stretch) {
    @fit.refits.total == old @fit.refits.total + 1
  } else {
    @fit.refits.total == old @fit.refits.total
      and @stretch.widenings() >= (old @stretch).widenings()
  }

  claim @fit.refits.total <= most_refits(@stretch.given.size) by {
    halvings_are_monotonic(@fit.refits.size_at_latest, @stretch.given.size)
  }

  claim result or @stretch.given.size >= 2
  claim @stretch.first_index == old @stretch.first_index and @limit == old @limit

  if not @fit.fitting.narrow(@stretch, value, @limit) { return false }

  position = @stretch.size()
  distance = i128(value) - @stretch.start
  proof narrowing_keeps_refits_rare(old self, @fit.fitting.allowed)
  if @fit.fitting.exact is some(exact) {
    // All of these steps give the same values so far, so there's nothing to work out again.
    if not exact.has(@stretch.current_step) { @stretch.current_step = exact.simplest() }
    proof steps.a_new_range_is_around_its_steps(@fit.fitting.allowed, @stretch.current_step)
  } else if @fit.needs_refit(@stretch, distance) {
    @fit.refit(edit @stretch, distance)
  }

  proof an_allowed_step_fits(@fit.fitting, @stretch, value, @limit)
  correction = @stretch.push(value)
  @fit.drift.record(position, correction)
  proof drift_stays_small(old self, @stretch, @fit.drift, @fit.fitting.allowed, value)
  true
}

internal fn OpenStretch.close(take self) -> Stretch {
  claim identical(result, old @stretch) and result.has_simplest_step()
  claim result.is_near_every_clock()

  proof step_is_simplest(self)
  take @stretch
}

// Opens a stretch again in constant time, given the fit that was saved when it was closed.
internal fn Stretch.with_saved_fit(take self, fit: Fit, limit: Int) -> OpenStretch {
  proved require fit.is_for(self, limit)
  claim never panics
  claim never allocates
  claim identical(result.stretch, old self) and result.limit == limit

  OpenStretch { stretch: self, limit, fit }
}

// The stretch as it was when it had just its first `count` values. The fit that it had then isn't
// stored, and can't be told from a later one, so it's grown again from its start. That costs as
// much as appending those values.
internal fn Stretch.regrown(self, count: Size, limit: Int) -> OpenStretch {
  proved require 1 <= count <= @given.size, @is_sound(limit)
  claim never panics
  claim OpenStretch.extend.calls.size < count
  claim Stretch.value.calls.size < most_reads_to_regrow(count)
  claim corrections.push_packed.calls.size <= 8 * count * count
  claim result.stretch.given == @given[..count]
  claim result.stretch.first_index == @first_index and result.limit == limit

  var open = OpenStretch(@first_index, @start, limit)
  for position in 1..count {
    invariant Stretch.value.calls.size < position + open.fit.refits.total * count
    invariant open.fit.refits.total <= most_refits(count)
      and Stretch.value.calls.size < position + most_refits(count) * count
    invariant corrections.push_packed.calls.size <= 8 * count * position
    invariant open.stretch.given == @given[..position]
    invariant open.stretch.first_index == @first_index and open.limit == limit

    proof halvings_are_monotonic(position + 1, count)

    // There's room for this value to be read, even if it then costs a refit.
    prove Stretch.value.calls.size + 1 + count < most_reads_to_regrow(count)
    prove fits(open.stretch.given + [@given[position]], @current_step.ratio(), limit)
    if not open.extend(@value(position)) { panic("a stretch's own step fits its first values") }
  }

  open
}

// The claims are written in terms of these definitions.

// Whether all that it says is true of this stretch, with this limit.
internal spec fn Fit.is_for(self, stretch: Stretch, limit: Int) -> Bool {
  stretch.is_sound(limit)
    and stretch.current_step.ratio().is_in_lowest_terms()
    and @fitting.are_for(stretch.given, limit)
    and @refits.are_rare(stretch.given.size, stretch.current_step, @fitting.allowed)
    and stretch.is_near_every_clock()
    and @drift.is_for(stretch, @refits, limit)
    and if @fitting.exact is some(exact) {
      stretch.corrections.largest == 0
        and exact.has_none_simpler(stretch.current_step.ratio())
        and @refits.total == 0
    }
}

// Whether it has corrections, and another step than it had before.
spec fn Stretch.was_refitted(self, before: Stretch) -> Bool {
  @corrections.largest > 0 and @current_step != before.current_step
}

// Whether it was refitted, or has wider corrections than it had before.
internal spec fn Stretch.took_a_pass(self, before: Stretch) -> Bool {
  @was_refitted(before) or @widenings() > before.widenings()
}
