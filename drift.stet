// A generous limit allows steps that are far from the true rate. Watching for that keeps every
// correction within ten times the jitter, whatever the limit is.

part of stretches

// While a step is watched, `on_step_at` is the latest position that needed no correction. The watch
// is off once the limit is known to be at most ten times the jitter, since that then does its job.
type DriftWatch = watching(on_step_at: Size) | off

// Jitter counts as at least 1, so a limit of 10 or less never needs watching.
fn DriftWatch.for_limit(limit: Int) -> DriftWatch {
  if limit > 10 { :watching(on_step_at: 0) } else { :off }
}

// Records the correction that the stretch's newest value needed.
fn DriftWatch.record(edit self, position: Size, correction: Int) {
  claim self == if old self is :off or correction != 0 { old self } else { :watching(position) }

  if self is :watching(_) and correction == 0 { self = :watching(on_step_at: position) }
}

// Whether to give up a step that's still allowed, for one that ends at the next value, which is at
// this distance from the start.
//
// With jitter of j, a step that ends at one value is within about 4j of all the others, up to twice
// as far from the start. Past there, it's kept only while its corrections get no larger. So the
// stretch at least doubles between two such changes.
inline fn DriftWatch.sees_drift(
  self,
  stretch: Stretch,
  allowed: StepRange,
  distance: i128,
) -> Bool {
  proved require allowed.is_from_values(), stretch.given.size >= 1, 1 <= distance < 1 << 64
  claim never panics
  claim result
    == (self is :watching(on_step_at)
      and stretch.given.size >= 2 * on_step_at
      and not stretch.current_step.ratio()
        .ends_near(stretch.given.size, distance, stretch.corrections.largest)
      and can_end_at(allowed, stretch.given.size, distance))

  count = stretch.size()
  self is :watching(on_step_at)
    and count >= 2 * on_step_at
    and (distance - stretch.current_step.distance(count)).abs() > stretch.largest_correction()
    and allowed.narrowed(count, distance, 0) is not none
}

// The claims are written in terms of these definitions.

// Whether what it says is true of this stretch. A step is only watched until its first early refit.
spec fn DriftWatch.is_for(self, stretch: Stretch, refits: Refits, limit: Int) -> Bool {
  match self {
    :watching(on_step_at) => refits.size_at_latest <= on_step_at < stretch.given.size
      and stretch.correction(on_step_at) == 0
      and refits.early == 0
    :off => is_within_ten_jitters(limit, stretch.given)
  }
}

// Whether one of these steps goes just this distance when it's taken `count` times.
spec fn can_end_at(allowed: StepRange, count: Int, distance: Int) -> Bool {
  opaque

  any step: Ratio {
    allowed.contains(step) and step.ends_near(count, distance, 0)
  }
}
