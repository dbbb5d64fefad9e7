// One evenly stepped run of values, and how the last one grows.

import ./corrections { Corrections }
import ./steps { Step, StepRange }

// The value at position k is `start`, plus k steps rounded to a whole number, plus a correction.
pub type Stretch {
  // The index of its first value in the whole axis.
  pub readonly first_index: Size,
  pub readonly start: Int,
  current_step: Step,
  corrections: Corrections,
}

pub fn Stretch.size(self) -> Size { @corrections.size }

// Returns none if the stretch has only one value so far.
pub fn Stretch.step(self) -> Step? {
  if @size() > 1 { @current_step } else { none }
}

// How far its values stray from the step, in either direction. If it's 0, none are stored.
pub fn Stretch.largest_correction(self) -> Int { @corrections.largest }

internal fn Stretch.value(self, position: Size) -> Int {
  Int(@start + @current_step.distance(position) + @corrections.get(position))
}

// How many of its values are below the target.
internal fn Stretch.count_below(self, target: Int) -> Size {
  // The step places the answer to within the largest correction. That leaves nothing to search if
  // there are no corrections, and at most one value if they're under half a step.
  distance = i128(target) - @start
  var low = @position_reaching(distance - @corrections.largest)
  var high = @position_reaching(distance + @corrections.largest)
  while low < high {
    middle = (low + high) / 2
    if @value(middle) < target { low = middle + 1 } else { high = middle }
  }

  low
}

// The first position that's this far from the start before it's corrected, or else the size.
fn Stretch.position_reaching(self, distance: i128) -> Size {
  Size(min(@current_step.count_to_reach(distance), @size()))
}

fn Stretch.new(first_index: Size, start: Int, step: Step) -> Stretch {
  Stretch { first_index, start, current_step: step, corrections: Corrections.new() }
}

fn Stretch.push(edit self, value: Int) {
  @corrections.push(Int(i128(value) - @start - @current_step.distance(@size())))
}

// The same values, with their corrections measured from another step.
fn Stretch.with_step(self, step: Step) -> Stretch {
  var refitted = Stretch(@first_index, @start, step)
  for position in 0..@size() { refitted.push(@value(position)) }
  refitted
}

// A stretch that can still grow. It knows every step that fits its values, and not just the one in
// use, so whether another value fits takes two comparisons.
internal type OpenStretch {
  internal readonly stretch: Stretch,
  limit: Int,
  // The steps that keep every correction within the limit.
  allowed: StepRange,
  // The steps that need no corrections at all, while there are any.
  exact: StepRange?,
  // The stretch's size when its corrections were last worked out again.
  refitted_at: Size,
}

internal fn OpenStretch.new(first_index: Size, start: Int, limit: Int) -> OpenStretch {
  var stretch = Stretch(first_index, start, steps.unit_step)
  stretch.push(start)
  OpenStretch { stretch, limit, allowed: steps.all_steps, exact: steps.all_steps, refitted_at: 0 }
}

// Adds a value that's above the last. Returns false, and changes nothing, if no step would keep
// all the corrections within the limit.
internal fn OpenStretch.extend(edit self, value: Int) -> Bool {
  count = @stretch.size()
  distance = i128(value) - @stretch.start
  @allowed = @allowed.narrowed(count, distance, @limit) else return false
  if @exact is some(exact) { @exact = exact.narrowed(count, distance, 0) }

  if @exact is some(exact) {
    // All of these steps give the same values so far, so there's nothing to work out again.
    if not exact.has(@stretch.current_step) { @stretch.current_step = exact.simplest() }
  } else if not @allowed.has(@stretch.current_step) {
    @stretch = @stretch.with_step(@next_step(count, distance))
    @refitted_at = count
  }

  @stretch.push(value)
  true
}

internal fn OpenStretch.close(take self) -> Stretch { take @stretch }

// Chooses an allowed step. Each change costs a pass over the stretch, so changes have to be rare.
//
// A step that ends at the newest value is the best guess at the real rate. But it may be at the
// edge of what's allowed, where the very next value could rule it out, so it's only tried when the
// stretch has doubled. A step from the middle lasts until the range has shrunk by a fifth.
fn OpenStretch.next_step(self, count: Size, distance: i128) -> Step {
  if count >= 2 * @refitted_at and @allowed.narrowed(count, distance, 0) is some(on_target) {
    return on_target.simplest()
  }

  @allowed.middle().simplest()
}
