// A rising list of integers, such as an instrument's timestamps, held as evenly stepped stretches
// with small corrections. Values convert to and from indexes by arithmetic.

pub module

must only panic explicitly
must terminate

part breaks, grids, grid_laws, views, proofs/breaks, proofs/grids, proofs/grid_laws

import ./clocks { SteadyClock }
import ./corrections
import ./lists { is_nearest, is_rising, splits_at }
import ./losses { Losses, slot_at, slot_count, time_at }
import ./periods
import ./steps { halvings }
import ./stretches { Fit, OpenStretch, no_step_fits }

pub type Step = steps.Step
pub type Stretch = stretches.Stretch
pub type Period = periods.Period
pub type InvalidPeriod = periods.InvalidPeriod
pub type Dropout = losses.Dropout
pub type TooManySlots = losses.TooManySlots

// The largest correction that a stretch may hold. Use `Limit.of(n)` for a number from outside.
pub type Limit = Int where it >= 0

// A value was refused because it wasn't above the last one. `index` is where it would have gone.
pub data NotRising { index: Size, last: Int, value: Int }

NotRising is Shown {
  fn text(self) -> Text {
    "{@value} can't go at index {@index}, since it isn't above {@last}"
  }
}

// Taking back `n` values was refused, because that's negative or more than the axis's size.
pub data CannotTakeBack { n: Int, size: Size }

CannotTakeBack is Shown {
  fn text(self) -> Text { "can't take back {@n} from an axis of size {@size}" }
}

pub type Axis {
  pub readonly limit: Limit,
  pub readonly size: Size,
  closed: List<Stretch>,
  // What the latest closed stretch needs to grow again, if the value that closed it is taken back.
  // Only that one's is kept, so it's none once taking back has reached a closed stretch.
  closed_fit: Fit?,
  // The last stretch. It's none only while the axis is empty, as is `last`.
  open: OpenStretch?,
  pub readonly last: Int?,
  // Every value that was accepted and not taken back. It's only for claims, and takes no memory.
  appended: ProofOnly<List<Int>>,
  // Whether the latest change was an append that started a stretch. It's only for claims too.
  just_started_a_stretch: ProofOnly<Bool> = proof_only(false),
}
  claim @size == @appended.size and @last == @appended.last() and is_rising(@appended)
  claim if @open is some(open) {
    open.limit == @limit
      and open.stretch.is_part_of(@appended)
      and open.stretch.first_index == end_of(@closed, @closed.size)
      and open.stretch.end() == @size
  } else {
    @size == 0 and @closed.size == 0
  }

  claim every i, stretch in @closed {
    stretch.first_index == end_of(@closed, i)
      and stretch.is_part_of(@appended)
      and stretch.is_sound(@limit)
      and stretch.has_simplest_step()
      and stretch.is_near_every_clock()
      and stretch.given.size >= 2
      and stretch.end() < @size
      and no_step_fits(stretch.given + [@appended[stretch.end()]], @limit)
  }

  claim if @closed_fit is some(fit) {
    @closed.size >= 1 and fit.is_for(@closed[@closed.size - 1], @limit)
  }

  claim if @just_started_a_stretch {
    @size == end_of(@closed, @closed.size) + 1 and (@size == 1 or @closed_fit is not none)
  }

// Makes an empty axis. Corrections are measured from a stretch's first value, which has its own
// jitter, so for values that stray by up to j each way, a limit of 2j keeps them in one stretch.
pub fn Axis.new(limit: Limit) -> Axis {
  claim never panics
  claim result.appended == [] and result.limit == limit

  Axis {
    limit,
    size: 0,
    closed: [],
    closed_fit: none,
    open: none,
    last: none,
    appended: proof_only([]),
  }
}

// Makes an axis by appending each of the values.
pub fn Axis.of(values: [Int], limit: Limit) -> Axis fails NotRising {
  claim never panics except [out_of_indexes]
  claim succeeds == is_rising(values)
  claim if succeeds { result.appended == values and result.limit == limit }

  // A refusal names the first value that doesn't rise.
  claim if fails NotRising(refusal) {
    1 <= refusal.index < values.size
      and is_rising(values[..refusal.index])
      and refusal.last == values[refusal.index - 1]
      and refusal.value == values[refusal.index]
      and refusal.value <= refusal.last
  }

  var axis = Axis(limit)
  for index, value in values {
    invariant axis.appended == values[..index] and axis.limit == limit

    axis.append(value)
  }

  axis
}

// Adds a value at the end. If it isn't above the last one, this fails and changes nothing.
pub fn Axis.append(edit self, value: Int) fails NotRising {
  claim never panics except [out_of_indexes]
  claim succeeds == every earlier in old @appended { earlier < value }
  claim if succeeds {
    @appended == old @appended + [value]
      and @limit == old @limit
      and @just_started_a_stretch == (@open_size() == 1)
  } else {
    identical(self, old self)
  }

  claim if fails NotRising(refusal) {
    refusal.index == @size and refusal.last == @appended.last() and refusal.value == value
  }

  // It reads no values and writes one correction, unless it has to go over the last stretch again.
  claim Stretch.value.calls.size <= revisited(old @open, @open)
  claim corrections.push_packed.calls.size <= max(1, 8 * revisited(old @open, @open))
  claim steps.Terms.and_then.calls.size <= 128

  if @last is some(last) and value <= last { fail NotRising { index: @size, last, value } }
  if @size == Size.largest() { out_of_indexes(self) }

  is_extended = edit @open is some(open) and open.extend(value)
  if not is_extended {
    if replace(edit @open, OpenStretch(@size, value, @limit)) is some(full) {
      @closed_fit = full.fit
      @closed.push(full.close())
    }
  }

  @size += 1
  @last = value
  @appended = proof_only(@appended + [value])
  @just_started_a_stretch = proof_only(not is_extended)
}

// Removes the newest `n` values, as if they had never been appended. If `n` is negative or more
// than the size, this fails and changes nothing.
//
// Taking back a value that has just started a stretch, as a wild stamp does, takes constant time.
// Otherwise it may cost as much as appending again the kept values of the stretch that's then the
// last, however small `n` is. So take back several values in one call, and not one at a time.
pub fn Axis.take_back(edit self, n: Int) fails CannotTakeBack {
  claim never panics
  claim fails == (n < 0 or n > old @size)
  claim if fails CannotTakeBack(refusal) { refusal.n == n and refusal.size == @size }
  claim if fails or n == 0 { identical(self, old self) }
  claim if succeeds {
    @appended == (old @appended)[..old @size - n] and @limit == old @limit
  }

  // No value that's kept is changed or moved, and none that was taken back can still be read.
  claim if succeeds {
    every index: Int {
      @get(index) == if index < old @size - n { (old self).get(index) } else { none }
    }
  }

  // The stretches that end before the newest kept value stay as they were.
  claim every i, stretch in old @closed {
    if stretch.end() < @size { i < @closed.size and identical(@closed[i], stretch) }
  }

  // Its work on values depends only on how many are kept after those stretches.
  claim OpenStretch.extend.calls.size <= @open_size()
  claim Stretch.value.calls.size <= stretches.most_reads_to_regrow(@open_size())

  // Taking back a value that has just started a stretch goes over no others, however many there
  // are.
  claim if n == 1 and old @just_started_a_stretch {
    OpenStretch.extend.calls.size == 0
      and Stretch.value.calls.size <= 1
      and corrections.push_packed.calls.size == 0
  }

  if not (0 <= n <= @size) { fail CannotTakeBack { n, size: @size } }
  if n == 0 { return }

  kept = @size - n
  if kept == 0 {
    self = Axis(@limit)
  } else if @closed_fit is not none and @open?.stretch.first_index == kept {
    @undo_latest_break()
  } else {
    prove not (n == 1 and @just_started_a_stretch)
    @cut_and_regrow(kept)
  }

  // All three ways leave the same values and earlier stretches.
  prove @is_cut_from(old self, kept)
}

// Drops the whole open stretch, and opens the one before it again with its saved fit. This is the
// quick rescue, which takes constant time.
fn Axis.undo_latest_break(edit self) {
  proved require @closed_fit is not none
  claim never panics
  claim @is_cut_from(old self, old @size - (old self).open_size())
  claim @open_size() >= 1
  claim OpenStretch.extend.calls.size == 0
  claim Stretch.value.calls.size <= 1 and corrections.push_packed.calls.size == 0

  fit = @closed_fit.take() else panic("a quick rescue has a saved fit")
  stretch = @closed.pop() else panic("a saved fit belongs to a closed stretch")
  @size = stretch.first_index + stretch.size()
  @last = stretch.value(stretch.size() - 1)
  @open = stretch.with_saved_fit(fit, @limit)
  @appended = proof_only(@appended[..@size])
  @just_started_a_stretch = proof_only(false)
}

// Keeps the first `kept` values. The stretch that has the newest of them is grown again from its
// start, even if it keeps all its values, since the value that closed it is gone.
fn Axis.cut_and_regrow(edit self, kept: Size) {
  proved require 1 <= kept <= @size
  claim never panics
  claim @is_cut_from(old self, kept)
  claim OpenStretch.extend.calls.size <= @open_size()
  claim Stretch.value.calls.size <= stretches.most_reads_to_regrow(@open_size())

  // This bound is loose. But with none, the proof of `take_back` has to look inside this function,
  // and is then too long for `stet add`, which doesn't use proofs/found/.
  claim corrections.push_packed.calls.size <= 8 * @open_size() * @open_size()

  var stretch = (@open.take() else panic("an axis with values has an open stretch")).close()
  while stretch.first_index >= kept {
    invariant identical(@closed, (old @closed)[..@closed.size])
    invariant stretch.first_index == end_of(@closed, @closed.size) and kept <= stretch.end()
    invariant stretch.is_part_of(@appended) and stretch.is_sound(@limit)
    decreases @closed.size

    stretch = @closed.pop() else panic("the first stretch starts at index 0")
    @closed_fit = none
  }

  count = kept - stretch.first_index
  @size = kept
  @last = stretch.value(count - 1)
  @open = stretch.regrown(count, @limit)
  @appended = proof_only(@appended[..kept])
  @just_started_a_stretch = proof_only(false)
}

// Returns the value at an index, or none if there's no such index.
pub fn Axis.get(self, index: Int) -> Int? {
  claim never panics
  claim never allocates
  claim Stretch.value.calls.size <= 1
  claim result == @appended.get(index)

  if 0 <= index < @size { @value(index) } else { none }
}

// Returns the index of the value that's nearest the target, or the earlier of two that are equally
// near. A target beyond either end gets that end. Returns none only if the axis is empty.
pub fn Axis.nearest(self, target: Int) -> Size? {
  claim never panics
  claim never allocates
  claim Stretch.value.calls.size <= 2 + halvings(2 * @limit)
  claim if result is some(index) { is_nearest(@appended, target, index) } else { @size == 0 }

  @view().nearest(target)
}

// Returns how many values are below the target, which is the index of the first one that isn't.
pub fn Axis.count_below(self, target: Int) -> Size {
  claim never panics
  claim never allocates
  claim Stretch.count_below.calls.size <= 1
  claim Stretch.value.calls.size <= halvings(2 * @limit)
  claim splits_at(@appended, target, result)

  open = @open else return 0
  stretch = if open.stretch.start < target {
    open.stretch
  } else {
    @closed.get(@closed.partition_point(each => each.start < target) - 1) else return 0
  }

  proof steps.halvings_are_monotonic(2 * stretch.largest_correction(), 2 * @limit)
  stretch.first_index + stretch.count_below(target)
}

// Lists the stretches in order. The last one may still grow, and change its step.
pub fn Axis.stretches(self) -> List<read Stretch> {
  claim never panics

  // They cover the values in order.
  claim result.size == 0 or result[0].first_index == 0
  claim @size == if result.size == 0 { 0 } else { result[result.size - 1].end() }
  claim every i in 1..result.size { result[i].first_index == result[i - 1].end() }

  // Any two values fit one stretch, so only the last can have fewer.
  claim every i in 1..result.size { result[i - 1].given.size >= 2 }

  // Each one reports its values truly and is within the limit, and no step would have let it take
  // another value.
  claim every stretch in result {
    stretch.is_part_of(@appended)
      and stretch.is_sound(@limit)
      and stretch.has_simplest_step()
      and stretch.reports_truly()
      and stretch.largest_correction() <= @limit
      and (stretch.end() == @size
        or no_step_fits(stretch.given + [@appended[stretch.end()]], @limit))
  }

  // However large the limit is, no correction is over ten times the jitter.
  claim every stretch in result { stretch.is_near_every_clock() }

  var all = List<read Stretch>()
  for stretch in @closed { all.push(stretch) }
  if @open is some(open) {
    proof stretches.step_is_simplest(open)
    all.push(open.stretch)
  }

  all
}

// At 40 ns a value, it would take 90 years of appending to get here.
fn out_of_indexes(axis: Axis) -> never {
  proved require axis.appended.size == 1 << 56

  panic("an axis can't hold more than {axis.size} values")
}

fn Axis.value(self, index: Size) -> Int {
  proved require index < @size
  claim never panics
  claim Stretch.value.calls.size <= 1
  claim result == @appended[index]

  stretch = @stretch_at(index)
  stretch.value(index - stretch.first_index)
}

inline fn Axis.stretch_at(self, index: Size) -> read Stretch {
  proved require index < @size
  claim never panics
  claim result.first_index <= index < result.end() and result.is_part_of(@appended)

  open = @open else panic("an axis with values has an open stretch")
  if index >= open.stretch.first_index {
    open.stretch
  } else {
    @closed[@closed.partition_point(each => each.first_index <= index) - 1]
  }
}

// How many values an append may go over again, given the last stretch before it and after it.
spec fn revisited(before: OpenStretch?, after: OpenStretch?) -> Int {
  earlier = before else return 0
  later = after else return 0
  if later.stretch.took_a_pass(earlier.stretch) { later.stretch.given.size } else { 0 }
}

// Whether it has just the first `kept` values of a longer axis, with the same limit, and the very
// same stretches before the one that has the newest of those values.
spec fn Axis.is_cut_from(self, longer: Axis, kept: Int) -> Bool {
  kept <= longer.size
    and @size == kept
    and @appended == longer.appended[..kept]
    and @limit == longer.limit
    and every i, stretch in longer.closed {
      if stretch.end() < kept { i < @closed.size and identical(@closed[i], stretch) }
    }
}

// How many values the last stretch has.
spec fn Axis.open_size(self) -> Int { @size - end_of(@closed, @closed.size) }

// The index that follows the first `count` of these stretches.
spec fn end_of(run: [Stretch], count: Int) -> Int {
  if 0 < count <= run.size { run[count - 1].end() } else { 0 }
}
