// Values laid on an even grid, with holes where samples were lost.

part of regularaxis

// One slot for each sample that should have come, from a view's first value to its last. It borrows
// the axis, and stores only the dropouts and the crowded values.
pub type Grid {
  view: View,
  losses: Losses,
  // How many slots it has, and how many of those were lost.
  pub readonly size: Int,
  pub readonly lost: Int,
}
  claim @losses.values == @view.entries() and @losses.is_complete()
  claim @size == @losses.slots and @size == slot_count(@values(), @period())
  claim @lost == @size - @view.size

// A filled slot's time is its value. A dropout's lost slots divide its interval into equal parts.
pub data Slot { time: Int, kind: SlotKind }

// A filled slot has its value's index.
pub type SlotKind = filled(Size) | lost

// Lays the values on a grid. Each interval is rounded to n periods, with halves going down. If n is
// 2 or more, it's a dropout that loses n - 1 slots. If it's 0, the later value is crowded.
pub fn Axis.grid(self, period: Period) -> Grid fails TooManySlots {
  claim never panics
  claim succeeds == (slot_count(@appended, period) < 1 << 63)
  claim if succeeds { result.values() == @appended and result.period() == period }

  @view().grid(period)
}

pub fn View.grid(self, period: Period) -> Grid fails TooManySlots {
  claim never panics
  claim succeeds == (slot_count(@entries(), period) < 1 << 63)
  claim if succeeds { result.values() == @entries() and result.period() == period }

  var found = Losses(period, @size, proof_only(@entries())), index = 0
  while index < @size - 1 {
    invariant 0 <= index <= @size and found.covers(min(index, max(0, @size - 1)))
    decreases @size - index

    (start, end) = @part_to_read(index, period)
    proof losses.single_periods_change_nothing(found, index, start)
    var from = @value(start)
    for next in start + 1..min(end + 1, @size) {
      invariant found.covers(next - 1) and from == @entries()[next - 1]

      to = @value(next)
      found.add(next, from, to)
      from = to
    }

    index = end
  }

  size = found.slots
  Grid { view: self, losses: found, size, lost: size - @size }
}

// The entries that have to be read, out of those from this index to the end of its stretch. If
// that can have no dropout and no crowded value, it's just the last, for the interval after it.
fn View.part_to_read(self, index: Size, period: Period) -> (Size, Size) {
  proved require index < @size - 1
  claim never panics
  claim Stretch.value never called
  claim index <= result.0 < result.1 <= @size
  claim every i in index + 1..=result.0 { losses.periods_at(@entries(), period, i) == 1 }

  stretch = @axis.stretch_at(@axis_index(index))
  end = @count_before(stretch.first_index + stretch.size())
  (shortest, longest) = stretch.interval_bounds(@stride)
  (if period.is_one_throughout(shortest, longest) { end - 1 } else { index }, end)
}

// The dropouts, in order.
pub fn Grid.dropouts(self) -> [Dropout] {
  claim never panics
  claim result.map(each => Int(each.index))
    == losses.dropout_indexes(@values(), @period(), @view.size - 1)
  claim every dropout in result { dropout.is_among(@values(), @period()) }

  @losses.dropouts
}

// The indexes of the values that came within half a period of the one before, in order. Each still
// has its own slot. They warn of a stray stamp or a wrong period.
pub fn Grid.crowded(self) -> [Size] {
  claim never panics
  claim result.map(index => Int(index))
    == losses.crowded_indexes(@values(), @period(), @view.size - 1)

  @losses.crowded
}

// Returns the slot of the value at an index, or none if there's no such index.
pub fn Grid.slot_of(self, index: Int) -> Int? {
  claim never panics
  claim never allocates
  claim Stretch.value never called
  claim (result is not none) == (0 <= index < @values().size)
  claim if result is some(slot) { slot == slot_at(@values(), @period(), index) }

  if 0 <= index < @view.size { @losses.slot_of(index) } else { none }
}

// Returns what's at a slot, whether it's filled or lost, or none if there's no such slot.
pub fn Grid.get(self, slot: Int) -> Slot? {
  claim never panics
  claim never allocates
  claim Stretch.value.calls.size <= 1
  claim (result is not none) == (0 <= slot < @size)
  claim if result is some(found) {
    found.time == @time(slot) and match found.kind {
      :filled(index) => index < @values().size
        and slot_at(@values(), @period(), index) == slot
        and found.time == @values()[index]
      :lost => any dropout in @losses.dropouts { dropout.has_slot(slot, @values(), @period()) }
    }
  }

  if not (0 <= slot < @size) { return none }
  match @losses.place(slot) {
    :filled(index) => {
      proof losses.time_of_value(@values(), @period(), index)
      Slot { time: @view.value(index), kind: :filled(index) }
    }
    :lost(time) => Slot { time, kind: :lost }
  }
}

// Returns the slot whose time is nearest the target, lost or not, or the earlier of two that are
// equally near. A target beyond either end gets that end. Returns none only if there are no slots.
pub fn Grid.nearest(self, target: Int) -> Int? {
  claim never panics
  claim never allocates
  claim Stretch.value.calls.size <= 2 + halvings(2 * @view.axis.limit)
  claim if result is some(slot) { is_nearest(@times(), target, slot) } else { @size == 0 }

  if @size == 0 { return none }
  above = @view.count_below(target)
  proof an_end_is_nearest_beyond_it(self, target)
  if above == 0 { return 0 }
  if above == @view.size { return @size - 1 }

  first = @losses.slot_of(above - 1)
  parts = @losses.slot_of(above) - first
  k = losses.nearest_between(@view.value(above - 1), @view.value(above), parts, target)
  proof the_nearest_is_in_the_interval(self, target, above, k)
  first + k
}

// The claims are written in terms of these definitions.

spec fn Grid.values(self) -> [Int] { @losses.values }
spec fn Grid.period(self) -> Period { @losses.period }
spec fn Grid.time(self, slot: Int) -> Int { time_at(@values(), @period(), slot) }

// The time of every slot, lost or not.
spec fn Grid.times(self) -> [Int] {
  claim result.size == @size
  claim every slot in 0..@size { result[slot] == @time(slot) }

  range_list(0, @size).map(slot => @time(slot))
}
