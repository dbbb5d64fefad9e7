// Values laid on an even grid, with holes where samples were lost.

part of regularaxis

// One slot for each sample that should have come, from a view's first value to its last. It borrows
// the axis, and stores only the dropouts and the crowded values.
pub type Grid {
  view: View,
  losses: Losses,
  // How many slots it has, and how many of those were lost.
  pub readonly size: Int,
  pub readonly lost: Int,
}

// A filled slot's time is its value. A dropout's lost slots divide its interval into equal parts.
pub data Slot { time: Int, kind: SlotKind }

// A filled slot has its value's index.
pub type SlotKind = filled(Size) | lost

// Lays the values on a grid. Each interval is rounded to n periods, with halves going down. If n is
// 2 or more, it's a dropout that loses n - 1 slots. If it's 0, the later value is crowded.
pub fn Axis.grid(self, period: Period) -> Grid fails TooManySlots { @view().grid(period) }

pub fn View.grid(self, period: Period) -> Grid fails TooManySlots {
  var found = Losses(period, @size), index = 0
  while index < @size - 1 {
    (start, end) = @part_to_read(index, period)
    var from = @value(start)
    for next in start + 1..min(end + 1, @size) {
      to = @value(next)
      found.add(next, from, to)
      from = to
    }

    index = end
  }

  size = found.slots
  Grid { view: self, losses: found, size, lost: size - @size }
}

// The entries that have to be read, out of those from this index to the end of its stretch. If
// that can have no dropout and no crowded value, it's just the last, for the interval after it.
fn View.part_to_read(self, index: Size, period: Period) -> (Size, Size) {
  stretch = @axis.stretch_at(@axis_index(index))
  end = @count_before(stretch.first_index + stretch.size())
  (shortest, longest) = stretch.interval_bounds(@stride)
  (if period.is_one_throughout(shortest, longest) { end - 1 } else { index }, end)
}

// The dropouts, in order.
pub fn Grid.dropouts(self) -> [Dropout] { @losses.dropouts }

// The indexes of the values that came within half a period of the one before, in order. Each still
// has its own slot. They warn of a stray stamp or a wrong period.
pub fn Grid.crowded(self) -> [Size] { @losses.crowded }

// Returns the slot of the value at an index, or none if there's no such index.
pub fn Grid.slot_of(self, index: Int) -> Int? {
  if 0 <= index < @view.size { @losses.slot_of(index) } else { none }
}

// Returns what's at a slot, whether it's filled or lost, or none if there's no such slot.
pub fn Grid.get(self, slot: Int) -> Slot? {
  if not (0 <= slot < @size) { return none }
  match @losses.place(slot) {
    :filled(index) => Slot { time: @view.value(index), kind: :filled(index) }
    :lost(time) => Slot { time, kind: :lost }
  }
}

// Returns the slot whose time is nearest the target, lost or not, or the earlier of two that are
// equally near. A target beyond either end gets that end. Returns none only if there are no slots.
pub fn Grid.nearest(self, target: Int) -> Int? {
  if @size == 0 { return none }
  above = @view.count_below(target)
  if above == 0 { return 0 }
  if above == @view.size { return @size - 1 }

  first = @losses.slot_of(above - 1)
  parts = @losses.slot_of(above) - first
  first + losses.nearest_between(@view.value(above - 1), @view.value(above), parts, target)
}
