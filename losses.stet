// The places where values don't follow each other by one period.

import ./periods { Period }

// Samples were lost between the values `from` and `to`. `index` is that of `to`.
pub data Dropout { index: Size, from: Int, to: Int, lost: Int }

// A grid was refused because, with the dropout between these values, an Int couldn't count its
// slots.
pub data TooManySlots { from: Int, to: Int }

pub TooManySlots is Shown {
  fn text(self) -> Text {
    "with the dropout from {@from} to {@to}, the grid would have more than 2^63 - 1 slots"
  }
}

// What the intervals between some values come to. One of a single period leaves no trace here.
internal type Losses {
  period: Period,
  // One for each of the values, and one for each loss that's been found so far.
  internal readonly slots: Int,
  internal readonly dropouts: List<Dropout>,
  // Item j is how many slots the first j dropouts lost, up to and including all of them.
  totals: List<Int>,
  internal readonly crowded: List<Size>,
}

internal fn Losses.new(period: Period, value_count: Size) -> Losses {
  Losses { period, slots: value_count, dropouts: [], totals: [0], crowded: [] }
}

// Accounts for the interval that ends at this index. Intervals have to come in order.
internal fn Losses.add(edit self, index: Size, from: Int, to: Int) fails TooManySlots {
  count = @period.count_in(i128(to) - from)
  if count == 0 { @crowded.push(index) }
  if count <= 1 { return }

  if count - 1 > Int.max_value() - @slots { fail TooManySlots { from, to } }
  lost = Int(count - 1)
  @totals.push(@totals[@dropouts.size] + lost)
  @dropouts.push(Dropout { index, from, to, lost })
  @slots += lost
}

internal fn Losses.slot_of(self, index: Size) -> Int {
  index + @totals[@dropouts.partition_point(each => each.index <= index)]
}

// What a slot holds. A lost one comes with its time.
internal type Place = filled(Size) | lost(Int)

internal fn Losses.place(self, slot: Int) -> Place {
  passed = @dropouts.size.partition_point(j => @dropouts[j].index + @totals[j + 1] <= slot)

  // This is the slot's index, unless the next dropout has begun.
  index = slot - @totals[passed]
  if @dropouts.get(passed) is some(next) and index >= next.index {
    return :lost(time_between(next.from, next.to, next.lost + 1, index - next.index + 1))
  }

  :filled(index)
}

// Divides an interval into equal parts, and returns the time after k of them. A half is rounded up.
fn time_between(from: Int, to: Int, parts: Int, k: Int) -> Int {
  // Doubling the product could overflow, and adding half of `parts` rounds the same way.
  Int(from + ((i128(to) - from) * k + parts / 2) / parts)
}

// Which of the times that divide an interval is nearest a target in it, the earlier of a tie.
internal fn nearest_between(from: Int, to: Int, parts: Int, target: Int) -> Int {
  // This is the last one that's before the target until it's rounded, so it's this one or the next.
  k = Int(((i128(target) - from) * parts - 1) / (i128(to) - from))
  behind = i128(target) - time_between(from, to, parts, k)
  ahead = i128(time_between(from, to, parts, k + 1)) - target
  if behind <= ahead { k } else { k + 1 }
}
