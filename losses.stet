// The places where values don't follow each other by one period.

import ./periods { Period }

// Samples were lost between the values `from` and `to`. `index` is that of `to`.
pub data Dropout { index: Size, from: Int, to: Int, lost: Int }

// A grid was refused because, with the dropout between these values, an Int couldn't count its
// slots.
pub data TooManySlots { from: Int, to: Int }

pub TooManySlots is Shown {
  fn text(self) -> Text {
    "with the dropout from {@from} to {@to}, the grid would have more than 2^63 - 1 slots"
  }
}

// What the intervals between some values come to. One of a single period leaves no trace here.
internal type Losses {
  period: Period,
  // One for each of the values, and one for each loss that's been found so far.
  internal readonly slots: Int,
  internal readonly dropouts: List<Dropout>,
  internal readonly crowded: List<Size>,
}

internal fn Losses.new(period: Period, value_count: Size) -> Losses {
  Losses { period, slots: value_count, dropouts: [], crowded: [] }
}

// Accounts for the interval that ends at this index. Intervals have to come in order.
internal fn Losses.add(edit self, index: Size, from: Int, to: Int) fails TooManySlots {
  count = @period.count_in(i128(to) - from)
  if count == 0 { @crowded.push(index) }
  if count <= 1 { return }

  if count - 1 > Int.max_value() - @slots { fail TooManySlots { from, to } }
  lost = Int(count - 1)
  @dropouts.push(Dropout { index, from, to, lost })
  @slots += lost
}
