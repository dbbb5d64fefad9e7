// The places where values don't follow each other by one period.

part proofs/losses

import ./lists { is_nearest, is_rising }
import ./periods { Period }

// Samples were lost between the values `from` and `to`. `index` is that of `to`.
pub data Dropout { index: Size, from: Int, to: Int, lost: Int }

// A grid was refused because, with the dropout between these values, an Int couldn't count its
// slots.
pub data TooManySlots { from: Int, to: Int }

pub TooManySlots is Shown {
  fn text(self) -> Text {
    "with the dropout from {@from} to {@to}, the grid would have more than 2^63 - 1 slots"
  }
}

// What the intervals between some values come to. One of a single period leaves no trace here.
internal type Losses {
  internal readonly period: Period,
  // One for each of the values, and one for each loss that's been found so far.
  internal readonly slots: Int,
  internal readonly dropouts: List<Dropout>,
  // Item j is how many slots the first j dropouts lost, up to and including all of them.
  totals: List<Int>,
  internal readonly crowded: List<Size>,
  // All the values, including any that haven't been reached. It's only for claims.
  internal readonly values: ProofOnly<List<Int>>,
}
  claim is_rising(@values) and @values.size <= Size.largest()
  claim @totals.size == @dropouts.size + 1 and @totals[0] == 0
  claim @slots == @values.size + @totals[@dropouts.size]
  claim every total in @totals { 0 <= total <= @totals[@dropouts.size] }
  claim every j, dropout in @dropouts {
    dropout.is_among(@values, @period)
      and @totals[j + 1] == @totals[j] + dropout.lost
      and slot_at(@values, @period, dropout.index) == dropout.index + @totals[j + 1]
  }

  claim every j in 0..@dropouts.size {
    every i in 0..j { @dropouts[i].index < @dropouts[j].index }
  }

internal fn Losses.new(
  period: Period,
  value_count: Size,
  take values: ProofOnly<List<Int>>,
) -> Losses {
  proved require values.size == value_count, is_rising(values)
  claim never panics
  claim result.period == period and result.values == values and result.covers(0)

  Losses { period, slots: value_count, dropouts: [], totals: [0], crowded: [], values }
}

// Accounts for the interval that ends at this index. Intervals have to come in order.
internal fn Losses.add(edit self, index: Size, from: Int, to: Int) fails TooManySlots {
  proved require 1 <= index < @values.size, from == @values[index - 1], to == @values[index]
  proved require @covers(index - 1)
  claim never panics
  claim @period == old @period and @values == old @values
  claim if succeeds { @covers(index) } else { slot_count(@values, @period) >= 1 << 63 }
  claim if fails TooManySlots(refusal) {
    refusal.from == from and refusal.to == to and periods_at(@values, @period, index) >= 2
  }

  proof slots_rise(@values, @period, index, @values.size - 1)
  proof one_more_index(@values, @period, index)
  count = @period.count_in(i128(to) - from)
  if count == 0 { @crowded.push(index) }
  if count <= 1 { return }

  if count - 1 > Int.max_value() - @slots { fail TooManySlots { from, to } }
  lost = Int(count - 1)
  @totals.push(@totals[@dropouts.size] + lost)
  @dropouts.push(Dropout { index, from, to, lost })
  @slots += lost
}

internal fn Losses.slot_of(self, index: Size) -> Int {
  proved require index < @values.size, @is_complete()
  claim never panics
  claim result == slot_at(@values, @period, index)

  passed = @dropouts.partition_point(each => each.index <= index)
  proof slots_between_dropouts(self, passed, index)
  index + @totals[passed]
}

// What a slot holds. A lost one comes with its time.
internal type Place = filled(Size) | lost(Int)

internal fn Losses.place(self, slot: Int) -> Place {
  proved require 0 <= slot < @slots, @is_complete()
  claim never panics
  claim match result {
    :filled(index) => index < @values.size and slot_at(@values, @period, index) == slot
    :lost(time) => time == time_at(@values, @period, slot)
      and any dropout in @dropouts { dropout.has_slot(slot, @values, @period) }
  }

  passed = @dropouts.size.partition_point(j => @dropouts[j].index + @totals[j + 1] <= slot)

  // This is the slot's index, unless the next dropout has begun.
  index = slot - @totals[passed]
  if @dropouts.get(passed) is some(next) and index >= next.index {
    proof time_in_interval(@values, @period, next.index, slot)
    prove next.has_slot(slot, @values, @period)
    return :lost(time_between(next.from, next.to, next.lost + 1, index - next.index + 1))
  }

  proof slots_between_dropouts(self, passed, index)
  :filled(index)
}

// Divides an interval into equal parts, and returns the time after k of them. A half is rounded up.
fn time_between(from: Int, to: Int, parts: Int, k: Int) -> Int {
  proved require from < to, 0 <= k <= parts, parts >= 1
  claim never panics
  claim result == from + share(to - from, parts, k)

  // Doubling the product could overflow, and adding half of `parts` rounds the same way.
  Int(from + ((i128(to) - from) * k + parts / 2) / parts)
}

// Which of the times that divide an interval is nearest a target in it, the earlier of a tie.
internal fn nearest_between(from: Int, to: Int, parts: Int, target: Int) -> Int {
  proved require from < target <= to, 1 <= parts <= to - from
  claim never panics
  claim 0 <= result <= parts
  claim is_nearest(shares(to - from, parts), target - from, result)

  // This is the last one that's before the target until it's rounded, so it's this one or the next.
  k = Int(((i128(target) - from) * parts - 1) / (i128(to) - from))
  behind = i128(target) - time_between(from, to, parts, k)
  ahead = i128(time_between(from, to, parts, k + 1)) - target
  proof one_of_two_is_nearest(to - from, parts, k, target - from)
  if behind <= ahead { k } else { k + 1 }
}

// The claims are written in terms of these definitions.

// How many periods the interval that ends at this index is. Where there's no interval, it's 1.
internal spec fn periods_at(values: [Int], period: Period, index: Int) -> Int {
  if 0 < index < values.size { period.rounded(values[index] - values[index - 1]) } else { 1 }
}

// The slot of the value at this index.
internal spec fn slot_at(values: [Int], period: Period, index: Int) -> Int {
  claim result >= index

  if index <= 0 { return 0 }
  slot_at(values, period, index - 1) + max(1, periods_at(values, period, index))
}

internal spec fn slot_count(values: [Int], period: Period) -> Int {
  if values.size == 0 { 0 } else { slot_at(values, period, values.size - 1) + 1 }
}

// The index of the first value whose slot isn't before this one.
internal spec fn index_from(values: [Int], period: Period, slot: Int) -> Int {
  claim result >= 0 and slot <= slot_at(values, period, result)
  claim result == 0 or slot_at(values, period, result - 1) < slot

  if slot <= 0 { return 0 }
  index = index_from(values, period, slot - 1)
  if slot <= slot_at(values, period, index) { index } else { index + 1 }
}

// A slot's time. The slots from one value to the next divide their interval equally.
internal spec fn time_at(values: [Int], period: Period, slot: Int) -> Int {
  opaque

  index = index_from(values, period, slot)
  if not (0 < index < values.size) { return values.first() else 0 }
  first = slot_at(values, period, index - 1)
  parts = max(1, periods_at(values, period, index))
  values[index - 1] + share(values[index] - values[index - 1], parts, slot - first)
}

// The whole number that's nearest k of an interval's equal parts, and the greater of a tie.
internal spec fn share(interval: Int, parts: Int, k: Int) -> Int {
  opaque

  require parts >= 1
  claim (2 * result - 1) * parts <= 2 * interval * k < (2 * result + 1) * parts

  (2 * interval * k + parts).floor_div(2 * parts)
}

// All the shares of an interval, from none of its parts to all of them.
internal spec fn shares(interval: Int, parts: Int) -> [Int] {
  require parts >= 1
  claim result.size == parts + 1
  claim every k in 0..=parts { result[k] == share(interval, parts, k) }

  range_list(0, parts + 1).map(k => share(interval, parts, k))
}

// The indexes, up to and including `last`, that come after a dropout.
internal spec fn dropout_indexes(values: [Int], period: Period, last: Int) -> [Int] {
  opaque

  range_list(0, max(0, last) + 1).filter(index => periods_at(values, period, index) >= 2)
}

internal spec fn crowded_indexes(values: [Int], period: Period, last: Int) -> [Int] {
  opaque

  range_list(0, max(0, last) + 1).filter(index => periods_at(values, period, index) == 0)
}

internal spec fn Dropout.is_among(self, values: [Int], period: Period) -> Bool {
  1 <= @index < values.size
    and @from == values[@index - 1]
    and @to == values[@index]
    and @lost == periods_at(values, period, @index) - 1
    and @lost >= 1
}

// Whether a slot is between those of the values on its two sides.
internal spec fn Dropout.has_slot(self, slot: Int, values: [Int], period: Period) -> Bool {
  slot_at(values, period, @index - 1) < slot < slot_at(values, period, @index)
}

// Whether it accounts for just the intervals up to this index.
internal spec fn Losses.covers(self, last: Int) -> Bool {
  slot_at(@values, @period, last) == last + @totals[@dropouts.size]
    and (every dropout in @dropouts { dropout.index <= last })
    and @dropouts.map(dropout => Int(dropout.index)) == dropout_indexes(@values, @period, last)
    and @crowded.map(index => Int(index)) == crowded_indexes(@values, @period, last)
}

internal spec fn Losses.is_complete(self) -> Bool { @covers(max(0, @values.size - 1)) }
