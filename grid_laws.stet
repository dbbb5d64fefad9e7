// What's true of every grid, in terms of the calls that a user makes.

part of regularaxis

// Every value has exactly one slot, which gives back its index and value.
pub proof fn every_value_has_one_slot(grid: Grid, index: Size, other: Int) {
  require index < grid.values().size
  claim grid.slot_of(index) is some(slot)
    and grid.get(slot) == Slot { time: grid.values()[index], kind: :filled(index) }
  claim if grid.get(other)?.kind == SlotKind.filled(index) { grid.slot_of(index) == other }

  a_slot_has_one_owner(grid, slot_at(grid.values(), grid.period(), index))
}

// A lost slot is in exactly one dropout, and a filled one is in none.
pub proof fn a_lost_slot_is_in_one_dropout(grid: Grid, slot: Int) {
  spec dropouts = grid.dropouts()

  claim (grid.get(slot)?.kind == SlotKind.lost)
    == any dropout in dropouts { grid.is_in(dropout, slot) }
  claim every j in 0..dropouts.size {
    every i in 0..j {
      not (grid.is_in(dropouts[i], slot) and grid.is_in(dropouts[j], slot))
    }
  }

  a_slot_has_one_owner(grid, slot)
}

pub proof fn slot_times_rise(grid: Grid, earlier: Int, later: Int) {
  require 0 <= earlier < later < grid.size
  claim grid.get(earlier) is some(first)
    and grid.get(later) is some(second)
    and first.time < second.time

  losses.times_rise(grid.values(), grid.period(), earlier, later)
}

// Whatever axes, limits and views two grids came from, they agree as far as their values do.
pub proof fn more_values_change_nothing(short: Grid, long: Grid, index: Int, slot: Int) {
  require short.values().is_prefix_of(long.values()), short.period() == long.period()
  claim short.size <= long.size
  claim if index < short.values().size { long.slot_of(index) == short.slot_of(index) }
  claim if slot < short.size { long.get(slot) == short.get(slot) }
  claim long.dropouts().filter(each => each.index < short.values().size) == short.dropouts()
  claim long.crowded().filter(each => each < short.values().size) == short.crowded()

  contents_agree(short, long, slot)
  lists_agree(short, long)
}

// Suppose that value i is sample number `ticks[i]` of a clock with the grid's period, and strays by
// under a quarter of it. Then no loss is missed or made up, and there's no false warning.
pub proof fn the_count_is_right(grid: Grid, ticks: [Int], origin: Int) {
  spec clock = grid.clock(origin, fineness: 4)

  require ticks.size == grid.values().size >= 1, is_rising(ticks)
  require every i, value in grid.values() { 4 * clock.stray(ticks[i], value).abs() < clock.period }

  claim grid.counts_exactly(ticks)

  right_intervals_give_an_exact_count(grid, ticks)
}

// A perfect clock whose stamps are rounded down is counted exactly, with any period at all that's
// accepted.
pub proof fn a_perfect_clock_is_counted_exactly(grid: Grid, ticks: [Int], origin: Int) {
  spec clock = grid.clock(origin, fineness: 1)

  require ticks.size == grid.values().size >= 1, is_rising(ticks)
  require every i, value in grid.values() { -clock.scale < clock.stray(ticks[i], value) <= 0 }

  claim grid.counts_exactly(ticks)

  // Rounding changes an interval by under 1, which is at most half of any period but 1 itself.
  prove counts_the_ticks(grid.values(), grid.period(), ticks)

  right_intervals_give_an_exact_count(grid, ticks)
}

// The laws are written in terms of these definitions.

// The clock that has the grid's period and this origin. Its scale is the period's denominator times
// `fineness`.
spec fn Grid.clock(self, origin: Int, fineness: Int) -> SteadyClock {
  require fineness >= 1

  SteadyClock {
    origin,
    period: fineness * @period().numerator,
    scale: fineness * @period().denominator,
  }
}

// Whether each value's slot is its sample's number, counted from the first value's, with just the
// other samples lost and nothing crowded.
spec fn Grid.counts_exactly(self, ticks: [Int]) -> Bool {
  require ticks.size == @values().size >= 1

  (every i, tick in ticks { @slot_of(i) is some(slot) and slot == tick - ticks[0] })
    and @lost == ticks[ticks.size - 1] - ticks[0] + 1 - ticks.size
    and @crowded().is_empty()
}

// Whether this is one of the `lost` slots just before that of the value after the dropout.
spec fn Grid.is_in(self, dropout: Dropout, slot: Int) -> Bool {
  @slot_of(dropout.index) is some(after) and after - dropout.lost <= slot < after
}
