// Lemmas for the claims in grids.stet.

part of regularaxis

proof fn an_end_is_nearest_beyond_it(grid: Grid, target: Int) {
  spec values = grid.values()

  require values.size >= 1

  claim if target <= values[0] { grid.is_nearest(0, target) }
  claim if target > values[values.size - 1] { grid.is_nearest(grid.size - 1, target) }

  losses.time_of_value(values, grid.period(), 0)
  losses.time_of_value(values, grid.period(), values.size - 1)
  prove every slot in 1..grid.size { grid.time(0) < grid.time(slot) } by {
    losses.times_rise(values, grid.period(), 0, slot)
  }

  prove every slot in 0..grid.size - 1 { grid.time(slot) < grid.time(grid.size - 1) } by {
    losses.times_rise(values, grid.period(), slot, grid.size - 1)
  }
}

// The slots outside the target's interval are further from it than that interval's ends are.
proof fn the_nearest_is_in_the_interval(grid: Grid, target: Int, above: Int, k: Int) {
  spec values = grid.values()
  spec first = slot_at(values, grid.period(), above - 1)
  spec parts = max(1, losses.periods_at(values, grid.period(), above))

  require 1 <= above < values.size, values[above - 1] < target <= values[above], 0 <= k <= parts
  require losses.is_nearest_share(
    values[above] - values[above - 1],
    parts,
    k,
    target - values[above - 1],
  )

  claim grid.is_nearest(first + k, target)

  losses.slots_rise(values, grid.period(), above, values.size - 1)
  losses.shares_rise(values[above] - values[above - 1], parts, 0, 0)
  losses.time_in_interval(values, grid.period(), above, first + k)
  prove every other in 0..grid.size {
    losses.is_preferred(first + k, grid.time(first + k), other, grid.time(other), target)
  } by {
    spec inside = min(max(other, first), first + parts)
    losses.time_in_interval(values, grid.period(), above, inside)
    losses.times_rise(values, grid.period(), other, inside)
    losses.times_rise(values, grid.period(), inside, other)
    prove losses.is_preferred(first + k, grid.time(first + k), inside, grid.time(inside), target)
  }
}
