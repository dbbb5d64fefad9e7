// What the claims say of a plain list, whether it has an axis's values or a grid's times.

internal spec fn is_rising(values: [Int]) -> Bool {
  every j in 0..values.size {
    every i in 0..j { values[i] < values[j] }
  }
}

// Whether just the first `count` values are below the target.
internal spec fn splits_at(values: [Int], target: Int, count: Int) -> Bool {
  count <= values.size and every i in 0..values.size { (values[i] < target) == (i < count) }
}

// Whether no value is nearer the target than the one at this index, and no earlier one is as near.
internal spec fn is_nearest(values: [Int], target: Int, index: Int) -> Bool {
  0 <= index < values.size
    and (every i in 0..values.size { apart(values[index], target) <= apart(values[i], target) })
    and every i in 0..index { apart(values[index], target) < apart(values[i], target) }
}

spec fn apart(a: Int, b: Int) -> Int { max(a - b, b - a) }
