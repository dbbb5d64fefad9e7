test "an interval is rounded to the nearest count of periods, with halves going down" {
  expect [1, 5, 6, 15, 16, 25, 26].map(interval => Period(10).count_in(interval))
    == [0, 0, 1, 1, 2, 2, 3]
  expect [16, 17, 50, 51, 100].map(interval => Period(100, 3).count_in(interval)) == [0, 1, 1, 2, 3]
}

test "the longest interval can be counted in any period" {
  longest = (i128(1) << 64) - 1
  expect Period(1).count_in(longest) == longest
  expect Period(Int.max_value(), Int.max_value()).count_in(longest) == longest
  expect Period(i128.max_value(), Int.max_value()).count_in(longest) == 1
  expect Period(i128.max_value()).count_in(longest) == 0
}
