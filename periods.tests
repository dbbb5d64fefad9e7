test "an interval is rounded to the nearest count of periods, with halves going down" {
  expect [1, 5, 6, 15, 16, 25, 26].map(interval => Period(10).count_in(interval))
    == [0, 0, 1, 1, 2, 2, 3]
  expect [16, 17, 50, 51, 100].map(interval => Period(100, 3).count_in(interval)) == [0, 1, 1, 2, 3]
}

test "the longest interval can be counted in any period" {
  longest = (i128(1) << 64) - 1
  expect Period(1).count_in(longest) == longest
  expect Period(Int.max_value(), Int.max_value()).count_in(longest) == longest
  expect Period(i128.max_value(), Int.max_value()).count_in(longest) == 1
  expect Period(i128.max_value()).count_in(longest) == 0
}

test "a period below 1 is refused" {
  expect Period(1, 2) fails InvalidPeriod { numerator: 1, denominator: 2 }
  expect Period(each(0, -10)) fails InvalidPeriod { .. }
  expect Period.from_step(Step { numerator: 2, denominator: 3 }) fails InvalidPeriod { .. }
  expect Period.from_step(Step { numerator: 100, denominator: 3 }) == Period(100, 3)
}

test "a period that's only just above 1 or below 2 is refused, however large its parts" {
  denominator = each(2, 100, Int.max_value())
  twice = 2 * i128(denominator)
  expect Period(each(i128(denominator) + 1, twice - 1), denominator) fails InvalidPeriod { .. }
  expect Period(twice, denominator).numerator == twice
}

test "a period whose denominator is below 1 is refused" {
  expect Period(each(-10, 0, 10), each(0, -1, -20)) fails InvalidPeriod { .. }
}

test "a refusal says what's wrong" {
  refusals = [(1, 2), (0, 1), (10, 0)].map(((numerator, denominator)) => {
    "{InvalidPeriod { numerator, denominator }}"
  })

  expect refusals == [
    "1/2 can't be a period, since it's below 1",
    "0 can't be a period, since it's below 1",
    "a period can't have a denominator of 0",
  ]
}

fn refusal_text(numerator: Int, denominator: Int) -> Text {
  _ = Period(numerator, denominator) catch refusal { return "{refusal}" }
  panic("{numerator}/{denominator} should be refused")
}

test "a refusal shows a fraction as it was given, and doesn't reduce it" {
  expect refusal_text(6, 4) == "6/4 is between 1 and 2, so this period needs finer stamps"
  expect refusal_text(-6, -2) == "a period can't have a denominator of -2"
}
