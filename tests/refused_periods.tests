import regularaxis { Axis, InvalidPeriod, Period, Step }

test "a period below 1 is refused" {
  expect Period(1, 2) fails InvalidPeriod { numerator: 1, denominator: 2 }
  expect Period(each(0, -10)) fails InvalidPeriod { .. }
  expect Period.from_step(Step { numerator: 2, denominator: 3 }) fails InvalidPeriod { .. }
  expect Period.from_step(Step { numerator: 100, denominator: 3 }) == Period(100, 3)
}

test "a period below 1 is refused, even for an empty axis" {
  problem = "{Axis(0).grid(Period(1, 2)).size} slots" catch InvalidPeriod(refusal) { "{refusal}" }
  expect problem == "1/2 can't be a period, since it's below 1"
}

test "a period between 1 and 2 is refused, since it needs finer stamps" {
  axis = Axis.of(List.filled_by(801, k => k * 5 / 4), 1)
  problem = "{axis.grid(Period(5, 4)).lost} lost" catch InvalidPeriod(refusal) { "{refusal}" }
  expect problem == "5/4 is between 1 and 2, so this period needs finer stamps"
  expect Period(3, 2) fails InvalidPeriod { numerator: 3, denominator: 2 }
  expect Period(199, 100) fails InvalidPeriod { numerator: 199, denominator: 100 }
}

test "a stretch's step that's between 1 and 2 is refused as a period" {
  axis = Axis.of([0, 1, 2, 3, 4, 6, 7, 8, 9], 0)
  step = try axis.stretches()[0].step()
  expect Period.from_step(step) fails InvalidPeriod { numerator: 10, denominator: 9 }
}

test "a period that's only just above 1 or below 2 is refused, however large its parts" {
  denominator = each(2, 100, Int.max_value())
  twice = 2 * i128(denominator)
  expect Period(each(i128(denominator) + 1, twice - 1), denominator) fails InvalidPeriod { .. }
  expect Period(twice, denominator).numerator == twice
}

test "a period whose denominator is below 1 is refused" {
  expect Period(each(-10, 0, 10), each(0, -1, -20)) fails InvalidPeriod { .. }
}

test "a refusal says what's wrong" {
  refusals = [(1, 2), (0, 1), (10, 0)].map(((numerator, denominator)) => {
    "{InvalidPeriod { numerator, denominator }}"
  })

  expect refusals == [
    "1/2 can't be a period, since it's below 1",
    "0 can't be a period, since it's below 1",
    "a period can't have a denominator of 0",
  ]
}

fn refusal_text(numerator: Int, denominator: Int) -> Text {
  _ = Period(numerator, denominator) catch refusal { return "{refusal}" }
  panic("{numerator}/{denominator} should be refused")
}

test "a refusal shows a fraction as it was given, and doesn't reduce it" {
  expect refusal_text(6, 4) == "6/4 is between 1 and 2, so this period needs finer stamps"
  expect refusal_text(-6, -2) == "a period can't have a denominator of -2"
}
